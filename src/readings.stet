// What a search has read of one field's index. Several ladders on a field can admit the same keys,
// so each of their ranges is cut wherever any of their rungs begins or ends. Two pieces are then
// the same or apart, and a piece is read for the first ladder that needs it and kept for the rest.
import ./designs { Field }
import ./keys
import ./ladders { Ladder }
import ./store { Snapshot }
import ./widening { Row }

pub type Reading {
  pub readonly field: Field,
  cuts: List<List<u8>>,
  kept: Map<keys.Range, List<Row>> = Map(),
  pub readonly entries_read: Size = 0,
}

// A ladder never asks for a key twice, so a field that has just one needs no cuts, and keeps
// nothing.
pub fn Reading.new(field: Field, conditions: [Ladder]) -> Reading {
  if not ladders.has_several(conditions, field) { return Reading { field, cuts: [] } }

  var cuts = List<List<u8>>()
  for ladder in conditions {
    if ladder.field != field { continue }
    for rung in ladder.rungs {
      range = rung.range()
      cuts.push(range.low)
      cuts.push(range.high)
    }
  }

  cuts.sort()
  Reading { field, cuts }
}

// Returns a row once for each of its keys in the range, and only reads the pieces that are new.
pub fn Reading.rows_in(edit self, edit snapshot: Snapshot, range: keys.Range) -> List<Row> {
  if not @is_shared() { return @fetch(edit snapshot, range) }

  var rows = List<Row>()
  for piece in range.pieces(@cuts) {
    if not @kept.has(piece) { @kept[piece] = @fetch(edit snapshot, piece) }
    rows.extend(@kept[piece])
  }

  rows
}

fn Reading.is_shared(self) -> Bool { not @cuts.is_empty() }

fn Reading.fetch(edit self, edit snapshot: Snapshot, range: keys.Range) -> List<Row> {
  rows = snapshot.rows_in(@field, range)
  @entries_read += rows.size
  rows
}
