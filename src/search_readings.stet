// What a search has read of one field's index. Several ladders on a field can admit the same keys,
// so each of their ranges is cut wherever any of their rungs begins or ends. Two pieces are then
// the same or apart, and a piece is read for the first ladder that needs it and kept for the rest.
part of search

type Reading {
  field: Field,
  cuts: List<List<u8>>,
  kept: Map<keys.Range, List<Row>> = Map(),
  entries_read: Size = 0,
}
  claim @cuts.is_sorted() and every piece, _ in @kept { piece.is_piece(@cuts) }

// A ladder never asks for a key twice, so a field with just one needs no cuts, and keeps nothing.
fn Reading.new(field: Field, conditions: [Ladder]) -> Reading {
  claim result.field == field and result.kept.is_empty()
  claim are_cuts_for(result.cuts, field, conditions)

  if not ladders.has_several(conditions, field) { return Reading { field, cuts: [] } }

  var ranges: List<keys.Range> = [keys.everything()]
  for at, ladder in conditions {
    invariant ranges.has(keys.everything()) and every done in conditions[..at] {
      every rung in done.rungs {
        if done.field == field and rung.range() returns range { ranges.has(range) }
      }
    }

    if ladder.field == field { ranges.append(ladder.rungs.map(rung => rung.range())) }
  }

  Reading { field, cuts: keys.sorted_ends(ranges) }
}

fn Reading.is_shared(self) -> Bool { not @cuts.is_empty() }

// Returns a row once for each of its keys in the range, and only reads the pieces that are new.
fn Reading.rows_in(edit self, edit snapshot: Snapshot, range: keys.Range) -> List<Row> {
  proved require not @is_shared() or range.ends_at(@cuts)
  claim @follows(old self)
  claim before Snapshot.rows_in(_, field, piece) {
    field == old @field and every key: [u8] {
      if piece.has(key) {
        range.has(key) and not (old self).keeps(key) and not was_read(field, key)
      }
    }
  }

  claim every Snapshot.rows_in(_, field, piece) returned _ {
    field == old @field and every key: [u8] {
      if piece.has(key) { range.has(key) }
    }
  }

  claim if succeeds { @keeps_what_was_read() }
  claim every stored: Stored {
    if succeeds and indexes_hold(stored) and (old self).holds(stored) {
      @holds(stored) and are_rows_in(result, @field, range, stored)
    }
  }

  if not @is_shared() { return @fetch(edit snapshot, range) }

  pieces = range.pieces(@cuts)
  var rows = List<Row>()
  for at, piece in pieces {
    invariant @follows(old self) and @keeps_what_was_read()
    invariant every stored: Stored {
      if indexes_hold(stored) and (old self).holds(stored) {
        @holds(stored) and are_rows_in_any(rows, @field, pieces[..at], stored)
      }
    }

    if not @kept.has(piece) { @kept[piece] = @fetch(edit snapshot, piece) }
    rows.extend(@kept[piece])
  }

  rows
}

fn Reading.fetch(edit self, edit snapshot: Snapshot, range: keys.Range) -> List<Row> {
  rows = snapshot.rows_in(@field, range)
  @entries_read += rows.size
  rows
}
