// Runs a query on a store: reads the index ranges that the widening asks for, and then fetches the
// designs that it settled on.
import ./designs { Design, Field }
import ./keys
import ./ladders { Ladder, Rung }
import ./store { Snapshot }
import ./widening { Match, Penalty, Widening }

pub type Query { ladders: List<Ladder>, wanted: Int }

pub table BadQuery  | message: Str {
  no_condition      | "give at least one of --size, --style, --subject and --minutes"
  penalty_too_large | "the penalties can add up to more than 9,223,372,036,854,775,807"
}

pub fn Query.new(take conditions: List<Ladder>, wanted: Int) -> Query {
  if conditions.is_empty() { fail BadQuery.no_condition }

  dearest = conditions.sum(ladder => i128(ladder.rungs[ladder.rungs.size - 1].penalty))
  if dearest > Int.max_value() { fail BadQuery.penalty_too_large }

  Query { ladders: conditions, wanted }
}

pub data Concession { field: Field, rung: Rung }
pub data Found { design: Design, penalty: Penalty, concessions: List<Concession> }

// One read of a rung's new index ranges, and how many designs were settled before it.
pub data Read { field: Field, rung: Rung, settled_before: Size, entries: Size, pages: Int }

pub data Answer { wanted: Int, found: List<Found>, reads: List<Read> }

pub fn run(edit snapshot: Snapshot, query: Query) -> Answer {
  var widening = Widening.new(query.ladders.map(ladder => ladder.penalties()), query.wanted)
  var unread = query.ladders.map(_ => keys.Unread.new()), reads = List<Read>()
  while widening.advance() is some(step) {
    field = query.ladders[step.ladder].field
    rung = query.ladders[step.ladder].rungs[step.rung]
    pages_before = snapshot.pages_read()
    ranges = unread[step.ladder].take_range(rung.range())
    rows = ranges.flat_map(range => snapshot.rows_in(field, range))
    widening.admit(step.ladder, rows)

    pages = snapshot.pages_read() - pages_before
    reads.push(Read {
      field,
      rung,
      settled_before: widening.settled.size,
      entries: rows.size,
      pages,
    })
  }

  found = widening.settled.map(it => describe(query.ladders, it, snapshot.design(it.row)))
  Answer { wanted: query.wanted, found, reads }
}

// Works out the concessions from the design itself, which checks what the indexes said about it.
fn describe(conditions: [Ladder], settled: Match, take design: Design) -> Found {
  var concessions = List<Concession>()
  for ladder in conditions {
    at = ladder.first_admitting(design) else panic("a settled design meets every condition")
    if at > 0 {
      concessions.push(Concession { field: ladder.field, rung: ladder.rungs[at] })
    }
  }

  if concessions.sum(concession => concession.rung.penalty) != settled.penalty {
    panic("a settled design's penalty is the sum of its concessions")
  }

  Found { design, penalty: settled.penalty, concessions }
}
