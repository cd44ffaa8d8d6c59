// Runs a query on a store: reads the index ranges that the widening asks for, and then fetches the
// designs that it settled on.
part search_readings, search_rules

import ./designs { Design, Field }
import ./keys
import ./ladders { Ladder, Rung }
import ./store { Snapshot }
import ./widening { Match, Penalties, Penalty, Progress, Row, Widening }

pub type Query { pub readonly ladders: List<Ladder>, wanted: Int }
  claim @ladders.size > 0

pub table BadQuery  | message: Str {
  no_condition      | "give at least one of --size, --style, --subject and --minutes"
  penalty_too_large | "the penalties can add up to more than 9,223,372,036,854,775,807"
}

pub fn Query.new(take conditions: List<Ladder>, wanted: Int) -> Query {
  claim if succeeds { result.ladders == old conditions and result.wanted == wanted }

  check_penalties(conditions.map(ladder => ladder.penalties()))
  Query { ladders: conditions, wanted }
}

// Fails if ladders with these penalties can't be a query, whatever their rungs admit.
pub fn check_penalties(conditions: [Penalties]) {
  if conditions.is_empty() { fail BadQuery.no_condition }

  dearest = conditions.sum(penalties => i128(penalties[penalties.size - 1]))
  if dearest > Int.max_value() { fail BadQuery.penalty_too_large }
}

// `from` is the label of the ladder's first rung, if it takes that to tell which ladder gave way.
pub data Concession { field: Field, from: Text?, rung: Rung }

pub data Found { row: Row, design: Design, penalty: Penalty, concessions: List<Concession> }

// One read of a rung's new index ranges, and how many designs were settled before it.
pub data Read { field: Field, rung: Rung, settled_before: Size, entries: Size, pages: Int }

pub data Answer { wanted: Int, found: List<Found>, reads: List<Read> }

pub fn run(edit snapshot: Snapshot, query: Query) -> Answer {
  claim if fails { Snapshot.rows_in failed _ or Snapshot.design failed _ }
  claim if succeeds { result.wanted == query.wanted }
  claim every stored: Stored {
    if succeeds and snapshot_holds(stored) {
      are_the_cheapest(matches(result.found), query, stored) and every it in result.found {
        stored.get(it.row) == it.design
          and it.concessions == concessions_for(query.ladders, query.ladders, it.design)
      }
    }
  }

  // The artist isn't offered a design that breaks a fixed condition, even if an index is wrong.
  // That rests on the check in `describe`.
  claim if succeeds {
    every it in result.found {
      every ladder in query.ladders {
        if ladder.rungs is [fixed] { fixed.admits(ladder.field, it.design) }
      }
    }
  }

  // If a design is just what was asked for, the answer isn't empty, and begins with a free one.
  claim every stored: Stored {
    if succeeds and snapshot_holds(stored) and query.wanted > 0 {
      every _, design in stored {
        if every ladder in query.ladders { ladder.rungs[0].admits(ladder.field, design) } {
          result.found.first()?.penalty == 0
        }
      }
    }
  }

  // The claims of `widen` cover every index read that a search makes.
  claim widen.calls.size <= 1
  claim never uses Snapshot.rows_in except [read_new_rows]
  claim never uses read_new_rows except [widen]

  (settled, reads) = widen(edit snapshot, query)
  var found = List<Found>()
  for at, it in settled {
    invariant matches(found) == settled[..at]
    invariant every shown in found { is_described(shown, query.ladders) }
    invariant every stored: Stored {
      if designs_hold(stored) {
        every shown in found {
          if stored.has(shown.row) { stored.get(shown.row) == shown.design }
        }
      }
    }

    found.push(describe(query.ladders, it, snapshot.design(it.row)))
  }

  prove every stored: Stored {
    if snapshot_holds(stored) and query.wanted > 0 {
      every _, design in stored {
        if every ladder in query.ladders { ladder.rungs[0].admits(ladder.field, design) } {
          settled.first()?.penalty == 0
        }
      }
    }
  } by {
    strict_match_comes_first(settled, query, stored)
  }

  Answer { wanted: query.wanted, found, reads }
}

// Returns the rows to show, and the reads that it took to settle them.
fn widen(edit snapshot: Snapshot, query: Query) -> (List<Match>, List<Read>) {
  // No key of an index is asked for twice.
  claim before Snapshot.rows_in(_, field, range) {
    every key: [u8] { not (range.has(key) and was_read(field, key)) }
  }

  // The only rung that's read is the one that the widening has just asked for.
  claim before read_new_rows(_, reading, range, _) {
    last Widening.advance returned some(step)
      and step.ladder < query.ladders.size
      and reading.field == query.ladders[step.ladder].field
      and step.rung < query.ladders[step.ladder].rungs.size
      and range == query.ladders[step.ladder].rungs[step.rung].range()
  }

  claim every stored: Stored {
    if succeeds and indexes_hold(stored) { are_the_cheapest(result.0, query, stored) }
  }

  var widening = Widening.new(query.ladders.map(ladder => ladder.penalties()), query.wanted)
  var unread = query.ladders.map(_ => keys.Unread.new()), reads = List<Read>()
  var by_field = Field.all.map(field => Reading.new(field, query.ladders))
  proof ladders.everything_has_every_design()
  while widening.advance() is some(step) {
    invariant widening.wanted == query.wanted
    invariant widening.ladders.size == query.ladders.size == unread.size
    invariant every at, ladder in query.ladders {
      is_in_step(ladder, widening.ladders[at], unread[at])
    }

    invariant every stored: Stored {
      if indexes_hold(stored) {
        every at, ladder in query.ladders { has_admitted(ladder, widening.ladders[at], stored) }
      }
    }

    invariant by_field.size == Field.all.size and every at, reading in by_field {
      Int(reading.field) == at
        and are_cuts_for(reading.cuts, reading.field, query.ladders)
        and reading.keeps_what_was_read()
    }

    invariant every stored: Stored {
      if indexes_hold(stored) {
        every reading in by_field { reading.holds(stored) }
      }
    }

    invariant every at, ladder in query.ladders {
      if by_field[Int(ladder.field)].is_shared() {
        unread[at].ends_at(by_field[Int(ladder.field)].cuts)
      } else {
        every key: [u8] { not (unread[at].has(key) and was_read(ladder.field, key)) }
      }
    }

    field = query.ladders[step.ladder].field
    rung = query.ladders[step.ladder].rungs[step.rung]
    edit reading = by_field[Int(field)]
    (entries_before, pages_before) = (reading.entries_read, snapshot.pages_read())
    spec progress = widening.ladders[step.ladder]
    spec unread_before = unread[step.ladder]
    range = rung.range()
    proof ladders.is_kept_in_its_range(rung, field)
    rows = read_new_rows(edit snapshot, edit reading, range, edit unread[step.ladder])
    widening.admit(step.ladder, rows)
    proof stays_in_step(
      query.ladders[step.ladder],
      progress,
      widening.ladders[step.ladder],
      range,
      unread_before,
      unread[step.ladder],
    )
    prove every stored: Stored {
      if indexes_hold(stored) {
        has_admitted(query.ladders[step.ladder], widening.ladders[step.ladder], stored)
      }
    } by {
      admits_one_more(
        query.ladders[step.ladder],
        progress,
        widening.ladders[step.ladder],
        range,
        unread_before,
        rows,
        stored,
      )
    }

    entries = reading.entries_read - entries_before
    pages = snapshot.pages_read() - pages_before
    reads.push(Read { field, rung, settled_before: widening.settled.size, entries, pages })
  }

  prove every stored: Stored {
    if indexes_hold(stored) { are_the_cheapest(widening.settled, query, stored) }
  } by {
    // These are what the lemma requires, which is slow to find by search.
    prove widening.is_finished()
    prove every at, ladder in query.ladders { widening.ladders[at].penalties == ladder.penalties() }
    prove every at, ladder in query.ladders { has_admitted(ladder, widening.ladders[at], stored) }
    settled_are_the_cheapest(widening, query, stored)
  }

  (widening.settled, reads)
}

// Returns the rows in the parts of the range that a ladder hasn't read, and marks those as read.
fn read_new_rows(
  edit snapshot: Snapshot,
  edit reading: Reading,
  range: keys.Range,
  edit unread: keys.Unread,
) -> List<Row> {
  proved require not reading.is_shared()
    or (range.ends_at(reading.cuts) and unread.ends_at(reading.cuts))
  claim reading.follows(old reading)
  claim if reading.is_shared() { unread.ends_at(reading.cuts) }
  claim if succeeds { reading.keeps_what_was_read() }
  claim every Snapshot.rows_in(_, field, part) returned _ {
    field == (old reading).field and every key: [u8] {
      if part.has(key) { range.has(key) }
    }
  }

  claim before Snapshot.rows_in(_, field, part) {
    field == (old reading).field and every key: [u8] {
      if part.has(key) {
        (old unread).has(key)
          and range.has(key)
          and not (old reading).keeps(key)
          and not was_read(field, key)
      }
    }
  }

  claim every key: [u8] {
    unread.has(key) == ((old unread).has(key) and not range.has(key))
  }

  claim every stored: Stored {
    if succeeds and indexes_hold(stored) and (old reading).holds(stored) {
      reading.holds(stored) and are_new_rows(result, reading.field, range, old unread, stored)
    }
  }

  parts = unread.take_range(range)
  var rows = List<Row>()
  for at, part in parts {
    invariant reading.follows(old reading) and reading.keeps_what_was_read()
    invariant every key: [u8] {
      if was_read(reading.field, key) { keys.times_covered(parts[..at], key) > 0 }
    }

    invariant every stored: Stored {
      if indexes_hold(stored) and (old reading).holds(stored) {
        reading.holds(stored) and are_rows_in_any(rows, reading.field, parts[..at], stored)
      }
    }

    rows.append(reading.rows_in(edit snapshot, part))
  }

  rows
}

// Works out the concessions from the design itself, which checks what the indexes said about it.
fn describe(conditions: [Ladder], settled: Match, take design: Design) -> Found {
  claim result.row == settled.row and result.penalty == settled.penalty and result.design == design
  claim is_described(result, conditions)

  var concessions = List<Concession>()
  for done, ladder in conditions {
    invariant concessions == concessions_for(conditions[..done], conditions, design)

    at = ladder.first_admitting(design) else panic("a settled design meets every condition")
    if at > 0 {
      from = if ladders.has_several(conditions, ladder.field) {
        ladder.rungs[0].label
      } else {
        none
      }

      concessions.push(Concession { field: ladder.field, from, rung: ladder.rungs[at] })
    }
  }

  if concessions.sum(concession => concession.rung.penalty) != settled.penalty {
    panic("a settled design's penalty is the sum of its concessions")
  }

  Found { row: settled.row, design, penalty: settled.penalty, concessions }
}
