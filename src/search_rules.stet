// What a search's claims assume of the store, what they promise, and why that holds.
part of search

// The designs that a snapshot has, by their rows.
type Stored = Map<Row, Design>

// All that the proofs assume of the store. src/store.tests tests that a snapshot keeps to it.
spec fn snapshot_holds(stored: Stored) -> Bool { indexes_hold(stored) and designs_hold(stored) }

// Each design that was fetched so far is the one that has that row.
spec fn designs_hold(stored: Stored) -> Bool {
  every Snapshot.design(_, row) returned design { not stored.has(row) or stored.get(row) == design }
}

// Each read of an index so far returned the rows of just the designs that have a key in its range.
spec fn indexes_hold(stored: Stored) -> Bool {
  has_keys(stored)
    and every Snapshot.rows_in(_, field, range) returned rows {
      are_rows_in(rows, field, range, stored)
    }
}

spec fn are_rows_in(rows: [Row], field: Field, range: keys.Range, stored: Stored) -> Bool {
  every row: Row {
    rows.has(row) == (stored.get(row) is some(design) and design.has_key_in(field, range))
  }
}

spec fn are_rows_in_any(rows: [Row], field: Field, ranges: [keys.Range], stored: Stored) -> Bool {
  every row: Row {
    rows.has(row)
      == (stored.get(row) is some(design)
        and any key in design.keys(field) { keys.times_covered(ranges, key) > 0 })
  }
}

// Each design's keys fit in memory, as they did when it was saved.
spec fn has_keys(stored: Stored) -> Bool {
  every _, design in stored {
    every field: Field { design.keys(field) returns _ }
  }
}

// Whether an earlier read of the field's index asked for the key.
spec fn was_read(field: Field, key: [u8]) -> Bool {
  any Snapshot.rows_in(_, read_field, range) returned _ { read_field == field and range.has(key) }
}

// A field has cuts just if it has several ladders, and then each of their rungs ends at them.
spec fn are_cuts_for(cuts: [List<u8>], field: Field, conditions: [Ladder]) -> Bool {
  if conditions.count(ladder => ladder.field == field) <= 1 { return cuts.is_empty() }
  keys.everything().ends_at(cuts) and every ladder in conditions {
    every rung in ladder.rungs {
      if ladder.field == field and rung.range() returns range { range.ends_at(cuts) }
    }
  }
}

spec fn Reading.keeps(self, key: [u8]) -> Bool {
  any piece, _ in @kept { piece.has(key) }
}

spec fn Reading.keeps_what_was_read(self) -> Bool {
  every key: [u8] {
    if @is_shared() and was_read(@field, key) { @keeps(key) }
  }
}

spec fn Reading.follows(self, earlier: Reading) -> Bool {
  @field == earlier.field and @cuts == earlier.cuts and every key: [u8] {
    if earlier.keeps(key) { @keeps(key) }
  }
}

// Each piece that's kept has the rows that reading it again would give.
spec fn Reading.holds(self, stored: Stored) -> Bool {
  every piece, rows in @kept { are_rows_in(rows, @field, piece, stored) }
}

// The smallest penalty among the ladder's first `count` rungs that admit the design.
spec fn cost_within(ladder: Ladder, count: Int, design: Design) -> Int? {
  at = try ladder.first_admitting(design)
  if at < count { ladder.rungs[at].penalty } else { none }
}

spec fn cost(ladder: Ladder, design: Design) -> Int {
  cost_within(ladder, ladder.rungs.size, design) else 0
}

spec fn fits(query: Query, design: Design) -> Bool {
  every ladder in query.ladders { ladder.first_admitting(design) is not none }
}

// The smallest penalty of a design that fits: the sum of the cheapest rungs that admit it.
spec fn price(query: Query, design: Design) -> Int {
  query.ladders.sum(ladder => cost(ladder, design))
}

// Each design that's shown is stored, fits and has its smallest penalty. It's shown once, and the
// cheapest come first. One that fits is only left out of a full answer in which none costs more.
spec fn are_the_cheapest(shown: [Match], query: Query, stored: Stored) -> Bool {
  shown.size <= max(query.wanted, 0)
    and (every it in shown {
      stored.get(it.row) is some(design)
        and fits(query, design)
        and it.penalty == price(query, design)
    })
    and (every i in 0..shown.size {
      every j in 0..i { shown[j].row != shown[i].row }
    })
    and (every i in 1..shown.size { shown[i - 1].penalty <= shown[i].penalty })
    and every row, design in stored {
      if fits(query, design) and every it in shown { it.row != row } {
        shown.size >= query.wanted and every it in shown { it.penalty <= price(query, design) }
      }
    }
}

// So two queries that have the same ladders in different orders show a design at the same penalty.
pub proof fn order_changes_no_price(query: Query, reordered: Query, design: Design) {
  require is_permutation(query.ladders, reordered.ladders)
  claim fits(query, design) == fits(reordered, design)
  claim price(query, design) == price(reordered, design)

  // A price is a sum, and no term of it depends on another ladder.
  permutation_sum(query.ladders, reordered.ladders, ladder => cost(ladder, design))
}

spec fn matches(found: [Found]) -> [Match] {
  found.map(it => Match { row: it.row, penalty: it.penalty })
}

// The cheapest rung that admits the design, on each ladder whose strict rung doesn't. It names
// that strict rung unless the ladder is the only one on its field among `all`.
spec fn concessions_for(conditions: [Ladder], all: [Ladder], design: Design) -> [Concession] {
  conditions.filter(ladder => not ladder.rungs[0].admits(ladder.field, design)).map(ladder => {
    is_alone = all.count(other => other.field == ladder.field) <= 1
    Concession {
      field: ladder.field,
      from: if is_alone { none } else { ladder.rungs[0].label },
      rung: ladder.rungs[ladder.first_admitting(design) else 0],
    }
  })
}

spec fn is_described(found: Found, conditions: [Ladder]) -> Bool {
  found.concessions == concessions_for(conditions, conditions, found.design)
    and every ladder in conditions { ladder.first_admitting(found.design) is not none }
}

// A design's keys are all unread just if none of the rungs that were read admits it.
spec fn is_in_step(ladder: Ladder, progress: Progress, unread: keys.Unread) -> Bool {
  progress.penalties == ladder.penalties() and every design: Design {
    if design.keys(ladder.field) returns all {
      (every key in all { unread.has(key) })
        == (cost_within(ladder, progress.rungs_read, design) is none)
    }
  }
}

// The widening knows just the stored designs that those rungs admit, each at its smallest penalty.
spec fn has_admitted(ladder: Ladder, progress: Progress, stored: Stored) -> Bool {
  every row: Row {
    if stored.get(row) is some(design) {
      progress.admitted.get(row) == cost_within(ladder, progress.rungs_read, design)
    } else {
      not progress.admitted.has(row)
    }
  }
}

spec fn are_new_rows(
  rows: [Row],
  field: Field,
  range: keys.Range,
  unread: keys.Unread,
  stored: Stored,
) -> Bool {
  every row: Row {
    rows.has(row)
      == (stored.get(row) is some(design)
        and any key in design.keys(field) { range.has(key) and unread.has(key) })
  }
}

proof fn stays_in_step(
  ladder: Ladder,
  before: Progress,
  after: Progress,
  range: keys.Range,
  unread: keys.Unread,
  left: keys.Unread,
) {
  require is_in_step(ladder, before, unread), before.rungs_read < ladder.rungs.size
  require after.penalties == before.penalties, after.rungs_read == before.rungs_read + 1
  require ladder.rungs[before.rungs_read].is_kept_in(range, ladder.field)
  require every key: [u8] { left.has(key) == (unread.has(key) and not range.has(key)) }
  claim is_in_step(ladder, after, left)
}

proof fn admits_one_more(
  ladder: Ladder,
  before: Progress,
  after: Progress,
  range: keys.Range,
  unread: keys.Unread,
  rows: [Row],
  stored: Stored,
) {
  require is_in_step(ladder, before, unread), before.rungs_read < ladder.rungs.size
  require has_admitted(ladder, before, stored), widening.has_read_one_more(before, after, rows)
  require ladder.rungs[before.rungs_read].is_kept_in(range, ladder.field)
  require has_keys(stored), are_new_rows(rows, ladder.field, range, unread, stored)
  claim has_admitted(ladder, after, stored)
}

proof fn settled_are_the_cheapest(search: Widening, query: Query, stored: Stored) {
  require search.is_finished(),
    search.wanted == query.wanted,
    search.ladders.size == query.ladders.size
  require every at, ladder in query.ladders {
    search.ladders[at].penalties == ladder.penalties()
      and has_admitted(ladder, search.ladders[at], stored)
  }

  claim are_the_cheapest(search.settled, query, stored)

  prove every it in search.settled {
    stored.get(it.row) is some(design)
      and fits(query, design)
      and it.penalty == price(query, design)
  } by {
    is_rightly_priced(search.ladders, query, stored, it)
  }

  prove every i in 0..search.settled.size {
    every j in 0..i { search.settled[j].row != search.settled[i].row }
  } by {
    are_distinct(search.settled)
  }

  prove every row, design in stored {
    if fits(query, design) and every it in search.settled { it.row != row } {
      search.settled.size >= query.wanted
        and every it in search.settled { it.penalty <= price(query, design) }
    }
  } by {
    costs = query.ladders.map(ladder => cost(ladder, design))

    // Each ladder has admitted the design at its cost, or has an unread rung that's no dearer.
    prove every at, ladder in search.ladders { ladder.might_admit(row, costs[at]) }
    widening.nothing_cheaper_is_left_out(search, row, costs)
  }
}

proof fn are_distinct(shown: [Match]) {
  require every row: Row { widening.times_listed(shown, row) <= 1 }
  claim every i in 0..shown.size {
    every j in 0..i { shown[j].row != shown[i].row }
  }
}

proof fn is_rightly_priced(all: [Progress], query: Query, stored: Stored, shown: Match) {
  require all.size == query.ladders.size, widening.is_priced(all, shown)
  require every at, ladder in query.ladders { has_admitted(ladder, all[at], stored) }
  claim stored.get(shown.row) is some(design)
    and fits(query, design)
    and shown.penalty == price(query, design)

  // The row's penalty is a sum over the ladders, and each of its terms is the design's cost.
  if stored.get(shown.row) is some(design) {
    prove every at, ladder in query.ladders {
      all[at].admitted.get(shown.row) == cost(ladder, design)
        and ladder.first_admitting(design) is not none
    }
  }
}

proof fn strict_match_comes_first(shown: [Match], query: Query, stored: Stored) {
  require has_keys(stored), are_the_cheapest(shown, query, stored), query.wanted > 0
  claim every _, design in stored {
    if every ladder in query.ladders { ladder.rungs[0].admits(ladder.field, design) } {
      shown.first()?.penalty == 0
    }
  } by {
    prove every ladder in query.ladders { ladder.rungs[0].admits(ladder.field, design) returns _ }
    prove price(query, design) == 0
  }
}
