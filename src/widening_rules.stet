// The terms that the widening's claims use, and what those claims add up to for the artist.
part of widening

spec fn Progress.has_unread(self) -> Bool { @rungs_read < @penalties.size }

spec fn no_unread_is_cheaper(ladders: [Progress], penalty: Int) -> Bool {
  every ladder in ladders {
    if ladder.has_unread() { penalty <= ladder.penalties[ladder.rungs_read] }
  }
}

pub spec fn is_admitted(ladders: [Progress], row: Row) -> Bool {
  every ladder in ladders { ladder.admitted.has(row) }
}

pub spec fn sum_for(ladders: [Progress], row: Row) -> Int {
  ladders.sum(ladder => ladder.admitted.get(row) else 0)
}

pub spec fn is_priced(ladders: [Progress], found: Match) -> Bool {
  is_admitted(ladders, found.row) and found.penalty == sum_for(ladders, found.row)
}

pub spec fn times_listed(matches: [Match], row: Row) -> Int {
  matches.count(found => found.row == row)
}

// The next rung has given its penalty to those of its rows that had none, and to no others.
pub spec fn has_read_one_more(before: Progress, after: Progress, rows: [Row]) -> Bool {
  after.penalties == before.penalties
    and after.rungs_read == before.rungs_read + 1
    and every row: Row {
      if rows.has(row) and not before.admitted.has(row) {
        after.admitted.get(row) == before.penalties.get(before.rungs_read)
      } else {
        after.admitted.get(row) == before.admitted.get(row)
      }
    }
}

pub spec fn Widening.is_finished(self) -> Bool {
  @settled.size >= @wanted
    or (@queue.is_empty() and every ladder in @ladders { not ladder.has_unread() })
}

// Whether the ladder might admit the row at this cost, whatever its unread rungs turn out to hold.
pub spec fn Progress.might_admit(self, row: Row, cost: Int) -> Bool {
  if @admitted.get(row) is some(penalty) { return penalty <= cost }
  @has_unread() and @penalties[@rungs_read] <= cost
}

// Take any row, and any combination that might admit it, with a cost on each ladder. Either the row
// is shown for no more than that, or the answer is full and nothing in it costs more.
pub proof fn nothing_cheaper_is_left_out(search: Widening, row: Row, costs: [Penalty]) {
  require search.is_finished(), costs.size == search.ladders.size
  require every at, ladder in search.ladders { ladder.might_admit(row, costs[at]) }
  claim every shown in search.settled {
    if shown.row == row { shown.penalty <= costs.sum() }
  }

  claim if times_listed(search.settled, row) == 0 {
    search.settled.size >= search.wanted
      and every shown in search.settled { shown.penalty <= costs.sum() }
  }

  sum_is_covered(search.ladders, row, costs)
  prove every cost in costs { cost <= costs.sum() }
}

proof fn sum_is_covered(ladders: [Progress], row: Row, costs: [Penalty]) {
  require costs.size == ladders.size
  require every at, ladder in ladders { ladder.might_admit(row, costs[at]) }
  claim if is_admitted(ladders, row) { sum_for(ladders, row) <= costs.sum() }

  if ladders.size > 0 {
    sum_is_covered(ladders[..ladders.size - 1], row, costs[..costs.size - 1])
  }
}
