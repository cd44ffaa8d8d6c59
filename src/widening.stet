// Decides how far a search has to widen, and which designs it shows. This module reads nothing
// itself: it names the next rung to read, and is given the rows that the rung admits.
//
// A combination takes one rung from each ladder, and costs the sum of their penalties. The search
// visits combinations from the cheapest up, but never lists the empty ones. A row joins the queue
// with its cheapest combination as soon as every ladder has admitted it. Any combination that isn't
// known yet uses an unread rung, and costs at least as much as that rung alone. So the head of the
// queue is settled once no unread rung is cheaper, and until then the cheapest unread rung is read.
part widening_rules

// A design's position among those that are stored. One that was saved later has a higher row.
pub type Row = Size
pub type Penalty = Int where it >= 0

// The penalty of each rung of a ladder. A fixed condition has just one rung.
pub type Penalties = List<Penalty> where every i in 1..it.size { it[i - 1] <= it[i] }

pub data Match { row: Row, penalty: Penalty }
pub data Step { ladder: Size, rung: Size, penalty: Penalty }

// How far one ladder has been read, and the penalty of each row that it has admitted.
pub type Progress {
  pub readonly penalties: Penalties,
  pub readonly rungs_read: Size = 0,
  pub readonly admitted: Map<Row, Penalty> = Map(),
}
  claim @rungs_read <= @penalties.size
  // No later rung can admit a row more cheaply.
  claim every _, penalty in @admitted {
    if @has_unread() { penalty <= @penalties[@rungs_read] }
  }

pub type Widening {
  pub readonly wanted: Int,
  pub readonly ladders: List<Progress>,
  queue: Heap<Match> = Heap(),
  pub readonly settled: List<Match> = [],  // These are the answer, cheapest first.
}
  claim @ladders.size > 0 and @settled.size <= max(@wanted, 0)
  // A row that every ladder has admitted is listed once, at the sum of its penalties. No other is.
  claim every found in @settled { is_priced(@ladders, found) }
  claim every found in @queue.items() { is_priced(@ladders, found) }
  claim every row: Row {
    times_listed(@settled, row) + times_listed(@queue.items(), row)
      == Int(is_admitted(@ladders, row))
  }
  claim is_heap(@queue.items(), comes_first)
  // Nothing that's queued or unread is cheaper than a settled row.
  claim every i in 1..@settled.size { @settled[i - 1].penalty <= @settled[i].penalty }
  claim every shown in @settled {
    every found in @queue.items() { shown.penalty <= found.penalty }
  }
  claim every shown in @settled { no_unread_is_cheaper(@ladders, shown.penalty) }

pub fn Widening.new(ladders: [Penalties], wanted: Int) -> Widening {
  require ladders.size > 0
  claim result.wanted == wanted and result.ladders.size == ladders.size
  claim every at, ladder in result.ladders {
    ladder.penalties == ladders[at] and ladder.rungs_read == 0 and ladder.admitted.is_empty()
  }

  Widening { wanted, ladders: ladders.map(penalties => Progress { penalties }) }
}

// Settles all that it can, and returns the rung to read next, or none if the answer is complete.
pub fn Widening.advance(edit self) -> Step? {
  claim identical(@ladders, old @ladders) and @wanted == old @wanted
  claim (result is none) == @is_finished()

  // A rung is only read if too few designs are known that cost no more than it does.
  claim if result is some(step) {
    @settled.size < @wanted
      and is_cheapest_unread(@ladders, step)
      and every found in @queue.items() { step.penalty < found.penalty }
  }

  step = cheapest_unread(@ladders)
  while @settled.size < @wanted {
    head = @queue.peek() else return step
    if step is some(unread) and unread.penalty < head.penalty { return step }
    @settled.push(head)
    @queue.pop(comes_first)
  }

  none
}

// Records the rows that the ladder's next unread rung admits.
pub fn Widening.admit(edit self, ladder: Size, rows: [Row]) {
  require ladder < @ladders.size, @ladders[ladder].rungs_read < @ladders[ladder].penalties.size
  claim @wanted == old @wanted and @ladders.size == (old @ladders).size
  claim every at, other in @ladders { at == ladder or identical(other, (old @ladders)[at]) }
  claim has_read_one_more((old @ladders)[ladder], @ladders[ladder], rows)

  for row in rows { @admit_row(ladder, row) }
  @ladders[ladder].rungs_read += 1
}

fn Widening.admit_row(edit self, ladder: Size, row: Row) {
  require ladder < @ladders.size, @ladders[ladder].rungs_read < @ladders[ladder].penalties.size

  edit progress = @ladders[ladder]
  if progress.admitted.has(row) { return }
  progress.admitted[row] = progress.penalties[progress.rungs_read]
  if total_penalty(@ladders, row) is some(penalty) {
    @queue.push(Match { row, penalty }, comes_first)
  }
}

// Returns none unless every ladder has admitted the row.
fn total_penalty(ladders: [Progress], row: Row) -> Penalty? {
  claim (result is not none) == is_admitted(ladders, row)
  claim if result is some(total) { total == sum_for(ladders, row) }

  var total: Penalty = 0
  for ladder in ladders { total += try ladder.admitted.get(row) }
  total
}

spec fn is_cheapest_unread(ladders: [Progress], step: Step) -> Bool {
  step.ladder < ladders.size
    and step.rung == ladders[step.ladder].rungs_read
    and ladders[step.ladder].penalties.get(step.rung) == step.penalty
    and no_unread_is_cheaper(ladders, step.penalty)
}

// A tie goes to the lower rung, so that the strict query is read before any concession that's free.
fn cheapest_unread(ladders: [Progress]) -> Step? {
  claim (result is none) == every ladder in ladders { not ladder.has_unread() }
  claim if result is some(step) { is_cheapest_unread(ladders, step) }

  var cheapest: Step? = none
  for ladder, progress in ladders {
    rung = progress.rungs_read
    penalty = progress.penalties.get(rung) else continue
    if cheapest is some(best) and (best.penalty, best.rung) <= (penalty, rung) { continue }
    cheapest = Step { ladder, rung, penalty }
  }

  cheapest
}

fn comes_first(a: Match, b: Match) -> Bool {
  a.penalty < b.penalty or (a.penalty == b.penalty and a.row > b.row)
}
