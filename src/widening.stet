// Decides how far a search has to widen, and which designs it shows. This module reads nothing
// itself: it names the next rung to read, and is given the rows that the rung admits.
//
// A combination takes one rung from each ladder, and costs the sum of their penalties. The search
// visits combinations from the cheapest up, but never lists the empty ones. A row joins the queue
// with its cheapest combination as soon as every ladder has admitted it. Any combination that isn't
// known yet uses an unread rung, and costs at least as much as that rung alone. So the head of the
// queue is settled once no unread rung is cheaper, and until then the cheapest unread rung is read.

// A design's position among those that are stored. One that was saved later has a higher row.
pub type Row = Size
pub type Penalty = Int where it >= 0

// The penalty of each rung of a ladder. A fixed condition has just one rung.
pub type Penalties = List<Penalty> where every i in 1..it.size { it[i - 1] <= it[i] }

pub data Match { row: Row, penalty: Penalty }
pub data Step { ladder: Size, rung: Size, penalty: Penalty }

// How far one ladder has been read, and the penalty of each row that it has admitted.
type Progress { penalties: Penalties, rungs_read: Size = 0, admitted: Map<Row, Penalty> = Map() }

pub type Widening {
  wanted: Int,
  ladders: List<Progress>,
  queue: Heap<Match> = Heap(),
  pub readonly settled: List<Match> = [],  // These are the answer, cheapest first.
}

pub fn Widening.new(ladders: [Penalties], wanted: Int) -> Widening {
  require ladders.size > 0

  Widening { wanted, ladders: ladders.map(penalties => Progress { penalties }) }
}

// Settles all that it can, and returns the rung to read next, or none if the answer is complete.
pub fn Widening.advance(edit self) -> Step? {
  step = cheapest_unread(@ladders)
  while @settled.size < @wanted {
    head = @queue.peek() else return step
    if step is some(unread) and unread.penalty < head.penalty { return step }
    @settled.push(head)
    @queue.pop(comes_first)
  }

  none
}

// Records the rows that the ladder's next unread rung admits.
pub fn Widening.admit(edit self, ladder: Size, rows: [Row]) {
  require ladder < @ladders.size, @ladders[ladder].rungs_read < @ladders[ladder].penalties.size

  for row in rows { @admit_row(ladder, row) }
  @ladders[ladder].rungs_read += 1
}

fn Widening.admit_row(edit self, ladder: Size, row: Row) {
  edit progress = @ladders[ladder]
  if progress.admitted.has(row) { return }
  progress.admitted[row] = progress.penalties[progress.rungs_read]
  if total_penalty(@ladders, row) is some(penalty) {
    @queue.push(Match { row, penalty }, comes_first)
  }
}

// Returns none unless every ladder has admitted the row.
fn total_penalty(ladders: [Progress], row: Row) -> Penalty? {
  var total: Penalty = 0
  for ladder in ladders { total += try ladder.admitted.get(row) }
  total
}

// A tie goes to the lower rung, so that the strict query is read before any concession that's free.
fn cheapest_unread(ladders: [Progress]) -> Step? {
  var cheapest: Step? = none
  for ladder, progress in ladders {
    rung = progress.rungs_read
    penalty = progress.penalties.get(rung) else continue
    if cheapest is some(best) and (best.penalty, best.rung) <= (penalty, rung) { continue }
    cheapest = Step { ladder, rung, penalty }
  }

  cheapest
}

fn comes_first(a: Match, b: Match) -> Bool {
  a.penalty < b.penalty or (a.penalty == b.penalty and a.row > b.row)
}
