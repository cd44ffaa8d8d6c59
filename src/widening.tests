// A ladder's rungs, each with its penalty and the rows that it admits.
type Rungs = List<(Penalty, List<Row>)>

data Run { settled: List<Match>, steps: List<Step> }

fn run(ladders: [Rungs], wanted: Size) -> Run {
  var widening = Widening.new(ladders.map(rungs => Penalties(rungs.map(rung => rung.0))), wanted)
  var steps = List<Step>()
  while widening.advance() is some(step) {
    steps.push(step)
    widening.admit(step.ladder, ladders[step.ladder][step.rung].1)
  }

  Run { settled: widening.settled, steps }
}

fn shown(ladders: [Rungs], wanted: Size) -> List<(Int, Int)> {
  run(ladders, wanted).settled.map(found => (Int(found.row), Int(found.penalty)))
}

test "one large concession beats two smaller ones that add up to more" {
  ladders: List<Rungs> = [[(0, [2]), (2, [1])], [(0, []), (2, [1]), (3, [2])]]
  expect shown(ladders, 1) == [(2, 3)]
  expect shown(ladders, 5) == [(2, 3), (1, 4)]
}

test "a row that a fixed condition doesn't admit is never shown" {
  expect shown([[(0, [1])], [(0, [2]), (9, [1, 3])]], 5) == [(1, 9)]
}

test "a row that two rungs admit is shown once, at the lower penalty" {
  expect shown([[(0, []), (1, [7]), (4, [7])]], 5) == [(7, 1)]
}

test "among equally cheap rows, the latest comes first" {
  expect shown([[(0, [1, 3, 2])]], 2) == [(3, 0), (2, 0)]
}

test "no concession is read if the strict query finds enough, even one that's free" {
  expect run([[(0, [1]), (0, [2])], [(0, [1, 2]), (1, [])]], 1).steps.all(step => step.rung == 0)
}

type Few = Int where 0 <= it <= 3
type SmallRow = Int where 0 <= it <= 5
data DrawnRung { increase: Few, rows: List<SmallRow> }

fn rungs_of(drawn: [DrawnRung]) -> Rungs {
  var rungs = Rungs(), penalty = 0
  for rung in drawn.first_items(5) {
    rungs.push((penalty, rung.rows.map(row => Row(row))))
    penalty += rung.increase
  }

  rungs
}

// Tries every combination of rungs, and returns the least that one which admits the row costs.
fn model_penalty(ladders: [Rungs], row: Row) -> Int? {
  [rungs, ..] = ladders else return 0
  rest = try model_penalty(ladders[1..], row)
  rungs.filter(rung => rung.1.has(row)).map(rung => rung.0 + rest).min()
}

test "agrees with trying every combination" (
  first: List<DrawnRung>,
  others: List<List<DrawnRung>>,
  wanted: SmallRow,
) {
  ladders = [rungs_of(first)] + others.first_items(3).map(drawn => rungs_of(drawn))
  Run { settled, steps } = run(ladders, wanted)
  penalties = List.filled_by(6, row => Row(row)).filter_map(row => model_penalty(ladders, row))

  expect settled.map(found => Int(found.penalty)) == penalties.sorted().first_items(wanted).list()
  expect settled.all(found => model_penalty(ladders, found.row) == found.penalty)
  expect Set.of(settled.map(found => found.row)).size == settled.size

  expect steps.is_sorted_by(step => step.penalty)
  expect Set.of(steps.map(step => (step.ladder, step.rung))).size == steps.size
  expect steps.all(step => penalties.count(penalty => penalty < step.penalty) < wanted)
}
