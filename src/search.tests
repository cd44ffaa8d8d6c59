import system { FakeDisk }

with Fs, Disk, FileInfo, FileControl = FakeDisk.new()

// The model below follows SPEC.md, and uses none of the program's keys, indexes or widening.
table Category | path: Str {
  animal       | "animal"
  cat          | "animal/cat"
  lion         | "animal/cat/lion"
  cat_fish     | "animal/cat-fish"
  plant        | "plant"
}

type Small = Int where 1 <= it <= 4
type Increase = Int where 0 <= it <= 3
data Drawn { name: u8, size: Small, style: Category, subject: Category, minutes: Small }

// A rung for any field: a number uses the ends, and a category uses the path.
data DrawnRung { ends: (Small, Small), category: Category, is_any: Bool, increase: Increase }
data Condition { field: Field, rungs: List<(DrawnRung, Int)> }

fn Drawn.design(self) -> Design {
  Design {
    name: "design {@name % 16}",
    size: @size,
    style: @style.path,
    subject: @subject.path,
    minutes: @minutes,
  }
}

fn DrawnRung.label(self, field: Field) -> Text {
  if @is_any { return "any" }
  if field is :style | :subject { return @category.path }
  "{min(@ends.0, @ends.1)}..{max(@ends.0, @ends.1)}"
}

fn DrawnRung.admits(self, field: Field, design: Design) -> Bool {
  (least, most) = (min(@ends.0, @ends.1), max(@ends.0, @ends.1))
  @is_any or match field {
    :size => least <= design.size <= most
    :minutes => least <= design.minutes <= most
    :style => design.style == @category.path or design.style.starts_with("{@category.path}/")
    :subject => design.subject == @category.path or design.subject.starts_with("{@category.path}/")
  }
}

fn condition(field: Field, drawn: [DrawnRung]) -> Condition? {
  var rungs = [(try drawn.first(), 0)].list()
  for rung in drawn[1..].first_items(3) {
    rungs.push((rung, rungs[rungs.size - 1].1 + rung.increase))
  }

  Condition { field, rungs }
}

fn Condition.ladder(self) -> Ladder {
  looser = @rungs[1..].map(((rung, penalty)) => ",{rung.label(@field)}@{penalty}")
  ladders.parse(@field, @rungs[0].0.label(@field) + looser.join(""))
}

// Returns the total penalty of every combination of rungs that admits the design.
fn totals(conditions: [Condition], design: Design) -> List<Int> {
  [first, ..] = conditions else return [0]
  first.rungs
    .filter(((rung, _)) => rung.admits(first.field, design))
    .flat_map(((_, penalty)) => totals(conditions[1..], design).map(rest => penalty + rest))
}

// Saves each batch as one change, so that the store has several segments and replaced designs.
fn fill_store(batches: [List<Drawn>]) -> Map<Text, Design> {
  store.create("book")
  var saved = Map<Text, Design>()
  for batch in batches {
    store.change("book", (edit change) => for drawn in batch { change.put(drawn.design()) })
    for drawn in batch { saved[drawn.design().name] = drawn.design() }
  }

  saved
}

test "a search agrees with trying every combination on every design" (
  batches: List<List<Drawn>>,
  drawn: [List<DrawnRung>; 4],
  wanted: Small,
) {
  saved = fill_store(batches)
  conditions = Field.all.filter_map(field => condition(field, drawn[Int(field)]))
  if conditions.is_empty() { return }

  var snapshot = store.open("book")
  answer = run(edit snapshot, Query.new(conditions.map(it => it.ladder()), wanted))
  penalties = saved.values().filter_map(design => totals(conditions, design).min()).sorted()
  expect answer.found.map(found => Int(found.penalty)) == penalties.first_items(wanted).list()
  expect Set.of(answer.found.map(found => found.design.name)).size == answer.found.size
  for found in answer.found {
    expect saved.get(found.design.name) == found.design
    expect totals(conditions, found.design).min() == found.penalty
    expect found.concessions.map(it => "{it.field} {it.rung.label}")
      == conditions.filter_map(it => it.concession(found.design))
  }

  // Nothing is read once enough cheaper designs exist, and no index entry is read twice.
  expect answer.reads.all(it => penalties.count(penalty => penalty < it.rung.penalty) < wanted)
  for Condition { field, rungs } in conditions {
    reads = answer.reads.filter(it => it.field == field)
    expect reads.sum(it => it.entries) == saved.count(
      (_, design) => rungs[..reads.size].any(((rung, _)) => rung.admits(field, design))
    )
  }
}

fn Condition.concession(self, design: Design) -> Text? {
  if @rungs[0].0.admits(@field, design) { return none }
  (rung, _) = try @rungs.first_where(((rung, _)) => rung.admits(@field, design))
  "{@field} {rung.label(@field)}"
}

test "penalties may add up to the largest number, and no further" {
  _ = fill_store([[Drawn { name: 1, size: 4, style: :cat, subject: :cat, minutes: 4 }]])
  size = ladders.parse(:size, "1,any@9223372036854775806")
  var snapshot = store.open("book")
  answer = run(edit snapshot, Query.new([size, ladders.parse(:minutes, "1,any@1")], 1))
  expect answer.found[0].penalty == Int.max_value()
  expect Query.new([size, ladders.parse(:minutes, "1,any@2")], 1) fails BadQuery.penalty_too_large
}
