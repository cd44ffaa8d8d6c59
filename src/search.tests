import io
import random
import system { FakeDisk }

with Fs, Disk, FileInfo, FileControl = FakeDisk.new()

// The model below follows SPEC.md, and uses none of the program's keys, indexes or widening.
table Category | path: Str         | parent: Str {
  animal       | "animal"          | "any"
  cat          | "animal/cat"      | "animal"
  lion         | "animal/cat/lion" | "animal/cat"
  cat_fish     | "animal/cat-fish" | "animal"
  cat0         | "animal/cat0"     | "animal"
  plant        | "plant"           | "any"
}

type Small = Int where 1 <= it <= 4
type Increase = Int where 0 <= it <= 3
type Categories = List<Category> where 1 <= it.size <= 3
data Drawn { name: u8, size: Small, style: Categories, subject: Categories, minutes: Small }
type DrawnEdit = put(Drawn) | remove(u8)
type Edit = put(Design) | remove(Text)

// A rung for any field: a number uses the ends and the form, and a category uses the path, or the
// parent of the rung before it if it climbs.
type Form = between | exactly | up_to | at_least

data DrawnRung {
  ends: (Small, Small),
  form: Form,
  category: Category,
  climbs: Bool,
  is_any: Bool,
  increase: Increase,
}

data ModelRung { typed: Text, label: Text, least: Int = 0, most: Int = 0, penalty: Int }
data Condition { field: Field, rungs: List<ModelRung> }

fn listed(all: [Category]) -> Text { Set.of(all).keys().map(it => it.path).join(",") }

fn Drawn.design(self) -> Design {
  Design {
    name: "design {@name % 16}",
    size: @size,
    style: listed(@style),
    subject: listed(@subject),
    minutes: @minutes,
  }
}

fn DrawnEdit.resolved(self) -> Edit {
  match self {
    :put(drawn) => :put(drawn.design())
    :remove(name) => :remove("design {name % 16}")
  }
}

// The ends of a range of numbers are multiplied by `scale`.
fn DrawnRung.after(self, previous: ModelRung?, field: Field, scale: Int) -> ModelRung {
  penalty = previous.map(rung => rung.penalty + @increase) else 0
  if @is_any { return ModelRung { typed: "any", label: "any", penalty } }
  if field is :style | :subject {
    if @climbs and Category.all.first_where(it => previous?.label == it.path) is some(child) {
      return ModelRung { typed: "parent", label: child.parent, penalty }
    }

    return ModelRung { typed: @category.path, label: @category.path, penalty }
  }

  (low, high) = (scale * min(@ends.0, @ends.1), scale * max(@ends.0, @ends.1))
  (typed, least, most) = match @form {
    :between => ("{low}..{high}", low, high)
    :exactly => ("{low}", low, low)
    :up_to => ("..{high}", 0, high)
    :at_least => ("{low}..", low, Int.max_value())
  }

  ModelRung { typed, label: typed, least, most, penalty }
}

// The design's number in this field, or each of its styles or subjects.
fn values_of(design: Design, field: Field) -> List<Text> {
  match field {
    :size => ["{design.size}"]
    :minutes => ["{design.minutes}"]
    :style => design.style.split(',').map(path => "{path}")
    :subject => design.subject.split(',').map(path => "{path}")
  }
}

fn ModelRung.admits_value(self, value: Str) -> Bool {
  if @label == "any" { return true }
  if value.to_int() is some(number) { return @least <= number <= @most }
  value == @label or value.starts_with("{@label}/")
}

fn ModelRung.admits(self, field: Field, design: Design) -> Bool {
  values_of(design, field).any(value => @admits_value(value))
}

fn condition(field: Field, drawn: [DrawnRung], scale: Int) -> Condition? {
  if drawn.is_empty() { return none }

  var rungs = List<ModelRung>()
  for rung in drawn.first_items(4) { rungs.push(rung.after(rungs.last(), field, scale)) }
  Condition { field, rungs }
}

// With no meanings, a word is a top category, as it is in the model.
fn ladder_of(field: Field, text: Str) -> Ladder {
  ladders.resolve([ladders.parse(field, text)], Map())[0]
}

fn Condition.ladder(self) -> Ladder {
  looser = @rungs[1..].map(rung => ",{rung.typed}@{rung.penalty}")
  ladder_of(@field, @rungs[0].typed + looser.join(""))
}

fn Condition.concession(self, all: [Condition], design: Design) -> (Field, Text?, Text)? {
  if @rungs[0].admits(@field, design) { return none }
  rung = try @rungs.first_where(rung => rung.admits(@field, design))
  is_alone = all.count(other => other.field == @field) == 1
  (@field, if is_alone { none } else { @rungs[0].label }, rung.label)
}

// Returns the total penalty of every combination of rungs that admits the design.
fn totals(conditions: [Condition], design: Design) -> List<Int> {
  [first, ..] = conditions else return [0]
  first.rungs
    .filter(rung => rung.admits(first.field, design))
    .flat_map(rung => totals(conditions[1..], design).map(rest => rung.penalty + rest))
}

// Saves each batch as one change, so that the store has several segments, with designs in them that
// were replaced or removed.
fn fill_store(batches: [List<Edit>]) -> Map<Text, Design> {
  store.create("book")
  var saved = Map<Text, Design>()
  for batch in batches {
    store.change(
      "book",
      (edit change) => for step in batch {
        match step {
          :put(design) => {
            change.put(design)
            saved[design.name] = design
          }
          :remove(name) => {
            was_saved = saved.swap_remove(name) is not none
            expect change.remove(name) == was_saved
          }
        }
      },
    )
  }

  saved
}

fn check_search(saved: Map<Text, Design>, conditions: [Condition], wanted: Size) {
  var snapshot = store.open("book")
  answer = run(edit snapshot, Query.new(conditions.map(it => it.ladder()), wanted))
  penalties = saved.values().filter_map(design => totals(conditions, design).min()).sorted()
  expect answer.found.map(found => Int(found.penalty)) == penalties.first_items(wanted).list()
  expect Set.of(answer.found.map(found => found.design.name)).size == answer.found.size
  for found in answer.found {
    expect saved.get(found.design.name) == found.design
    expect totals(conditions, found.design).min() == found.penalty
    expect found.concessions.map(it => (it.field, it.from, it.rung.label))
      == conditions.filter_map(it => it.concession(conditions, found.design))
  }

  // Nothing is read once enough cheaper designs exist, and no index entry is read twice.
  expect answer.reads.all(it => penalties.count(penalty => penalty < it.rung.penalty) < wanted)
  for field in Field.all {
    var unread = saved.values().flat_map(design => values_of(design, field))
    reads = answer.reads.filter(it => it.field == field)
    for at, rung in in_reading_order(conditions, field).first_items(reads.size) {
      expect reads[at].rung.label == rung.label
      expect reads[at].entries == unread.count(value => rung.admits_value(value))
      unread.retain(value => not rung.admits_value(value))
    }
  }
}

// The rungs of all the field's ladders: cheapest first, then strictest, and then as they're typed.
fn in_reading_order(conditions: [Condition], field: Field) -> List<ModelRung> {
  conditions
    .filter(it => it.field == field)
    .flat_map(it => List.filled_by(it.rungs.size, at => (at, it.rungs[at])))
    .sorted_by(((at, rung)) => (rung.penalty, at))
    .map(((_, rung)) => rung)
}

test "a search agrees with trying every combination on every design" (
  batches: List<List<DrawnEdit>>,
  drawn: [List<DrawnRung>; 4],
  repeats: List<(Field, List<DrawnRung>)>,
  wanted: Small,
) {
  saved = fill_store(batches.map(batch => batch.map(step => step.resolved())))
  conditions = Field.all.filter_map(field => condition(field, drawn[Int(field)], 1))
  if not conditions.is_empty() { check_search(saved, conditions, wanted) }

  more = repeats.first_items(3).filter_map(((field, rungs)) => condition(field, rungs, 1))
  if not more.is_empty() { check_search(saved, conditions + more, wanted) }
}

fn pick<T: Copy>(edit rng: random.Rng, choices: [T]) -> T { choices[rng.below(choices.size)] }

fn random_categories(edit rng: random.Rng) -> Text {
  listed(List.filled_by(pick(edit rng, [1, 1, 2, 3]), _ => pick(edit rng, Category.all)))
}

// One in five is a removal, and a tenth of the numbers are the largest that there are.
fn random_edit(edit rng: random.Rng) -> Edit {
  name = "design {rng.below(1500)}"
  if rng.below(5) == 0 { return :remove(name) }

  numbers = List.filled_by(2, _ => {
    if rng.below(10) == 0 { Int.max_value() - rng.below(2) } else { 1 + rng.below(1100) }
  })

  (style, subject) = (random_categories(edit rng), random_categories(edit rng))
  :put(Design { name, size: numbers[0], style, subject, minutes: numbers[1] })
}

fn random_rung(edit rng: random.Rng) -> DrawnRung {
  DrawnRung {
    ends: (1 + rng.below(4), 1 + rng.below(4)),
    form: pick(edit rng, Form.all),
    category: pick(edit rng, Category.all),
    climbs: rng.below(2) == 0,
    is_any: rng.below(8) == 0,
    increase: rng.below(4),
  }
}

test "searches agree with it too on hundreds of designs, in trees of several pages" (seed: u64) {
  set_time_limit(120s)
  var rng = random.new(seed)
  saved =
    fill_store([900, 200, 40, 8].map(size => List.filled_by(size, _ => random_edit(edit rng))))
  expect saved.size > 400 and io.list_names("book").size >= 4

  for wanted in [1, 2, 5, 20, 100, 2000] {
    conditions = Field.all.filter_map(field => {
      condition(field, List.filled_by(rng.below(5), _ => random_rung(edit rng)), 256)
    })

    if not conditions.is_empty() { check_search(saved, conditions, wanted) }
  }
}

test "so do several ladders on a field, in any order, and they share their pages" (seed: u64) {
  set_time_limit(120s)
  var rng = random.new(seed)
  saved = fill_store([600, 40].map(size => List.filled_by(size, _ => random_edit(edit rng))))
  var conditions = [
    Field.subject,
    Field.subject,
    Field.style,
    pick(edit rng, Field.all),
  ].filter_map(field => {
    condition(field, List.filled_by(1 + rng.below(4), _ => random_rung(edit rng)), 256)
  })

  for wanted in [1, 20, 2000] {
    rng.shuffle(edit conditions)
    check_search(saved, conditions, wanted)
  }

  expect pages_read(conditions + conditions) == pages_read(conditions)
}

fn pages_read(conditions: [Condition]) -> Int {
  var snapshot = store.open("book")
  run(edit snapshot, Query.new(conditions.map(it => it.ladder()), 2000)).reads.sum(it => it.pages)
}

test "penalties may add up to the largest number, and no further" {
  _ = fill_store([[:put(Design { name: "a", size: 4, style: "b", subject: "c", minutes: 4 })]])
  size = ladder_of(:size, "1,any@9223372036854775806")
  var snapshot = store.open("book")
  answer = run(edit snapshot, Query.new([size, ladder_of(:minutes, "1,any@1")], 1))
  expect answer.found[0].penalty == Int.max_value()
  expect Query.new([size, ladder_of(:minutes, "1,any@2")], 1) fails BadQuery.penalty_too_large
}
