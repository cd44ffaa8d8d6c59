import system { FakeDisk }
import ./designs { Design }

with Fs, Disk, FileInfo, FileControl = FakeDisk.new()

// The model below follows the ticket, and uses none of the program's keys, indexes or folding.
table Part | spelling: Str | same_as: Str {
  cat      | "cat"         | "cat"
  cat_fish | "cat-fish"    | "cat-fish"
  cats     | "cats"        | "cats"
  sharp    | "weiß"        | "weiss"
  plain    | "weiss"       | "weiss"
}

// A category of up to three parts, and a list of up to three categories.
data Drawn { top: Part, below: [Part?; 2] }
data Several { first: Drawn, others: [Drawn?; 2] }
type Name = a | b | c | d | e | f
type Edit = put(Name, style: Several, subject: Several) | remove(Name)

fn Drawn.parts(self) -> List<Part> { [@top] + @below.filter_map(part => part) }

fn Several.all(self) -> List<List<Part>> {
  [@first.parts()] + @others.filter_map(other => other?.parts())
}

fn spelled(parts: [Part]) -> Text { parts.map(part => part.spelling).join("/") }
fn compared(parts: [Part]) -> List<Text> { parts.map(part => part.same_as) }
fn typed(list: Several) -> Text { list.all().map(parts => spelled(parts)).join(",") }

// Saves each batch as one change. For each design that's left, returns its categories in the field,
// and all those above them.
fn fill_store(batches: [List<Edit>], field: Field) -> List<List<List<Part>>> {
  store.create("book")
  var book = Map<Name, List<List<Part>>>()
  for batch in batches {
    store.change(
      "book",
      (edit change) => for step in batch {
        match step {
          :put(name, styles, subjects) => {
            (style, subject) = (typed(styles), typed(subjects))
            change.put(Design { name: name.name, size: 1, style, subject, minutes: 1 }.normalized())
            book[name] = with_ancestors(if field is :style { styles } else { subjects })
          }
          :remove(name) => {
            _ = change.remove(name.name)
            _ = book.swap_remove(name)
          }
        }
      },
    )
  }

  book.values()
}

// A repeat isn't saved, so its spelling isn't in use.
fn with_ancestors(list: Several) -> List<List<Part>> {
  var seen = Set<List<Text>>()
  list.all()
    .filter(parts => seen.add(compared(parts)))
    .flat_map(parts => { List.filled_by(parts.size, last => parts[..last + 1].list()) })
}

fn is_spelling_in_use(path: Str, category: [Text], book: [List<List<Part>>]) -> Bool {
  book.any(design => design.any(parts => compared(parts) == category and spelled(parts) == path))
}

fn in_use(book: [List<List<Part>>]) -> List<List<Text>> {
  Set.of(book.flat_map(design => design.map(parts => compared(parts)))).keys().sorted()
}

test "the tallies agree with counting the designs one by one" (batches: List<List<Edit>>) {
  field = each(Field.style, Field.subject)
  book = fill_store(batches, field)
  var snapshot = store.open("book")
  tallies = tally(edit snapshot, field)
  expected = in_use(book)
  expect tallies.size == expected.size
  for at, category in expected {
    expect is_spelling_in_use(tallies[at].path, category, book)
    expect tallies[at].designs
      == book.count(design => design.any(parts => compared(parts) == category))
  }
}

// `spell` relies on this to match a design's paths with the index's.
test "folding a category folds each path above it" (top: Text, below: Text) {
  category = designs.parse_category("{top}/{below}") catch _ { return }
  expect lineage(folded(category)).map(path => "{path}")
    == lineage(category).map(path => folded(path))
}

test "a word means the categories in use that end with it, in its own field" (
  batches: List<List<Edit>>,
  asked: List<Part>,
) {
  field = each(Field.style, Field.subject)
  book = fill_store(batches, field)
  var snapshot = store.open("book")
  words = Field.all[1..3].flat_map(it => asked.map(part => Word { field: it, text: part.spelling }))
  meanings = look_up(edit snapshot, words)
  expect Set.of(meanings.keys()) == Set.of(words)
  for part in asked {
    paths = meanings.get(Word { field, text: part.spelling }) else panic("it was asked for")
    expected = in_use(book).filter(category => category.last() == part.same_as)
    expect paths.size == expected.size
    for at, category in expected { expect is_spelling_in_use(paths[at], category, book) }
  }
}
