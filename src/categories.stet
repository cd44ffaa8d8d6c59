// Finds the styles or subjects that are in use: those that a design in the book has, or has one
// below. The index says which they are, but its keys are folded, so the designs give the spelling.
import ./designs { Field, folded }
import ./ladders { Meanings, Word }
import ./store { Snapshot }
import ./widening { Row }

// `designs` counts those that have the category or one below it.
pub data Tally { path: Text, designs: Size }

// Returns every category in use, each just before those below it.
pub fn tally(edit snapshot: Snapshot, field: Field) -> List<Tally> {
  var rows_by_path = Map<Text, List<Row>>()
  snapshot.each_category(
    field,
    (category, rows) => for path in lineage(category) {
      rows_by_path.get_or_insert(path, []).extend(rows)
    },
  )

  var spellings = Map<Text, Text>()
  sorted_by_parts(rows_by_path.keys()).map(path => {
    edit rows = rows_by_path.get(path) else panic("it's one of the keys")
    rows.sort_by_int(row => row)
    rows.dedup()
    Tally { path: spell(edit snapshot, field, path, rows[0], edit spellings), designs: rows.size }
  })
}

// Reads a field's index once for all of its words, and not at all if it has none.
pub fn look_up(edit snapshot: Snapshot, words: [Word]) -> Meanings {
  claim if words.is_empty() {
    Snapshot.each_category never called and Snapshot.design never called
  }

  var meanings = Meanings()
  for field, of_field in words.group_by(word => word.field) {
    found = ending_with(edit snapshot, field, Set.of(of_field.map(word => folded(word.text))))
    for word in of_field { meanings[word] = found.get(folded(word.text)) else [] }
  }

  meanings
}

// Returns the categories in use that end with each of these folded parts.
fn ending_with(edit snapshot: Snapshot, field: Field, parts: Set<Text>) -> Map<Text, List<Text>> {
  var row_by_path = Map<Text, Row>()
  snapshot.each_category(
    field,
    (category, rows) => for path in lineage(category) {
      if parts.has(last_part(path)) { _ = row_by_path.get_or_insert(path, rows[0]) }
    },
  )

  var found = Map<Text, List<Text>>(), spellings = Map<Text, Text>()
  for path in sorted_by_parts(row_by_path.keys()) {
    row = row_by_path.get(path) else panic("it's one of the keys")
    spelling = spell(edit snapshot, field, path, row, edit spellings)
    found.get_or_insert(last_part(path), []).push(spelling)
  }

  found
}

fn last_part(path: Str) -> Str { path.cut_last('/').1 else path }

// For "animal/fish/koi", this returns "animal", "animal/fish" and "animal/fish/koi".
fn lineage(category: Str) -> List<Str> {
  var paths = List<Str>()
  for at, byte in category.bytes {
    if byte == '/' { paths.push(category[..at]) }
  }

  paths.push(category)
  paths
}

// As plain text, "cat-fish" would come between "cat" and "cat/lion".
fn sorted_by_parts(paths: [Text]) -> List<Text> {
  var all = paths.map(path => path.split('/').list())
  all.sort()
  all.map(parts => parts.join("/"))
}

// Returns the folded path as a design spells it. The row's design has that category or one below
// it, and is only read if `known` doesn't have the spelling yet.
fn spell(
  edit snapshot: Snapshot,
  field: Field,
  path: Str,
  row: Row,
  edit known: Map<Text, Text>,
) -> Text {
  if not known.has(path) {
    design = snapshot.design(row)
    list = if field is :style { design.style } else { design.subject }
    for category in list.split(',') {
      for spelling in lineage(category) { _ = known.get_or_insert(folded(spelling), spelling) }
    }
  }

  known.get(path) else panic("a design has the categories that its index says it has")
}
