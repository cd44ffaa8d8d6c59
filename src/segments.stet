// A segment is one file that never changes, with some designs and an index of each of their
// fields. Its rows count from 0, in the order in which the designs were saved.
import bitset { BitSet }
import bytes
import io
import leb128
import ./designs { Design, Field }
import ./keys
import ./merging
import ./trees { damaged }

// `designs` leads from a row to its design. Each of the others leads from a key to a list of rows.
pub data Roots {
  designs: trees.Link,
  names: trees.Link,
  size: trees.Link,
  style: trees.Link,
  subject: trees.Link,
  minutes: trees.Link,
}

// What has to be known to read a segment. Removing a design changes this, and not the file.
pub data Summary { number: Size, rows: Size, roots: Roots, removed: BitSet = BitSet.new() }

pub fn Summary.fill(self) -> merging.Fill {
  removed = @removed.count()
  merging.Fill { live: @rows - removed, removed }
}

// Takes what's left of each row, and returns the live designs and how many more there should be.
pub fn Summary.survivors(self, take found: List<Design?>) -> (List<Design>, Size) {
  require found.size == @rows
  claim result.0.size + result.1 == @live_count()
  claim every design in result.0 {
    any row in 0..@rows { not @removed.has(row) and (old found)[row] == design }
  }

  var live = List<Design>(), lost: Size = 0
  for row, slot in take found {
    invariant live.size + lost == range_list(0, row).count(done => not @removed.has(done))

    if @removed.has(row) { continue }
    if take slot is some(design) { live.push(design) } else { lost += 1 }
  }

  (live, lost)
}

pub spec fn Summary.live_count(self) -> Int {
  range_list(0, @rows).count(row => not @removed.has(row))
}

fn Roots.index(self, field: Field) -> read trees.Link {
  match field {
    :size => @size
    :style => @style
    :subject => @subject
    :minutes => @minutes
  }
}

// Where the last page ends. A tree's root comes after its other pages.
fn Roots.end(self) -> Int {
  [@designs, @names, @size, @style, @subject, @minutes].map(root => root.offset + root.size).max()
    else panic("the list isn't empty")
}

// Returns the contents of a segment's file. The designs' names have to differ.
pub fn build(all: [Design], page_bytes: Size = trees.usual_page_bytes) -> (List<u8>, Roots) {
  require all.size > 0

  var out = List<u8>()
  roots = Roots {
    designs: trees.write(edit out, design_entries(all), page_bytes),
    names: trees.write(edit out, name_entries(all), page_bytes),
    size: trees.write(edit out, field_entries(all, :size), page_bytes),
    style: trees.write(edit out, field_entries(all, :style), page_bytes),
    subject: trees.write(edit out, field_entries(all, :subject), page_bytes),
    minutes: trees.write(edit out, field_entries(all, :minutes), page_bytes),
  }

  (out, roots)
}

fn design_entries(all: [Design]) -> List<trees.Entry> {
  List.filled_by(all.size, row => {
    trees.Entry { key: keys.of_number(row), value: bytes.encode(all[row]) }
  })
}

fn name_entries(all: [Design]) -> List<trees.Entry> {
  index_entries(all, design => [designs.name_key(design.name)])
}

fn field_entries(all: [Design], field: Field) -> List<trees.Entry> {
  index_entries(all, design => design.keys(field))
}

fn index_entries(all: [Design], keys_of: fn(Design) -> List<List<u8>>) -> List<trees.Entry> {
  var rows_by_key = Map<List<u8>, List<u8>>()
  for row, design in all {
    for key in take keys_of(design) {
      leb128.put(edit rows_by_key.get_or_insert(key, []), u64(row))
    }
  }

  var entries = rows_by_key.map((key, rows) => trees.Entry { key, value: rows })
  entries.sort_by(entry => entry.key[..])
  entries
}

pub type Segment { pub readonly summary: Summary, file: Text, reader: trees.Reader }

pub fn Segment.new(take summary: Summary, take file: io.File) -> Segment {
  Segment { summary, file: copy file.name, reader: trees.Reader.new(file) }
}

pub fn Segment.pages_read(self) -> Int { @reader.pages_read }

pub fn Segment.remove(edit self, row: Size) { @summary.removed.add(row) }

// Returns a row once for each of its keys that's in the range, unless it was removed.
pub fn Segment.rows_in(edit self, field: Field, range: keys.Range) -> List<Size> {
  @live_rows_in(@summary.roots.index(field), range)
}

pub fn Segment.row_named(edit self, name_key: [u8]) -> Size? {
  @live_rows_in(@summary.roots.names, keys.only(name_key)).first()
}

fn Segment.live_rows_in(edit self, index: trees.Link, range: keys.Range) -> List<Size> {
  var rows = List<Size>()
  @reader.scan(index, range, entry => push_live_rows(edit rows, entry, @summary, @file))
  rows
}

// Visits each folded category in the style or subject index that still has rows, with those rows.
pub fn Segment.each_category(edit self, field: Field, visit: fn(Str, [Size])) {
  var rows = List<Size>()
  @reader.scan(@summary.roots.index(field), keys.everything(), entry => {
    category = keys.to_path(entry.key) else fail damaged(@file, "a key isn't a category")
    rows.clear()
    push_live_rows(edit rows, entry, @summary, @file)
    if not rows.is_empty() { visit(category, rows) }
  })
}

fn push_live_rows(edit rows: List<Size>, entry: trees.Entry, summary: Summary, file: Str) {
  var at = 0
  while at < entry.value.size {
    row = leb128.read(entry.value, edit at) else fail damaged(file, "a row number is cut short")
    if row >= u64(summary.rows) { fail damaged(file, "an index has a row that doesn't exist") }
    if not summary.removed.has(Int(row)) { rows.push(Size(row)) }
  }
}

pub fn Segment.design(edit self, row: Size) -> Design {
  saved = @reader.get(@summary.roots.designs, keys.of_number(row))
    else fail damaged(@file, "row {row} is missing")
  decode_design(@file, saved)
}

// Returns the designs that haven't been removed, in the order of their rows. It reads no index.
pub fn Segment.live_designs(edit self) -> List<Design> {
  var live = List<Design>()
  for row, design in take @all_designs() {
    if not @summary.removed.has(row) { live.push(design) }
  }

  live
}

// Returns each row's design, or none if no checksum vouches for it, and the first damage that was
// met. It reads no index.
pub fn Segment.salvage(edit self) -> (List<Design?>, Text?) {
  claim result.0.size == (old self).summary.rows

  var found = List.filled<Design?>(@summary.rows, none)
  trouble = @reader.salvage(@summary.roots.designs, entry => {
    if entry.key.be64(0) is some(row) and row < u64(found.size) {
      found[Int(row)] = bytes.try_decode<Design>(entry.value)
    }
  })

  (found, trouble)
}

// Reads every page, and fails unless each index is exactly what the designs call for and the file
// has nothing more.
pub fn Segment.verify(edit self) {
  all = @all_designs()
  if all.size != @summary.rows { fail damaged(@file, "it has the wrong number of designs") }

  @verify_index(@summary.roots.names, name_entries(all), "name")
  for field in Field.all {
    @verify_index(@summary.roots.index(field), field_entries(all, field), field.name)
  }

  if @reader.file_size() > @summary.roots.end() {
    fail damaged(@file, "it goes on after its last page")
  }
}

fn Segment.verify_index(edit self, index: trees.Link, expected: [trees.Entry], name: Str) {
  var found = List<trees.Entry>()
  @reader.scan(index, keys.everything(), entry => found.push(entry))
  if found != expected {
    fail damaged(@file, "the {name} index doesn't match the designs")
  }
}

fn Segment.all_designs(edit self) -> List<Design> {
  var all = List<Design>()
  @reader.scan(@summary.roots.designs, keys.everything(), entry => {
    all.push(decode_design(@file, entry.value))
  })

  all
}

fn decode_design(file: Str, saved: [u8]) -> Design {
  bytes.try_decode<Design>(saved) else fail damaged(file, "a design can't be decoded")
}
