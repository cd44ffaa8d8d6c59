import system { FakeDisk }

with Fs, Disk, FileInfo, FileControl = FakeDisk.new()

fn samples() -> List<Design> {
  [
    Design { name: "Koi", size: 12, style: "japanese", subject: "animal/fish", minutes: 180 },
    Design { name: "Rose", size: 8, style: "old school", subject: "flower", minutes: 60 },
    Design { name: "Wren", size: 8, style: "fine line", subject: "animal/bird", minutes: 45 },
  ]
}

fn open_samples(page_bytes: Size) -> Segment {
  (contents, roots) = build(samples(), page_bytes)
  Fs.files["1.segment"] = contents
  Segment.new(Summary { number: 1, rows: 3, roots }, io.open("1.segment"))
}

test "designs are found by row, by name and by each field" {
  var segment = open_samples(each(1, 4096))
  expect segment.live_designs() == samples()
  expect segment.design(1) == samples()[1]
  expect segment.row_named(designs.name_key("WREN")) == 2
  expect segment.row_named(designs.name_key("Wre")) is none
  expect segment.rows_in(:size, keys.numbers_between(1, 11)) == [1, 2]
  expect segment.rows_in(:style, keys.paths_under("japanese")) == [0]
  expect segment.rows_in(:subject, keys.paths_under("animal")) == [2, 0]
  expect segment.rows_in(:minutes, keys.numbers_between(45, 60)) == [2, 1]
}

test "a removed design isn't found" {
  var segment = open_samples(4096)
  segment.remove(2)
  expect segment.summary.fill() == merging.Fill { live: 2, removed: 1 }
  expect segment.live_designs() == samples()[..2].list()
  expect segment.row_named(designs.name_key("Wren")) is none
  expect segment.rows_in(:size, keys.everything()) == [1, 0]
}

test "verifying finds an index that's intact but wrong" {
  var segment = open_samples(each(1, 4096))
  segment.verify()
  segment.summary.roots.style = segment.summary.roots.subject
  expect segment.verify() fails trees.Damaged {
    reason: "the style index doesn't match the designs",
    ..,
  }
}

// Returns the samples' segment, with one more tree in its file. All its checksums are right.
fn with_forged_tree(take entries: List<trees.Entry>) -> (Segment, trees.Link) {
  var segment = open_samples(4096), contents = copy Fs.files["1.segment"]
  root = trees.write(edit contents, entries, 4096)
  Fs.files["1.segment"] = contents
  (Segment.new(segment.summary, io.open("1.segment")), root)
}

// Until a root leads to the forged tree, nothing else is wrong. Verifying looks for this last.
fn has_only_spare_bytes(edit segment: Segment) -> Bool {
  segment.verify() catch trees.Damaged(damage) {
    return damage.reason == "it goes on after its last page"
  }

  false
}

type Forgery = lost_entry | extra_entry | other_key | other_row

fn Forgery.apply(self, take entries: List<trees.Entry>) -> List<trees.Entry> {
  last = entries.size - 1
  match self {
    :lost_entry => entries.truncate(last)
    :extra_entry => entries.push(trees.Entry { key: [0xfe], value: [0] })
    :other_key => entries[last].key.push(0)
    :other_row => entries[last].value[0] = (entries[last].value[0] + 1) % 3
  }

  entries
}

test "verifying compares the name index with the designs" {
  var (segment, forged) = with_forged_tree(each(Forgery.all).apply(name_entries(samples())))
  expect has_only_spare_bytes(edit segment)
  segment.summary.roots.names = forged
  expect segment.verify() fails trees.Damaged {
    reason: "the name index doesn't match the designs",
    ..,
  }
}

test "verifying compares each field's index with the designs" {
  field = each(Field.all)
  var (segment, forged) = with_forged_tree(each(Forgery.all).apply(field_entries(samples(), field)))
  expect has_only_spare_bytes(edit segment)
  match field {
    :size => segment.summary.roots.size = forged
    :style => segment.summary.roots.style = forged
    :subject => segment.summary.roots.subject = forged
    :minutes => segment.summary.roots.minutes = forged
  }

  expect segment.verify() fails trees.Damaged(damage)
    and damage == damaged("1.segment", "the {field} index doesn't match the designs")
}

test "verifying counts the designs" {
  var segment = open_samples(4096)
  segment.summary.rows = each(2, 4)
  expect segment.verify() fails trees.Damaged { reason: "it has the wrong number of designs", .. }
}

test "an index entry that names no row is reported" {
  (rows, reason) =
    each((u8(3), "an index has a row that doesn't exist"), (0x80, "a row number is cut short"))
  var (segment, forged) = with_forged_tree([trees.Entry { key: keys.of_number(8), value: [rows] }])
  segment.summary.roots.size = forged
  expect segment.rows_in(:size, keys.everything()) fails trees.Damaged(damage)
    and damage == damaged("1.segment", reason)
}

test "a key that isn't a category is reported" {
  key = each(keys.of_number(8), [0x80, '/'])
  var (segment, forged) = with_forged_tree([trees.Entry { key, value: [0] }])
  segment.summary.roots.style = forged
  expect segment.each_category(:style, (_, _) => {}) fails trees.Damaged {
    reason: "a key isn't a category",
    ..,
  }
}

test "a design that's missing or garbled is reported" {
  var (segment, forged) = with_forged_tree([trees.Entry { key: keys.of_number(0), value: [0xff] }])
  segment.summary.roots.designs = forged
  expect segment.design(0) fails trees.Damaged { reason: "a design can't be decoded", .. }
  expect segment.design(1) fails trees.Damaged { reason: "row 1 is missing", .. }
}

test "salvaging passes over an entry that's intact but isn't a row's design" {
  rose = bytes.encode(samples()[1])
  var (segment, forged) = with_forged_tree([
    trees.Entry { key: [0], value: rose },
    trees.Entry { key: keys.of_number(0), value: [0xff] },
    trees.Entry { key: keys.of_number(1), value: rose },
    trees.Entry { key: keys.of_number(3), value: rose },
  ])
  segment.summary.roots.designs = forged
  (found, _) = segment.salvage()
  expect segment.summary.survivors(found) == (samples()[1..2].list(), 2)
}
