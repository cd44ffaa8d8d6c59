import system { FakeDisk }

with Fs, Disk, FileInfo, FileControl = FakeDisk.new()

fn samples() -> List<Design> {
  [
    Design { name: "Koi", size: 12, style: "japanese", subject: "animal/fish", minutes: 180 },
    Design { name: "Rose", size: 8, style: "old school", subject: "flower", minutes: 60 },
    Design { name: "Wren", size: 8, style: "fine line", subject: "animal/bird", minutes: 45 },
  ]
}

fn open_samples(page_bytes: Size) -> Segment {
  (contents, roots) = build(samples(), page_bytes)
  Fs.files["1.segment"] = contents
  Segment.new(Summary { number: 1, rows: 3, roots }, io.open("1.segment"))
}

test "designs are found by row, by name and by each field" {
  var segment = open_samples(each(1, 4096))
  expect segment.live_designs() == samples()
  expect segment.design(1) == samples()[1]
  expect segment.row_named(designs.name_key("WREN")) == 2
  expect segment.row_named(designs.name_key("Wre")) is none
  expect segment.rows_in(:size, keys.numbers_between(1, 11)) == [1, 2]
  expect segment.rows_in(:style, keys.paths_under("japanese")) == [0]
  expect segment.rows_in(:subject, keys.paths_under("animal")) == [2, 0]
  expect segment.rows_in(:minutes, keys.numbers_between(45, 60)) == [2, 1]
}

test "a removed design isn't found" {
  var segment = open_samples(4096)
  segment.remove(2)
  expect segment.summary.fill() == merging.Fill { live: 2, removed: 1 }
  expect segment.live_designs() == samples()[..2].list()
  expect segment.row_named(designs.name_key("Wren")) is none
  expect segment.rows_in(:size, keys.everything()) == [1, 0]
}

test "verifying finds an index that's intact but wrong" {
  var segment = open_samples(each(1, 4096))
  segment.verify()
  segment.summary.roots.style = segment.summary.roots.subject
  expect segment.verify() fails trees.Damaged {
    reason: "the style index doesn't match the designs",
    ..,
  }
}
