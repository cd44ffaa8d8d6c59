import system { FakeDisk }

with Fs, Disk, FileInfo, FileControl = FakeDisk.new()

fn sample(name: Str, size: designs.Amount = 10) -> Design {
  Design { name, size, style: "japanese", subject: "animal/fish", minutes: 60 }
}

fn stored() -> List<Design> {
  var snapshot = open("book")
  snapshot.designs()
}

type Name = a | b | c | d | e | f
type Edit = put(Name, designs.Amount) | remove(Name)

test "a store agrees with a plain list" (changes: List<List<Edit>>) {
  create("book")
  var model = List<Design>()
  for edits in changes {
    // A design that's put twice in one change keeps the position that it had the first time.
    var added = List<Design>()
    change(
      "book",
      (edit pending) => for step in edits {
        match step {
          :put(name, size) => {
            design = sample(name.name, size)
            pending.put(design)
            expect pending.find(name.name) == design
            model.retain(other => other.name != name.name)
            if edit added.first_where(other => other.name == name.name) is some(earlier) {
              earlier = design
            } else {
              added.push(design)
            }
          }
          :remove(name) => {
            expect pending.remove(name.name)
              == (model + added).any(other => other.name == name.name)
            expect pending.find(name.name) is none
            model.retain(other => other.name != name.name)
            added.retain(other => other.name != name.name)
          }
        }
      },
    )

    model.append(added)
    expect stored() == model
  }
}

data Abandoned {}

test "a change that fails saves nothing" {
  create("book")
  change("book", (edit pending) => pending.put(sample("a")))
  expect change("book", (edit pending) => {
    pending.put(sample("a", 20))
    fail Abandoned {}
  }) fails Abandoned {}

  expect stored() == [sample("a")]
}

test "creating a store again keeps its designs, even if its manifest was lost" {
  create("book")
  change("book", (edit pending) => pending.put(sample("a")))
  create("book")
  expect stored() == [sample("a")]

  io.remove("book/manifest")
  expect create("book") fails trees.Damaged { .. }
}

test "a store keeps few files, gives their space back, and leaves other files alone" {
  create("book")
  io.save("book/notes.txt", "mine")
  for n in 0..100 { change("book", (edit pending) => pending.put(sample("{n}"))) }
  expect open("book").segments.map(segment => Int(segment.summary.rows)) == [64, 32, 4]
  expect io.list_names("book").count(is_segment_name) == 3

  for n in 0..100 {
    change("book", (edit pending) => { expect pending.remove("{n}") })
  }

  expect io.list_names("book") == ["manifest", "notes.txt"]
}

test "a snapshot can still be read after its files were merged away" {
  create("book")
  change("book", (edit pending) => pending.put(sample("a")))
  var snapshot = open("book")
  change("book", (edit pending) => pending.put(sample("b")))
  expect not io.exists("book/1.segment")
  expect snapshot.designs() == [sample("a")]
}

test "a merged file that was left behind is ignored, and goes at the next change" {
  create("book")
  change("book", (edit pending) => pending.put(sample("a")))
  leftover = io.read("book/1.segment")
  change("book", (edit pending) => { expect pending.remove("a") })
  io.save("book/1.segment", leftover)
  expect stored().is_empty()

  change("book", (edit pending) => pending.put(sample("b")))
  expect io.list_names("book") == ["2.segment", "manifest"]
}

test "a newer segment that's copied in during a change is kept" {
  create("book")
  change("book", (edit pending) => {
    io.save("book/9.segment", "newer")
    pending.put(sample("a"))
  })

  expect io.list_names("book") == ["1.segment", "9.segment", "manifest"]
}

test "verifying counts the designs in every segment, and finds a wrong index in any of them" {
  create("book")
  for n in 0..11 { change("book", (edit pending) => pending.put(sample("{n}"))) }
  change("book", (edit pending) => { expect pending.remove("0") })
  var sound = open("book")
  expect sound.segments.size == 3 and sound.verify() == 10

  var manifest = read_manifest(io.Folder.open_to_read("book"))
  edit summary = manifest.segments[each(0..3)]
  summary.roots.names = summary.roots.style
  file = "book/{segment_name(summary.number)}"
  io.save("book/manifest", manifest.encode())

  var forged = open("book")
  expect forged.verify() fails trees.Damaged(damage)
    and damage == trees.damaged(file, "the name index doesn't match the designs")
}

test "a store only verifies if each file is just as it was saved" (
  kept: u16,
  skipped: u8,
  inserted: List<u8>,
  counts_from_end: Bool,
) {
  create("book")
  for name in ["a", "b", "c"] { change("book", (edit pending) => pending.put(sample(name))) }
  name = each(io.list_names("book"))
  good = io.read("book/{name}")

  // Any stretch of the file, which may be empty, is replaced with any bytes.
  offset = Int(kept) % (good.size + 1)
  at = if counts_from_end { good.size - offset } else { offset }
  spliced = concat([good[..at], inserted, good[min(at + Int(skipped), good.size)..]])
  io.save("book/{name}", spliced)

  if spliced == good {
    expect verified() == 3
  } else {
    expect verified() fails trees.Damaged(damage) and damage.file == "book/{name}"
  }
}

fn verified() -> Int {
  var snapshot = open("book")
  snapshot.verify()
}

// Two of these fill a page.
fn bulky(name: Str, size: designs.Amount = 10) -> Design {
  Design { ..sample(name, size), style: "s".repeat(1500) }
}

type Harm = flip(at: u16) | cut(at: u16) | delete

fn Harm.apply(self, file: Str) {
  size = Fs.files.get(file)?.size else return
  match self {
    :flip(at) => if size > 0 { Fs.files[file][Int(at) % size] ^= 1 }
    :cut(at) => Fs.files[file].truncate(Int(at) % (size + 1))
    :delete => _ = Fs.files.swap_remove(file)
  }
}

// A slow rescue, which looks up each of the book's designs by itself, at the row where it was.
fn rescue_by_lookups(places: [(segments.Summary, Size, Design)]) -> (List<Design>, List<Text>) {
  var left = List<Design>(), lost_from = List<Text>()
  for (summary, row, design) in places {
    file: Path = "book/{segment_name(summary.number)}"
    {
      var segment = Segment.new(summary, io.open(file))
      _ = segment.design(row)
      left.push(design)
    } catch _ {
      lost_from.push(file.display())
    }
  }

  (left, lost_from)
}

test "a rescue returns the designs that can still be looked up, and counts the rest" (
  edits: List<Edit>,
  harms: List<(u8, Harm)>,
) {
  create("book")
  var book = "x a b y c d e z f".words().map(name => bulky(name))
  change("book", (edit pending) => for design in book { pending.put(design) })
  for step in edits {
    name = match step {
      :put(it, _) | :remove(it) => it.name
    }

    book.retain(design => design.name != name)
    if step is :put(_, size) {
      book.push(bulky(name, size))
      change("book", (edit pending) => pending.put(bulky(name, size)))
    } else {
      change("book", (edit pending) => _ = pending.remove(name))
    }
  }

  summaries = read_manifest(io.Folder.open_to_read("book")).segments
  var places = List<(segments.Summary, Size, Design)>()
  for summary in summaries {
    for row in 0..summary.rows {
      if not summary.removed.has(row) { places.push((summary, row, book[places.size])) }
    }
  }

  expect places.size == book.size
  for (which, harm) in harms {
    harm.apply("book/{segment_name(summaries[Int(which) % summaries.size].number)}")
    (left, lost_from) = rescue_by_lookups(places)
    rescued = rescue("book")
    expect rescued.designs == left
    expect rescued.losses.flat_map(loss => List.filled(loss.count, loss.file)) == lost_from
    expect rescued.losses.all(loss => loss.count > 0)
  }
}

test "a damaged page only loses the designs on it that are still in the book" {
  create("book")
  all = Name.all.map(name => bulky(name.name))
  change("book", (edit pending) => for design in all { pending.put(design) })
  Harm.flip(100).apply("book/1.segment")
  loss = Loss { file: "book/1.segment", count: 2, reason: "the page at byte 0 fails its checksum" }
  expect rescue("book") == Rescue { designs: all[2..], losses: [loss] }

  change("book", (edit pending) => { expect pending.remove("a") })
  expect rescue("book") == Rescue { designs: all[2..], losses: [Loss { ..loss, count: 1 }] }

  change("book", (edit pending) => pending.put(bulky("b", 20)))
  expect rescue("book") == Rescue { designs: all[2..].list() + [bulky("b", 20)] }
}

table Word | text: Str {
  a        | "a"
  a_b      | "a/b"
  a0       | "a0"
  tiger    | "虎"
}

type Few = Int where 1 <= it <= 4
type Words = List<Word> where 1 <= it.size <= 3
data Drawn { name: Name, size: Few, style: Words, subject: Words, minutes: Few, is_removed: Bool }

// A search cuts its ranges at the ends of any two rungs.
fn range_ends(field: Field) -> List<List<u8>> {
  ranges = match field {
    :size | :minutes => List.filled_by(4, n => keys.numbers_between(n + 1, n + 1))
    :style | :subject => Word.all.map(word => keys.paths_under(word.text))
  }

  (ranges + [keys.everything()]).flat_map(range => [range.low, range.high])
}

// This is `snapshot_holds` in search_rules.stet, which the proofs of a search assume.
test "each index has the rows of just the designs that have a key in a range" (
  changes: List<List<Drawn>>,
  field: Field,
) {
  create("book")
  var model = Map<Text, Design>()
  for edits in changes {
    change(
      "book",
      (edit pending) => for it in edits {
        name = it.name.name
        if it.is_removed {
          _ = pending.remove(name)
          _ = model.swap_remove(name)
        } else {
          model[name] = Design {
            name,
            size: it.size,
            style: it.style.map(word => word.text).join(","),
            subject: it.subject.map(word => word.text).join(","),
            minutes: it.minutes,
          }.normalized()

          pending.put(model[name])
        }
      },
    )
  }

  var snapshot = open("book")
  by_row =
    snapshot.rows_in(:size, keys.everything()).sorted().map(row => (row, snapshot.design(row)))
  expect by_row.size == model.size and Map.of(by_row, ((_, it)) => (it.name, it)) == model
  for low in range_ends(field) {
    for high in range_ends(field) {
      range = keys.Range { low, high }
      expect snapshot.rows_in(field, range).sorted() == by_row.flat_map(
        ((row, it)) => it.keys(field).filter(key => range.has(key)).map(_ => row)
      )
    }
  }
}
