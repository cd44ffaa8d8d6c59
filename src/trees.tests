import system { FakeDisk }

with Fs, Disk, FileInfo, FileControl = FakeDisk.new()

// Saves a tree that has each of these numbers as a key and as its value.
fn save_tree(numbers: [Int], page_bytes: Size) -> Link {
  var out = List<u8>()
  entries = numbers.map(n => Entry { key: keys.of_number(n), value: "{n}".into_bytes() })
  root = write(edit out, entries, page_bytes)
  Fs.files["tree"] = out
  root
}

fn open_tree() -> Reader { Reader.new(io.open("tree")) }

fn Reader.numbers(edit self, root: Link, range: keys.Range) -> List<Int> {
  var found = List<Int>()
  @scan(root, range, entry => found.push(entry.value.to_int() else panic("each is a number")))
  found
}

fn count_to(size: Size) -> List<Int> { List.filled_by(size, n => n) }

test "a scan finds what a filter does" (first: u8, more: List<u8>, a: u8, b: u8, page_bytes: u8) {
  numbers = Set.of([first] + more).keys().map(n => Int(n)).sorted()
  root = save_tree(numbers, page_bytes)
  var reader = open_tree()
  expect reader.numbers(root, keys.numbers_between(min(a, b), max(a, b)))
    == numbers.filter(n => min(a, b) <= n <= max(a, b))
  expect (reader.get(root, keys.of_number(a)) is not none) == numbers.has(a)
}

test "a lookup in a deep tree reads one page of each level" {
  root = save_tree(count_to(5000), 1)
  var reader = open_tree()
  expect reader.get(root, keys.of_number(4321)) == "4321".bytes.list()
  expect reader.pages_read == 4
}

test "widening a range in steps reads no page twice" {
  root = save_tree(count_to(1000), 100)
  var at_once = open_tree(), in_steps = open_tree(), unread = keys.Unread.new(), found = 0
  expect at_once.numbers(root, keys.numbers_between(300, 700)).size == 401
  for reach in 0..=200 by 4 {
    for range in unread.take_range(keys.numbers_between(500 - reach, 500 + reach)) {
      found += in_steps.numbers(root, range).size
    }
  }

  expect found == 401
  expect in_steps.pages_read == at_once.pages_read
}

test "a change to any byte is noticed, and so is a cut there" {
  root = save_tree(count_to(6), 20)
  good = copy Fs.files["tree"]
  for at in 0..good.size {
    var flipped = copy good
    flipped[at] ^= 1
    for bad in [flipped, good[..at].list()] {
      Fs.files["tree"] = bad
      var reader = open_tree()
      expect reader.numbers(root, keys.everything()) fails Damaged { .. }
    }
  }
}

fn salvaged(root: Link) -> (List<Int>, Text?) {
  var reader = open_tree(), found = List<Int>()
  trouble =
    reader.salvage(root, entry => found.push(entry.value.to_int() else panic("each is a number")))
  (found, trouble)
}

fn Reader.children(edit self, link: Link) -> List<Link> {
  :branch(links) = @page(link, keeps: false) else panic("the page is a branch")
  links
}

test "salvaging leaves out just the entries below a damaged page" {
  // Each of the 200 leaves has one entry, and there are four branches below the root.
  root = save_tree(count_to(200), 1)
  expect salvaged(root) == (count_to(200), none)

  var reader = open_tree()
  branches = reader.children(root)
  leaves = reader.children(branches[1])
  (link, low, high) =
    each((root, 0, 200), (branches[0], 0, 64), (branches[3], 192, 200), (leaves[2], 66, 67))
  at = link.offset + each(0, link.size - 1)
  Fs.files["tree"][at] ^= 1
  (found, trouble) = salvaged(root)
  expect found == count_to(200).filter(n => not (low <= n < high))
  expect trouble == "the page at byte {link.offset} fails its checksum"
}

test "salvaging goes on past a page that the disk can't read" {
  root = save_tree(count_to(3), 1)
  var reader = open_tree(), found = List<u8>()

  // The root is read first, and then the leaves.
  Fs.failing_calls = [2]
  expect reader.salvage(root, entry => found.extend(entry.value)) is not none
  expect found == "02".bytes.list()
}
