// B-trees that are written once and never changed. Several can share a file. Each link holds the
// checksum of the page that it leads to, so a root vouches for every byte below it.
import bytes { Bytes }
import crc
import io
import ./keys

pub const usual_page_bytes = 4096
const links_per_branch = 64

pub data Entry { key: List<u8>, value: List<u8> }

// Where a page is, and the first and last keys below it.
pub data Link { first: List<u8>, last: List<u8>, offset: Size, size: Size, checksum: u32 }

type Page = leaf(List<Entry>) | branch(List<Link>)

Page is Bytes { is_saved = true }

pub data Damaged { file: Text, reason: Text }

pub fn damaged(file: Str, reason: Str) -> Damaged { Damaged { file, reason } }

// Appends a tree of these entries to a file's contents, and returns its root. They have to be in
// the order of their keys. One that's larger than `page_bytes` gets a page to itself.
pub fn write(edit out: List<u8>, take entries: List<Entry>, page_bytes: Size) -> Link {
  require entries.size > 0

  var links = List<Link>(), leaf = List<Entry>(), leaf_bytes = 0
  for entry in take entries {
    entry_bytes = entry.key.size + entry.value.size
    if leaf.size > 0 and leaf_bytes + entry_bytes > page_bytes {
      links.push(write_page(edit out, :leaf(replace(edit leaf, []))))
      leaf_bytes = 0
    }

    leaf.push(entry)
    leaf_bytes += entry_bytes
  }

  links.push(write_page(edit out, :leaf(leaf)))
  while links.size > 1 {
    links = links.chunks(links_per_branch).map(group => write_page(edit out, :branch(group.list())))
  }

  links[0]
}

fn write_page(edit out: List<u8>, page: Page) -> Link {
  offset = out.size
  bytes.encode_to(page, edit out)
  (first, last) = match page {
    :leaf(entries) => (entries[0].key[..], entries[entries.size - 1].key[..])
    :branch(links) => (links[0].first[..], links[links.size - 1].last[..])
  }

  Link { first, last, offset, size: out.size - offset, checksum: crc.crc32c(0, out[offset..]) }
}

pub type Reader {
  file: io.File,
  kept: Map<Size, Frozen<Page>> = Map(),  // These are found by their offsets.
  pub readonly pages_read: Int = 0,
}

pub fn Reader.new(take file: io.File) -> Reader { Reader { file } }

pub fn Reader.file_size(self) -> Size { @file.size() }

// Visits the entries in the range, in order, and reads only the pages whose keys overlap it.
pub fn Reader.scan<E>(edit self, link: Link, range: keys.Range, visit: fn(Entry) fails E) {
  if link.last < range.low or link.first >= range.high { return }

  // A search asks for no key twice, so it only comes back to a page that sticks out of the range.
  page = @page(link, keeps: not (range.has(link.first) and range.has(link.last)))
  match page {
    :leaf(entries) => for entry in entries[entries.partition_point(e => e.key < range.low)..] {
      if entry.key >= range.high { break }
      visit(entry)
    }
    :branch(links) => for child in links { @scan(child, range, visit) }
  }
}

// Visits, in order, each entry that the checksums still vouch for. If a page can't be read, that
// leaves out all the entries below it, and the result says what was wrong with the first such page.
pub fn Reader.salvage(edit self, link: Link, visit: fn(Entry)) -> Text? {
  page = @page(link, keeps: false) catch e {
    return match e {
      Damaged(damage) => damage.reason
      io.Error(error) => "{error.reason}"
    }
  }

  var first_trouble: Text? = none
  match page {
    :leaf(entries) => for entry in entries { visit(entry) }
    :branch(links) => for child in links {
      trouble = @salvage(child, visit)
      if first_trouble is none { first_trouble = trouble }
    }
  }

  first_trouble
}

pub fn Reader.get(edit self, root: Link, key: [u8]) -> List<u8>? {
  var found: List<u8>? = none
  @scan(root, keys.only(key), entry => found = entry.value)
  found
}

fn Reader.page(edit self, link: Link, keeps: Bool) -> Frozen<Page> {
  if @kept.get(link.offset) is some(page) { return page }

  contents =
    @file.read_exact(link.offset, link.size) else fail damaged(@file.name, "it's cut short")
  if crc.crc32c(0, contents) != link.checksum {
    fail damaged(@file.name, "the page at byte {link.offset} fails its checksum")
  }

  decoded = bytes.try_decode<Page>(contents)
    else fail damaged(@file.name, "the page at byte {link.offset} can't be decoded")
  page = Frozen.of(decoded)
  @pages_read += 1
  if keeps { @kept[link.offset] = page }
  page
}
