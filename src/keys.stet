// Index keys and ranges of them. Keys sort as bytes do, and are built so that whatever a rung
// admits is one range.
part keys_rules

// The keys from `low` up to `high`, without `high` itself.
pub data Range { low: List<u8>, high: List<u8> }

pub fn Range.has(self, key: [u8]) -> Bool { @low[..] <= key and key < @high[..] }

// Splits the range before each of the keys in `cuts`, which are in order.
pub fn Range.pieces(self, cuts: [List<u8>]) -> List<Range> {
  claim every key: [u8] { times_covered(result, key) == Int(@has(key)) }
  claim if cuts.is_sorted() and @ends_at(cuts) {
    every piece in result { piece.is_piece(cuts) }
  }

  var pieces = List<Range>(), low = @low[..]
  for at, cut in cuts {
    invariant if cuts.is_sorted() and @ends_at(cuts) {
      cuts.has(low)
        and (every passed in cuts[..at] { passed[..] <= low or @high <= passed })
        and every piece in pieces { piece.is_piece(cuts) }
    }

    if low < cut[..] and cut < @high {
      pieces.push(Range { low, high: cut })
      low = cut
    }
  }

  pieces.push(Range { low, high: @high })
  pieces
}

pub fn sorted_ends(ranges: [Range]) -> List<List<u8>> {
  claim result.is_sorted() and all_end_at(ranges, result)

  var ends = List<List<u8>>()
  for range in ranges {
    ends.push(range.low)
    ends.push(range.high)
  }

  ends.sort()
  ends
}

pub spec fn Range.ends_at(self, cuts: [List<u8>]) -> Bool { cuts.has(@low) and cuts.has(@high) }

// Whether the range goes from one cut to the next.
pub spec fn Range.is_piece(self, cuts: [List<u8>]) -> Bool {
  @ends_at(cuts) and every cut in cuts { cut <= @low or @high <= cut }
}

// No key starts with 0xff, which isn't in UTF-8 and would be the top byte of a negative number.
pub fn everything() -> Range { Range { low: [], high: [0xff] } }

pub fn only(key: [u8]) -> Range { Range { low: key, high: key + [0] } }

pub fn of_number(number: Int) -> List<u8> {
  require number >= 0
  claim result.size == 8 and big_endian(result) == number

  u64(number).be_bytes().list()
}

// Both ends are included.
pub fn numbers_between(least: Int, most: Int) -> Range {
  require 0 <= least <= most
  claim result.low.size == 8 and big_endian(result.low) == least
  claim result.high.size == 8 and big_endian(result.high) == most + 1

  Range { low: of_number(least), high: (u64(most) + 1).be_bytes().list() }
}

// The final slash keeps "cat" apart from "caterpillar".
pub fn of_path(path: Str) -> List<u8> { concat([path, "/"]) }

// Undoes `of_path`.
pub fn to_path(key: [u8]) -> Str? { (try key.strip_suffix("/")).utf8() }

// The path and all that are below it. '0' is the byte after '/'.
pub fn paths_under(path: Str) -> Range { Range { low: of_path(path), high: concat([path, "0"]) } }

// The parts of an index that a search hasn't read yet.
pub type Unread { gaps: List<Range> }
  claim every key: [u8] { times_covered(@gaps, key) <= 1 }

pub fn Unread.new() -> Unread {
  claim every key: [u8] { result.has(key) == everything().has(key) }
  claim every cuts: [List<u8>] { result.ends_at(cuts) == everything().ends_at(cuts) }

  Unread { gaps: [everything()] }
}

// Returns the parts of the range that were unread, and marks them as read.
pub fn Unread.take_range(edit self, range: Range) -> List<Range> {
  // Just the keys that the range newly admits are read, each once, and they never will be again.
  claim every key: [u8] {
    times_covered(result, key) == Int(range.has(key) and (old self).has(key))
  }

  claim every key: [u8] { @has(key) == ((old self).has(key) and not range.has(key)) }

  claim every cuts: [List<u8>] {
    if (old self).ends_at(cuts) and range.ends_at(cuts) {
      @ends_at(cuts) and all_end_at(result, cuts)
    }
  }

  // Cutting at both ends of a backward range would leave two gaps that overlap.
  if range.high <= range.low { return [] }

  var fresh = List<Range>(), left = List<Range>()
  for at, gap in @gaps {
    invariant every key: [u8] {
      times_covered(fresh, key) == if range.has(key) { times_covered(@gaps[..at], key) } else { 0 }
    }

    invariant every key: [u8] {
      times_covered(left, key) == if range.has(key) { 0 } else { times_covered(@gaps[..at], key) }
    }

    invariant every cuts: [List<u8>] {
      if @ends_at(cuts) and range.ends_at(cuts) {
        all_end_at(fresh, cuts) and all_end_at(left, cuts)
      }
    }

    push_unless_empty(edit left, gap.low, lower(gap.high, range.low))
    push_unless_empty(edit fresh, higher(gap.low, range.low), lower(gap.high, range.high))
    push_unless_empty(edit left, higher(gap.low, range.high), gap.high)
  }

  @gaps = left
  fresh
}

pub spec fn Unread.has(self, key: [u8]) -> Bool { times_covered(@gaps, key) > 0 }

pub spec fn Unread.ends_at(self, cuts: [List<u8>]) -> Bool { all_end_at(@gaps, cuts) }

pub spec fn all_end_at(ranges: [Range], cuts: [List<u8>]) -> Bool {
  every range in ranges { range.ends_at(cuts) }
}

pub spec fn times_covered(ranges: [Range], key: [u8]) -> Int {
  ranges.count(range => range.has(key))
}

fn push_unless_empty(edit ranges: List<Range>, low: [u8], high: [u8]) {
  claim every key: [u8] {
    times_covered(ranges, key) == times_covered(old ranges, key) + Int(low <= key and key < high)
  }

  claim every cuts: [List<u8>] {
    if all_end_at(old ranges, cuts) and cuts.has(low) and cuts.has(high) {
      all_end_at(ranges, cuts)
    }
  }

  if low < high { ranges.push(Range { low, high }) }
}

fn lower(a: [u8], b: [u8]) -> [u8] {
  if a < b { a } else { b }
}

fn higher(a: [u8], b: [u8]) -> [u8] {
  if a < b { b } else { a }
}
