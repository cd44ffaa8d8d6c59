// What the ranges of keys mean: each has the keys of just the numbers or paths that it names.
part of keys

pub proof fn has_just_its_numbers(least: Int, most: Int, number: Int) {
  require 0 <= least <= most, number >= 0
  claim numbers_between(least, most).has(of_number(number)) == (least <= number <= most)
}

// Whether the path is the ancestor itself, or goes on from it after a slash.
pub spec fn is_under(path: [u8], ancestor: [u8]) -> Bool {
  ancestor.is_prefix_of(path) and (path.size == ancestor.size or path[ancestor.size] == '/')
}

pub proof fn has_just_its_paths(ancestor: Str, path: Str) {
  claim paths_under(ancestor).has(of_path(path)) == is_under(path, ancestor)

  between_slash_and_zero(ancestor, of_path(path))
}

proof fn between_slash_and_zero(stem: [u8], key: [u8]) {
  claim (stem + ['/'] <= key and key < stem + ['0'])
    == (stem.size < key.size and stem.is_prefix_of(key) and key[stem.size] == '/')

  if stem.size > 0 and key.size > 0 and stem[0] == key[0] {
    between_slash_and_zero(stem[1..], key[1..])
  }
}

pub proof fn everything_has_each_number(number: Int) {
  require number >= 0
  claim everything().has(of_number(number))
}

pub proof fn everything_has_each_path(path: Str) { claim everything().has(of_path(path)) }

pub proof fn pieces_are_the_same_or_apart(a: Range, b: Range, cuts: [List<u8>], key: [u8]) {
  require a.is_piece(cuts), b.is_piece(cuts)
  claim if a.has(key) and b.has(key) { a == b }
}

// A lookup by name or by row can't find a neighbor.
pub proof fn only_has_its_key(key: [u8], other: [u8]) {
  claim only(key).has(other) == (other == key)

  nothing_comes_between(key, other)
}

proof fn nothing_comes_between(key: [u8], other: [u8]) {
  claim (key <= other and other < key + [0]) == (other == key)

  if key.size > 0 and other.size > 0 and key[0] == other[0] {
    nothing_comes_between(key[1..], other[1..])
  }
}
