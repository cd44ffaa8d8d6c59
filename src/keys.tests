type Natural = Int where it >= 0

test "a range of numbers has just the numbers between its ends" (
  a: Natural,
  b: Natural,
  number: Natural,
) {
  (least, most) = (min(a, b), max(a, b))
  expect numbers_between(least, most).has(of_number(number)) == (least <= number <= most)
  expect everything().has(of_number(number))
}

test "a range of paths has the path and its descendants, but not its neighbors" {
  cats = paths_under("animal/cat")
  expect cats.has(of_path(each("animal/cat", "animal/cat/lion", "animal/cat/虎/white")))
  expect not cats.has(of_path(each("animal", "animal/cat0", "animal/cat-fish", "animal/cats")))
}

test "a wider range leaves just its two new ends to read" {
  var unread = Unread.new()
  expect unread.take_range(numbers_between(8, 10)) == [numbers_between(8, 10)]
  expect unread.take_range(numbers_between(6, 12))
    == [numbers_between(6, 7), numbers_between(11, 12)]
  expect unread.take_range(numbers_between(7, 9)).is_empty()
}

test "a backward range reads nothing, and doesn't make a later one read keys twice" {
  var unread = Unread.new()
  expect unread.take_range(Range { low: of_number(9), high: of_number(3) }).is_empty()
  expect unread.take_range(everything()) == [everything()]
}

type Digit = Int where 0 <= it <= 9

test "each key is handed out once, by the first range that has it" (ends: List<(Digit, Digit)>) {
  var unread = Unread.new(), seen = Set<Int>()
  for (a, b) in ends {
    fresh = unread.take_range(numbers_between(min(a, b), max(a, b)))
    for number in 0..=10 {
      is_new = min(a, b) <= number <= max(a, b) and seen.add(number)
      expect fresh.count(range => range.has(of_number(number))) == Int(is_new)
    }
  }
}

test "a range is only split by the cuts that are inside it, and once by each" {
  cuts = [2, 3, 5, 5, 8, 10, 11].map(number => of_number(number))
  expect numbers_between(3, 9).pieces(cuts)
    == [numbers_between(3, 4), numbers_between(5, 7), numbers_between(8, 9)]
  expect numbers_between(5, 7).pieces(cuts) == [numbers_between(5, 7)]
  expect everything().pieces([]) == [everything()]
}
