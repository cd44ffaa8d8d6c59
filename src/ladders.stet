// Reads the conditions of a query. Each is a ladder of rungs with commas between them, such as
// "8..10,6..12@1,any@5". The first rung is what the artist wants, and each later one admits more at
// the penalty after its @. A condition with only one rung is fixed.
part ladders_rules, ladders_words

import unicode
import ./designs { Design, Field, folded, folded_categories }
import ./keys
import ./widening { Penalties, Penalty }

pub data Span { least: Int, most: Int } where 0 <= least <= most  // Both ends are included.
pub type Values = anything | numbers(Span) | category(Text)       // A category is folded.
pub data Rung { label: Text, values: Values, penalty: Penalty }

pub type Ladder { pub readonly field: Field, pub readonly rungs: List<Rung> }
  claim @rungs.size > 0 and can_be_ladder(@field, @rungs)

pub data BadLadder { field: Field, rung: Text, reason: Text }

pub table Mistake | message: Str {
  bad_numbers     | "expected whole numbers, as in 8, 8..10, ..10 or 8.., or the word any"
  backward        | "the range runs backward"
  no_parent       | "the rung before it has no parent"
  no_penalty      | "each rung after the first needs a penalty, as in @2"
  bad_penalty     | "a penalty is a whole number, from 0 up"
  first_not_free  | "the first rung is the strict one, and has no penalty"
  falling_penalty | "a rung can't cost less than the one before it"
}

pub fn parse(field: Field, text: Str) -> Draft {
  claim if succeeds { result.field == field }

  var rungs = List<DraftRung>()
  for typed in text.split(',') {
    rung = parse_rung(field, typed, rungs) catch e {
      reason = match e {
        Mistake(mistake) => mistake.message
        designs.Problem(problem) => problem.message
      }

      fail BadLadder { field, rung: typed, reason }
    }

    rungs.push(rung)
  }

  Draft { field, rungs }
}

fn parse_rung(field: Field, typed: Str, earlier: [DraftRung]) -> DraftRung {
  claim if succeeds { result.suits(field) }
  claim if succeeds {
    if earlier.last() is some(previous) {
      previous.penalty() <= result.penalty()
    } else {
      result.penalty() == 0 and result is not :above_word(_, _)
    }
  }

  (values, price) = typed.cut('@')
  penalty = parse_penalty(price, earlier)
  word = unicode.name_key(values)
  if word == "any" { return :known(any_rung(penalty)) }

  match field {
    :size | :minutes => :known(Rung { label: word, values: :numbers(parse_numbers(word)), penalty })
    :style | :subject => if word == "parent" {
      child = earlier.last() else fail Mistake.no_parent
      :known(rung) = child else return :above_word(typed, penalty)
      :known(parent_rung(rung, penalty) else fail Mistake.no_parent)
    } else {
      category = designs.parse_category(unicode.trim(values).trim_prefix("/"))
      if values.has('/') {
        :known(category_rung(category, penalty))
      } else {
        :word(category, penalty)
      }
    }
  }
}

fn parse_penalty(price: Str?, earlier: [DraftRung]) -> Penalty {
  previous = earlier.last() else {
    if price is not none { fail Mistake.first_not_free }
    return 0
  }

  digits = price else fail Mistake.no_penalty
  penalty = whole_number(digits) else fail Mistake.bad_penalty
  if penalty < previous.penalty() { fail Mistake.falling_penalty }
  penalty
}

fn parse_numbers(text: Str) -> Span {
  (first, rest) = text.cut_text("..")
  last = rest else first
  if first.is_empty() and last.is_empty() { fail Mistake.bad_numbers }

  least = parse_end(first, 0)
  most = parse_end(last, Int.max_value())
  if least > most { fail Mistake.backward }
  Span { least, most }
}

fn parse_end(text: Str, if_open: Int) -> Int {
  if text.is_empty() { return if_open }
  whole_number(text) else fail Mistake.bad_numbers
}

fn whole_number(text: Str) -> Int? { text.trim().parse_digits(10) }

fn any_rung(penalty: Penalty) -> Rung { Rung { label: "any", values: :anything, penalty } }

fn category_rung(category: Str, penalty: Penalty) -> Rung {
  Rung { label: category, values: :category(folded(category)), penalty }
}

// The parent of a top category, such as "animal", is everything, which has none.
fn parent_rung(child: Rung, penalty: Penalty) -> Rung? {
  if child.label == "any" { return none }
  (parent, some(_)) = child.label.cut_last('/') else return any_rung(penalty)
  category_rung(parent, penalty)
}

pub fn Ladder.penalties(self) -> Penalties { @rungs.map(rung => rung.penalty) }

pub fn has_several(conditions: [Ladder], field: Field) -> Bool {
  conditions.count(ladder => ladder.field == field) > 1
}

// What a rung means. This looks at the design itself, and at no key.
pub fn Rung.admits(self, field: Field, design: Design) -> Bool { @has(value_in(field, design)) }

type Value = number(Int) | categories(List<Text>)

fn value_in(field: Field, design: Design) -> Value {
  match field {
    :size => :number(design.size)
    :style => :categories(folded_categories(design.style))
    :subject => :categories(folded_categories(design.subject))
    :minutes => :number(design.minutes)
  }
}

fn Rung.has(self, value: Value) -> Bool {
  match (@values, value) {
    (:anything, _) => true
    (:numbers(span), :number(number)) => span.least <= number <= span.most
    (:category(ancestor), :categories(all)) => all.any(category => is_within(category, ancestor))
    else => false
  }
}

fn is_within(category: Str, ancestor: Str) -> Bool {
  claim result == keys.is_under(category, ancestor)

  category.starts_with(ancestor) and (category.get(ancestor.size) else '/') == '/'
}

// Where an index keeps the designs that the rung admits.
pub fn Rung.range(self) -> keys.Range {
  match @values {
    :anything => keys.everything()
    :numbers(span) => keys.numbers_between(span.least, span.most)
    :category(ancestor) => keys.paths_under(ancestor)
  }
}

// Returns the position of the first rung that admits the design, which is also the cheapest.
pub fn Ladder.first_admitting(self, design: Design) -> Size? {
  claim (result is none) == every rung in @rungs { not rung.admits(@field, design) }
  claim if result is some(at) {
    at < @rungs.size and @rungs[at].admits(@field, design) and every other, rung in @rungs {
      if rung.admits(@field, design) { at <= other and @rungs[at].penalty <= rung.penalty }
    }
  }

  value = value_in(@field, design)
  @rungs.find_where(rung => rung.has(value))
}
