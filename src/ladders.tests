fn summary(field: Field, text: Str) -> Text {
  parse(field, text).rungs.map(rung => "{rung.label}@{rung.penalty}").join(" ")
}

fn reason(field: Field, text: Str) -> Text {
  _ = parse(field, text) catch e { return e.reason }
  "it was accepted"
}

test "numbers can be exact, or a range with open ends" {
  expect parse(:size, "9,8..10@1,..12@2,5..@2,ANY@7").rungs.map(rung => rung.range()) == [
    keys.numbers_between(9, 9),
    keys.numbers_between(8, 10),
    keys.numbers_between(0, 12),
    keys.numbers_between(5, Int.max_value()),
    keys.everything(),
  ]
}

test "parent climbs from the rung before it" {
  expect summary(:subject, "Animal/Fish/Koi, parent@1, parent@3, parent@9")
    == "animal/fish/koi@0 animal/fish@1 animal@3 any@9"
}

test "a whole path may begin with one slash, which isn't shown" {
  expect summary(:style, "/Traditional, / japanese/sumi-e@1,parent@2")
    == "traditional@0 japanese/sumi-e@1 japanese@2"
  expect reason(:style, each("/", "//a", "/a/")) == designs.Problem.blank_part.message
  expect reason(:style, each("/any", "a,/parent@1")) == designs.Problem.ladder_word.message
}

test "a design is admitted by the first rung that has it" {
  ladder = parse(:size, "8..10,11..14@1,5..20@3")
  design = Design { name: "Koi", size: 9, style: "japanese", subject: "fish", minutes: 90 }
  expect ladder.first_admitting(design) == 0
  expect ladder.first_admitting(Design { ..design, size: 14 }) == 1
  expect ladder.first_admitting(Design { ..design, size: 7 }) == 2
  expect ladder.first_admitting(Design { ..design, size: 21 }) is none
}

test "each mistake is named" {
  expect reason(:size, each("", "..", "x", "-1", "1.5", "1..2..3", "parent", "9223372036854775808"))
    == Mistake.bad_numbers.message
  expect reason(:size, "10..8") == Mistake.backward.message
  expect reason(:style, each("parent", "any,parent@1")) == Mistake.no_parent.message
  expect reason(:size, each("8,9", "8,")) == Mistake.no_penalty.message
  expect reason(:size, each("8,9@", "8,9@-1", "8,9@1.5", "8,9@1@2")) == Mistake.bad_penalty.message
  expect reason(:size, "8@1") == Mistake.first_not_free.message
  expect reason(:size, "8,9@2,10@1") == Mistake.falling_penalty.message
  expect reason(:style, "a//b") == designs.Problem.blank_part.message
}

test "no text makes the parser panic" (field: Field, text: Text) { _ = reason(field, text) }
