fn meanings() -> Meanings {
  Map.of_pairs([
    (Word { field: :subject, text: "koi" }, ["animal/fish/koi"]),
    (Word { field: :subject, text: "kio" }, []),
  ])
}

fn ladder_of(field: Field, text: Str) -> Ladder { resolve([parse(field, text)], meanings())[0] }

fn summary(field: Field, text: Str) -> Text {
  ladder_of(field, text).rungs.map(rung => "{rung.label}@{rung.penalty}").join(" ")
}

fn reason(field: Field, text: Str) -> Text {
  _ = ladder_of(field, text) catch BadLadder(e) { return e.reason }
  "it was accepted"
}

test "numbers can be exact, or a range with open ends" {
  expect ladder_of(:size, "9,8..10@1,..12@2,5..@2,ANY@7").rungs.map(rung => rung.range()) == [
    keys.numbers_between(9, 9),
    keys.numbers_between(8, 10),
    keys.numbers_between(0, 12),
    keys.numbers_between(5, Int.max_value()),
    keys.everything(),
  ]
}

test "parent climbs from the rung before it" {
  expect summary(:subject, "Animal/Fish/Koi, parent@1, parent@3, parent@9")
    == "animal/fish/koi@0 animal/fish@1 animal@3 any@9"
}

test "a whole path may begin with one slash, which isn't shown" {
  expect summary(:style, "/Traditional, / japanese/sumi-e@1,parent@2")
    == "traditional@0 japanese/sumi-e@1 japanese@2"
  expect reason(:style, each("/", "//a", "/a/")) == designs.Problem.blank_part.message
  expect reason(:style, each("/any", "a,/parent@1")) == designs.Problem.ladder_word.message
}

test "only a style or a subject with no slash is a word" {
  expect parse(:style, " Koi,/rose@1,parent@1,a/b@2,ANY@3,x@4").words().map(word => word.text)
    == ["koi", "x"]
  expect parse(:size, "8,any@1").words().is_empty()
}

test "parent climbs from a word's path, as far as that goes" {
  expect summary(:subject, "Koi,parent@1,parent@2,parent@3")
    == "animal/fish/koi@0 animal/fish@1 animal@2 any@3"
  expect summary(:subject, "kio,parent@1") == "kio@0 any@1"
  expect summary(:style, "koi,parent@1") == "koi@0 any@1"
  expect reason(:subject, each("koi,parent@1,parent@2,parent@3,parent@4", "kio,parent@1,parent@2"))
    == Mistake.no_parent.message
}

test "a design is admitted by the first rung that has it" {
  ladder = ladder_of(:size, "8..10,11..14@1,5..20@3")
  design = Design { name: "Koi", size: 9, style: "japanese", subject: "fish", minutes: 90 }
  expect ladder.first_admitting(design) == 0
  expect ladder.first_admitting(Design { ..design, size: 14 }) == 1
  expect ladder.first_admitting(Design { ..design, size: 7 }) == 2
  expect ladder.first_admitting(Design { ..design, size: 21 }) is none
}

test "each mistake is named" {
  expect reason(:size, each("", "..", "x", "-1", "1.5", "1..2..3", "parent", "9223372036854775808"))
    == Mistake.bad_numbers.message
  expect reason(:size, "10..8") == Mistake.backward.message
  expect reason(:style, each("parent", "any,parent@1")) == Mistake.no_parent.message
  expect reason(:size, each("8,9", "8,")) == Mistake.no_penalty.message
  expect reason(:size, each("8,9@", "8,9@-1", "8,9@1.5", "8,9@1@2")) == Mistake.bad_penalty.message
  expect reason(:size, "8@1") == Mistake.first_not_free.message
  expect reason(:size, "8,9@2,10@1") == Mistake.falling_penalty.message
  expect reason(:style, "a//b") == designs.Problem.blank_part.message
}

test "no text makes the parser panic" (field: Field, text: Text) { _ = reason(field, text) }
