fn koi() -> Design {
  Design { name: "Koi", size: 12, style: "japanese", subject: "animal/fish", minutes: 90 }
}

test "a design is tidied as it comes in" {
  expect Design { ..koi(), name: " Koi ", subject: "Animal / FISH" }.normalized() == koi()
}

test "a name has to be printable" {
  expect Design { ..koi(), name: " " }.normalized() fails Problem.blank_name
  expect Design { ..koi(), name: "a\nb" }.normalized() fails Problem.control_character
}

test "a category that a ladder couldn't name is refused" {
  expect parse_category(each("", "a/", "/a", "a/ /b")) fails Problem.blank_part
  expect parse_category(each("a,b", "a/b@2")) fails Problem.ladder_mark
  expect parse_category(each("any", "Parent/child")) fails Problem.ladder_word
  expect parse_category("family/parent") == "family/parent"
}

test "names are compared without their case" { expect name_key("Été") == name_key("éTÉ") }
