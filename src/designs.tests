fn koi() -> Design {
  Design { name: "Koi", size: 12, style: "japanese", subject: "animal/fish", minutes: 90 }
}

test "a design is tidied as it comes in" {
  expect Design { ..koi(), name: " Koi ", subject: "Animal / FISH" }.normalized() == koi()
}

test "a name has to be printable" {
  expect Design { ..koi(), name: " " }.normalized() fails Problem.blank_name
  expect Design { ..koi(), name: "a\nb" }.normalized() fails Problem.control_character
}

test "a category that a ladder couldn't name is refused" {
  expect parse_category(each("", "a/", "/a", "a/ /b")) fails Problem.blank_part
  expect parse_category(each("a,b", "a/b@2")) fails Problem.ladder_mark
  expect parse_category(each("any", "Parent/child")) fails Problem.ladder_word
  expect parse_category("family/parent") == "family/parent"
}

test "each category of a list is tidied, and only the first of a repeat stays" {
  expect parse_categories("Plant / Rose, object,plant/ROSE,plant") == "plant/rose,object,plant"
  expect parse_categories("Weiß,b,WEISS,weiss") == "weiß,b"
}

test "each category of a list is checked" {
  expect parse_categories(each(",", "a,", ",a", "a, ,b", "a,/b")) fails Problem.blank_part
  expect parse_categories("a,b@2") fails Problem.ladder_mark
  expect parse_categories("a, Any") fails Problem.ladder_word
}

test "names are compared without their case" { expect name_key("Été") == name_key("éTÉ") }

// Every letter in Unicode that has a case, at the end of a word and in the middle of one.
fn words_with_each_letter() -> List<Text> {
  var words = List<Text>()
  for code in 0..=0x10ffff {
    if Char.of(u32(code)) is some(c)
        and (unicode.is_lower(c) or unicode.upper_char(c) != unicode.lower_char(c)) {
      words.extend(["x{c}", "x{c}x"])
    }
  }

  words
}

test "saving a category changes nothing but its capitals, in any alphabet" {
  for word in words_with_each_letter() {
    if word.char_list().all(c => unicode.lower_char(c) == c) {
      expect unicode.nfd(parse_category(word)) == unicode.nfd(word)
    }
  }
}

// Stores hold these keys in their indexes, so they mustn't change.
test "a category has one key, in whatever case it's typed" {
  for word in words_with_each_letter() {
    folded = unicode.name_key(word)
    for typed in [word, folded, unicode.lower(word)] {
      design = Design { ..koi(), style: "{typed} / {typed}", subject: typed }.normalized()
      expect design.keys(:style) == [keys.of_path("{folded}/{folded}")]
      expect design.keys(:subject) == [keys.of_path(folded)]
    }
  }
}
