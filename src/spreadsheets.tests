const header = "name,size,style,subject,minutes\n"

test "columns are found by name, and designs are tidied" {
  expect parse("minutes,notes,subject,style,size,name\r\n90,x,Fish,Japanese, 12,\"Koi, red\"\r\n")
    == [Design { name: "Koi, red", size: 12, style: "japanese", subject: "fish", minutes: 90 }]
}

test "whatever can be saved reads back from an export" (typed: Design) {
  design = typed.normalized() catch _ { return }
  expect parse(write([design])) == [design]
}

fn mistake(text: Str) -> Text {
  _ = parse(text) catch e { return "{e.line}: {e.reason}" }
  "it was accepted"
}

test "a mistake is reported with its line" {
  expect mistake("") == "1: no column is named name"
  expect mistake("name,size,style,subject\n") == "1: no column is named minutes"
  expect mistake("{header}a,1,b,c,1\nd,0,b,c,1\n") == "3: size must be a whole number, 1 or more"
  expect mistake("{header}a,1,b,c,1.5\n") == "2: minutes must be a whole number, 1 or more"
  expect mistake("{header} ,1,b,c,1\n") == "2: a name can't be blank"
  expect mistake("{header}a,1,b,c,1\nA,2,b,c,1\n") == "3: line 2 has this name too"
  expect mistake("{header}a,1\n") == "2: {csv.ErrorKind.wrong_cell_count.message()}"
}
