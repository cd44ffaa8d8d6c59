// Designs as CSV, with the columns name, size, style, subject and minutes.
import csv
import ./designs { Amount, Design }

pub data BadSheet { line: Int, reason: Text }

const columns: List<Text> = ["name", "size", "style", "subject", "minutes"]

// The columns may come in any order, and others are ignored.
pub fn parse(text: Str) -> List<Design> {
  parse_rows(text) catch csv.ParseError(e) {
    fail BadSheet { line: e.line, reason: e.kind.message().text() }
  }
}

fn parse_rows(text: Str) -> List<Design> {
  var reader = csv.named_reader(text, ',')
  for column in columns {
    if not reader.names.has(column) {
      fail BadSheet { line: 1, reason: "no column is named {column}" }
    }
  }

  var all = List<Design>(), lines_by_name = Map<List<u8>, Int>()
  while reader.next() {
    design = parse_row(reader)
    first_line = lines_by_name.get_or_insert(designs.name_key(design.name), reader.line)
    if first_line != reader.line {
      fail BadSheet { line: reader.line, reason: "line {first_line} has this name too" }
    }

    all.push(design)
  }

  all
}

fn parse_row(reader: csv.Reader) -> Design {
  typed = Design {
    name: cell(reader, "name"),
    size: amount(reader, "size"),
    style: cell(reader, "style"),
    subject: cell(reader, "subject"),
    minutes: amount(reader, "minutes"),
  }

  typed.normalized() catch problem { fail BadSheet { line: reader.line, reason: problem.message } }
}

fn cell(reader: csv.Reader, column: Str) -> Str {
  reader.get(column) else panic("the header was checked")
}

fn amount(reader: csv.Reader, column: Str) -> Amount {
  if cell(reader, column).trim().parse_digits(10) is some(number) and number >= 1 { return number }
  fail BadSheet { line: reader.line, reason: "{column} must be a whole number, 1 or more" }
}

pub fn write(all: [Design]) -> Text {
  var out = csv.Writer.for_programs(',', line_ending: :lf)
  out.write_row(columns)
  for design in all {
    out.write_row([design.name, "{design.size}", design.style, design.subject, "{design.minutes}"])
  }

  out.take_text()
}
