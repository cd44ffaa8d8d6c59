// Designs as CSV, with the columns name, size, style, subject and minutes.
import csv
import ./designs { Design }

pub fn write(all: [Design]) -> Text {
  var out = csv.Writer.for_programs(',', line_ending: :lf)
  out.write_row(["name", "size", "style", "subject", "minutes"])
  for design in all {
    out.write_row([design.name, "{design.size}", design.style, design.subject, "{design.minutes}"])
  }

  out.take_text()
}
