// Shows the artist a search's answer, or the categories in the book.
import unicode
import ./categories { Tally }
import ./designs { Field }
import ./search { Answer, Concession, Found }

pub fn results(answer: Answer) -> Text {
  if answer.found.is_empty() { return "No design fits, even with every concession.\n" }

  var rows: List<List<Text>> = [
    ["penalty", "name", "size", "style", "subject", "minutes", "conceded"],
  ]

  for found in answer.found {
    design = found.design
    rows.push([
      "{found.penalty}",
      design.name,
      "{design.size}",
      design.style,
      design.subject,
      "{design.minutes}",
      conceded(found),
    ])
  }

  var text = unicode.format_table(rows, [:right, :left, :right, :left, :left, :right])
  if answer.found.size < answer.wanted {
    text.add(
      "Found {answer.found.size} of {answer.wanted}. No more fit, even with every concession.\n"
    )
  }

  text
}

fn conceded(found: Found) -> Text {
  if found.concessions.is_empty() { return "nothing" }
  found.concessions.map(it => concession_text(it)).join(", ")
}

fn concession_text(concession: Concession) -> Text {
  Concession { field, from, rung } = concession
  first = from else return "{field} to {rung.label} (+{rung.penalty})"
  "{field} {first} to {rung.label} (+{rung.penalty})"
}

// Lists the rungs that were read, in order, and what each read cost.
pub fn explanation(answer: Answer) -> Text {
  var rows: List<List<Text>> = [["penalty", "read", "already settled", "new entries", "new pages"]]
  for it in answer.reads {
    rows.push([
      "{it.rung.penalty}",
      "{it.field} {it.rung.label}",
      "{it.settled_before}",
      "{it.entries}",
      "{it.pages}",
    ])
  }

  unicode.format_table(rows, [:right, :left, :right, :right, :right])
}

pub fn tallies(field: Field, all: [Tally]) -> Text {
  var rows: List<List<Text>> = [["designs", field.name]]
  for it in all { rows.push(["{it.designs}", it.path]) }
  unicode.format_table(rows, [:right, :left])
}
