// What each command does. Each returns the text to print.
import io
import system
import ./categories
import ./designs { Design, Field }
import ./ladders { Draft }
import ./reports
import ./search { Query }
import ./spreadsheets
import ./store

pub type Refusal = name_taken(Text) | no_such_design(Text) | not_utf8

pub fn init(folder: Path) -> Text {
  store.create(folder)
  "The store is ready.\n"
}

pub fn add(folder: Path, typed: Design, replaces: Bool) -> Text {
  save(folder, [typed.normalized()], replaces)
}

pub fn import_sheet(folder: Path, sheet: Path?, replaces: Bool) -> Text {
  text = io.reader_or_stdin(sheet).read_all().into_text() else fail Refusal.not_utf8
  save(folder, spreadsheets.parse(text), replaces)
}

// Saving a design that's already there isn't refused, so that a command can be run again if a
// crash hid whether it had finished.
fn save(folder: Path, all: [Design], replaces: Bool) -> Text {
  store.change(
    folder,
    (edit change) => for design in all {
      if not replaces and change.find(design.name) is some(saved) and saved != design {
        fail Refusal.name_taken(design.name)
      }

      change.put(design)
    },
  )

  "Saved {all.size.with_noun("design", "designs")}.\n"
}

pub fn remove(folder: Path, name: Str) -> Text {
  store.change(folder, (edit change) => {
    if not change.remove(name) { fail Refusal.no_such_design(name) }
  })

  "Removed 1 design.\n"
}

pub fn export(folder: Path) -> Text {
  var snapshot = store.open(folder)
  spreadsheets.write(snapshot.designs())
}

// Also returns what the text had to leave out.
pub fn rescue(folder: Path) -> (Text, List<store.Loss>) {
  rescued = store.rescue(folder)
  (spreadsheets.write(rescued.designs), rescued.losses)
}

pub fn find(folder: Path, drafts: [Draft], wanted: Int, explains: Bool) -> Text {
  // What's searched for is the typed ladders, resolved by what their words were found to mean.
  claim before ladders.resolve(resolved, meanings) {
    resolved == drafts and last categories.look_up returned found and meanings == found
  }

  claim before search.run(_, query) {
    last ladders.resolve returned conditions and query.ladders == conditions
  }

  // A wrong command line is reported ahead of any trouble with the store.
  search.check_penalties(drafts.map(draft => draft.penalties()))

  var snapshot = store.open(folder)
  meanings = categories.look_up(edit snapshot, drafts.flat_map(draft => draft.words()))
  for word, paths in meanings {
    if paths.is_empty() {
      Log.line("flash: no design has the {word.field} \"{system.unquoted_line(word.text)}\"")
    }
  }

  answer = search.run(edit snapshot, Query.new(ladders.resolve(drafts, meanings), wanted))
  if not explains { return reports.results(answer) }
  "{reports.explanation(answer)}\n{reports.results(answer)}"
}

pub fn list_categories(folder: Path, field: Field) -> Text {
  claim never uses files except [files.read, io.Folder.lock]

  var snapshot = store.open(folder)
  reports.tallies(field, categories.tally(edit snapshot, field))
}

pub fn check_store(folder: Path) -> Text {
  var snapshot = store.open(folder)
  "The store is sound, and has {snapshot.verify().with_noun("design", "designs")}.\n"
}
