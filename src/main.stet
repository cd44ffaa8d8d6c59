// Reads the command line, and turns each failure into a message and an exit code.
import cli
import io
import system
import ./commands
import ./designs { Amount, Design }
import ./ladders
import ./search
import ./spreadsheets
import ./store
import ./trees

// Keeps tattoo designs in the folder STORE, and loosens a search until it finds enough of them.
data Options { store: cli.File, command: Command }

type Command =
  | init                                        // make an empty store
  | add(name: Utf8, Add)                        // save a design
  | remove(name: Text)                          // remove a design
  | search(Search)                              // find the designs that concede the least
  | styles                                      // list the styles in use, and count their designs
  | subjects                                    // list the subjects in use, and count their designs
  | import_sheet(file: cli.FileOrDash, Import)  // save every design in a CSV file, or none of them
  | export(Export)                              // print every design as CSV
  | check                                       // read the whole store, and report any damage

data Add {
  size: Amount,     // its longest side, in centimeters
  style: Utf8,      // from general to particular, as in japanese/irezumi, or a list with commas
  subject: Utf8,    // from general to particular, as in animal/fish/koi, or a list with commas
  minutes: Amount,  // the sitting time
  replace: Bool,    // replace a different design that has this name
}

data Import {
  replace: Bool,  // replace different designs that have these names
}

data Export {
  rescue: Bool,  // print the designs that can still be read, and report how many are lost
}

data Search {
  size: Utf8?,          // centimeters, as in 8..10,6..12@1,any@5
  style: List<Utf8>,    // as in japanese/irezumi,parent@2
  subject: List<Utf8>,  // as in koi,parent@1,myth/dragon@3
  minutes: Utf8?,       // as in ..120, which is fixed, since it has one rung
  count: Count = 5,     // how many designs to show
  explain: Bool,        // list the index reads too
}

type Count = Int where it >= 1, "must be 1 or more"

// An argument's other bytes arrive as private-use characters. `remove` takes any name, since a
// store may have one like that.
type Utf8 = Text where system.raw_name_bytes(it).utf8() is not none, "isn't UTF-8"

Options is cli.Cli { store as "STORE", command as "COMMAND" }

Command is cli.Cli { import_sheet as "import" }
Import is cli.Cli
Export is cli.Cli

Add is cli.Cli {
  size as "--size CM", style as "--style STYLE", subject as "--subject SUBJECT"
}

Search is cli.Cli {
  size as "--size LADDER"
  style as "--style LADDER"
  subject as "--subject LADDER"
  minutes as "--minutes LADDER"
  count as "-n --count"
}

const exit_refused: u8 = 1
const exit_bad_usage: u8 = 2
const exit_file_trouble: u8 = 3

// Concessions are shown in this order.
fn Search.drafts(self) -> List<ladders.Draft> {
  var conditions = List<ladders.Draft>()
  if @size is some(text) { conditions.push(ladders.parse(:size, text)) }
  for text in @style { conditions.push(ladders.parse(:style, text)) }
  for text in @subject { conditions.push(ladders.parse(:subject, text)) }
  if @minutes is some(text) { conditions.push(ladders.parse(:minutes, text)) }
  conditions
}

// Returns the text to print, and any designs that a rescue had to leave out of it.
fn run(folder: Path, command: Command) -> (Text, List<store.Loss>) {
  output = match command {
    :init => commands.init(folder)
    :add(name, add) => {
      Add { size, style, subject, minutes, .. } = add
      commands.add(folder, Design { name, size, style, subject, minutes }, add.replace)
    }
    :remove(name) => commands.remove(folder, name)
    :search(options) => commands.find(folder, options.drafts(), options.count, options.explain)
    :styles => commands.list_categories(folder, :style)
    :subjects => commands.list_categories(folder, :subject)
    :import_sheet(file, options) => commands.import_sheet(folder, file.path(), options.replace)
    :export(options) if options.rescue => return commands.rescue(folder)
    :export(_) => commands.export(folder)
    :check => commands.check_store(folder)
  }

  (output, [])
}

fn report(exit_code: u8, message: Str) -> u8 {
  io.report(exit_code, "flash: {system.unquoted_line(message)}")
}

fn refusal_message(refusal: commands.Refusal) -> Text {
  match refusal {
    :name_taken(name) => "a different design is named \"{name}\" (--replace overwrites it)"
    :not_utf8 => "the CSV isn't UTF-8"
    :no_such_design(name) => "no design is named \"{name}\""
  }
}

fn old_manifest_message(refusal: store.OldManifest) -> Text {
  advice = "Moving them out of the folder takes the store back to the manifest's time."
  "the manifest looks older than these files: {refusal.newer_files.join(", ")}. {advice}"
}

// Without its leading slash, a top category would be read as the word again.
fn report_ambiguity(refusal: ladders.Ambiguous) -> u8 {
  for word, paths in refusal.meanings {
    lines = paths.map(path => if path.has('/') { "  {path}" } else { "  /{path}" }).join("\n")
    io.print_error("flash: the {word.field} \"{word.text}\" could be any of these:\n{lines}")
  }

  exit_refused
}

fn report_losses(losses: [store.Loss]) -> u8 {
  for loss in losses {
    count = loss.count.with_noun("design", "designs")
    Log.line("flash: {system.unquoted_line("{loss.file} lost {count}: {loss.reason}")}")
  }

  if losses.size == 1 { return exit_file_trouble }
  total = losses.sum(loss => loss.count)
  report(exit_file_trouble, "{total.with_commas()} designs were lost in all")
}

// No option of `add` can be repeated, but `reject_repeats` lets a flag through.
fn read_options() -> Options {
  options = cli.read<Options>("flash", reject_repeats: true)
  args = Env.args()
  operands_only = args.find_where(arg => arg == "--") else args.size
  if options.command is :add(_, _) and args[..operands_only].count(arg => arg == "--replace") > 1 {
    fail cli.invalid("flash", "--replace was given twice")
  }

  options
}

fn main() -> u8 {
  options = read_options() catch e { return cli.report(e) }
  (output, losses) = run(options.store.path(), options.command) catch e {
    return match e {
      commands.Refusal(refusal) => report(exit_refused, refusal_message(refusal))
      spreadsheets.BadSheet(it) => report(exit_refused, "line {it.line}: {it.reason}")
      designs.Problem(problem) => report(exit_bad_usage, problem.message)
      ladders.BadLadder(it) => report(exit_bad_usage, "--{it.field} \"{it.rung}\": {it.reason}")
      ladders.Ambiguous(it) => report_ambiguity(it)
      search.BadQuery(it) => report(exit_bad_usage, it.message)
      store.NoStore(it) => report(exit_file_trouble, "{it.folder} isn't a store (init makes one)")
      store.OldManifest(it) => report(exit_file_trouble, old_manifest_message(it))
      trees.Damaged(it) => report(exit_file_trouble, "{it.file} is damaged: {it.reason}")
      io.Error(error) => report(exit_file_trouble, error.unquoted())
    }
  }

  io.with_stdout(print => print(output)) catch e {
    return report(exit_file_trouble, "the output is incomplete: {e.unquoted()}")
  }

  if losses.is_empty() { 0 } else { report_losses(losses) }
}
