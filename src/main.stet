// Reads the command line, and turns each failure into a message and an exit code.
import cli
import io
import system
import ./commands
import ./designs { Amount, Design }
import ./store
import ./trees

// Keeps tattoo designs in the folder STORE, and loosens a search until it finds enough of them.
data Options { store: cli.File, command: Command }

type Command =
  | init                  // make an empty store
  | add(name: Text, Add)  // save a design
  | remove(name: Text)    // remove a design
  | export                // print every design as CSV

data Add {
  size: Amount,     // its longest side, in centimeters
  style: Text,      // from general to particular, as in japanese/irezumi
  subject: Text,    // from general to particular, as in animal/fish/koi
  minutes: Amount,  // the sitting time
  replace: Bool,    // replace a different design that has this name
}

Options is cli.Cli { store as "STORE", command as "COMMAND" }

Add is cli.Cli {
  size as "--size CM", style as "--style STYLE", subject as "--subject SUBJECT"
}

const exit_refused: u8 = 1
const exit_bad_usage: u8 = 2
const exit_file_trouble: u8 = 3

fn run(folder: Path, command: Command) -> Text {
  match command {
    :init => commands.init(folder)
    :add(name, add) => {
      Add { size, style, subject, minutes, .. } = add
      commands.add(folder, Design { name, size, style, subject, minutes }, add.replace)
    }
    :remove(name) => commands.remove(folder, name)
    :export => commands.export(folder)
  }
}

fn report(exit_code: u8, message: Str) -> u8 {
  io.report(exit_code, "flash: {system.unquoted_line(message)}")
}

fn refusal_message(refusal: commands.Refusal) -> Text {
  match refusal {
    :name_taken(name) => "a different design is named \"{name}\" (--replace overwrites it)"
    :no_such_design(name) => "no design is named \"{name}\""
  }
}

fn main() -> u8 {
  options = cli.read<Options>("flash", reject_repeats: true) catch e { return cli.report(e) }
  output = run(options.store.path(), options.command) catch e {
    return match e {
      commands.Refusal(refusal) => report(exit_refused, refusal_message(refusal))
      designs.Problem(problem) => report(exit_bad_usage, problem.message)
      store.NoStore(it) => report(exit_file_trouble, "{it.folder} isn't a store (init makes one)")
      trees.Damaged(it) => report(exit_file_trouble, "{it.file} is damaged: {it.reason}")
      io.Error(error) => report(exit_file_trouble, error.unquoted())
    }
  }

  io.with_stdout(print => print(output)) catch e {
    return report(exit_file_trouble, "the output is incomplete: {e.unquoted()}")
  }

  0
}
