// The command line, and all reading and writing of files.
import cli
import io
import system
import ./case { Sort }
import ./inventory

// Composes symmetrical panels from a case of printer's flowers. All lengths are in points.
data Arguments { command: Command }

type Command =
  | inspect(case: cli.File)  // list where each ornament's strokes reach its edges, and its pair

Arguments is cli.Cli { command as "COMMAND" }

table Trouble | exit_code: u8 {
  bad_input   | 2
  lost_output | 3
}

data Failure { trouble: Trouble, message: Text }

fn read_case(file: cli.File) -> List<Sort> {
  text = io.read_text(file.path()) catch e { fail Failure { trouble: :bad_input, message: "{e}" } }
  case.parse(text) catch e {
    fail Failure { trouble: :bad_input, message: "line {e.line}: {e.message}" }
  }
}

fn print(text: Str) {
  io.with_stdout(add => add(text)) catch e {
    fail Failure { trouble: :lost_output, message: "{e}" }
  }
}

fn run(command: Command) {
  match command {
    :inspect(file) => print(inventory.report(read_case(file)))
  }
}

fn main() -> u8 {
  arguments = cli.read<Arguments>("fleurons") catch e { return cli.report(e) }
  run(arguments.command) catch e {
    return io.report(e.trouble.exit_code, "fleurons: {system.unquoted_line(e.message)}")
  }

  0
}
