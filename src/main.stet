// The command line. Only this module reads and prints.
import cli
import io
import system
import ./problems { BadMap }
import ./sheet

// Reads a dog agility course from a text map.
type Command =
  | mirror(Mirror)  // print the map with left and right swapped

data Mirror { file: cli.File? }

Command is cli.Cli
Mirror is cli.Cli { file as "FILE" }

fn Command.file(self) -> cli.File? {
  match self {
    :mirror(options) => options.file
  }
}

fn run(command: Command, text: Str) -> Text {
  typed = sheet.read(text)
  match command {
    :mirror(_) => typed.mirrored().text()
  }
}

// Reads standard input if there's no file.
fn read_input(file: cli.File?) -> List<u8> { io.reader_or_stdin(file?.path()).read_all() }

// Prints the message on standard error, with any control characters escaped, and returns the code.
fn report_error(exit_code: u8, message: Str) -> u8 {
  io.report(exit_code, "agility: {system.unquoted_line(message)}")
}

fn main() -> u8 {
  command = cli.read<Command>("agility") catch e { return cli.report(e) }
  input = read_input(command.file()) catch e { return report_error(2, "{e}") }
  text = input.utf8() else return report_error(2, "the map isn't UTF-8 text")
  output = run(command, text) catch BadMap(bad) {
    for problem in bad.problems { _ = report_error(1, problem.message()) }
    return 1
  }

  io.with_stdout(print => print(output)) catch e {
    return report_error(3, "the output is incomplete: {e.text()}")
  }

  0
}
