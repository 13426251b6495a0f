// The command line. Only this module reads and prints.
import cli
import io
import system
import ./course { Course }
import ./drawing
import ./obstacles { runs_from_letter }
import ./problems { BadMap }
import ./report
import ./sheet { Sheet }
import ./walk { Step }

// Walks a dog agility course that's drawn as a text map.
type Command =
  | walk(Walk)      // print the dog's path, turns and traps
  | mirror(Mirror)  // print the map with left and right swapped

data Walk {
  file: cli.File?,
  mirror: Bool,   // walk the course's mirror image
  reverse: Bool,  // walk the course backwards, from the highest number to 1
}

data Mirror { file: cli.File? }

Command is cli.Cli

Walk is cli.Cli {
  file as "FILE"
  mirror as "-m --mirror"
  reverse as "-r --reverse"
}

Mirror is cli.Cli { file as "FILE" }

fn Command.file(self) -> cli.File? {
  match self {
    :walk(options) => options.file
    :mirror(options) => options.file
  }
}

fn walk_report(map: Sheet, backwards: Bool) -> Text {
  // No path is drawn unless every number has been given its one obstacle.
  claim before drawing.draw(drawn, _, _) { course.read(drawn) returned _ }

  // Whichever way it's walked, the dog steps onto a seesaw or a long jump only at its letter.
  claim before walk_text(drawn, walked, steps, _) {
    every step in steps {
      obstacle = walked.obstacles[step.visit.obstacle]
      if obstacle.kind is :seesaw | :long_jump {
        runs_from_letter(
          walked.way_in(step.visit),
          walked.way_out(step.visit),
          obstacle,
          drawn.symbols,
        )
      }
    }
  }

  // And its whole length is that of the forward walk.
  claim before walk_text(_, _, _, length) {
    course.read(map) returns typed
      and walk.steps(typed) returns steps
      and identical(length, walk.total_meters(steps))
  }

  numbered = course.read(map)
  forwards = walk.steps(numbered)
  meters = walk.total_meters(forwards)
  if not backwards { return walk_text(map, numbered, forwards, meters) }
  reversed = numbered.reversed()
  walk_text(map, reversed, walk.steps_back(reversed, forwards), meters)
}

fn walk_text(map: Sheet, numbered: Course, steps: [Step], meters: F64) -> Text {
  "{drawing.draw(map, numbered, steps)}\n{report.describe(numbered, steps, meters)}"
}

// Walks the map as it was typed first, so that a message points at the right column.
fn checked_mirror(typed: Sheet, backwards: Bool) -> Sheet {
  numbered = course.read(typed)
  _ = walk.steps(numbered)
  if backwards { _ = numbered.reversed() }
  typed.mirrored()
}

fn run(command: Command, text: Str) -> Text {
  // Whatever the command, there's no output unless the map as it was typed can be walked.
  claim if succeeds {
    sheet.read(text) returns map
      and course.read(map) returns numbered
      and walk.steps(numbered) returns _
  }

  // And `mirror` refuses no map that can be.
  claim if command is :mirror(_)
      and sheet.read(text) returns map
      and course.read(map) returns numbered
      and walk.steps(numbered) returns _ {
    succeeds
  }

  // No option changes the mistakes of a map that can't be.
  claim if sheet.read(text) fails BadMap(bad) { fails BadMap(reported) and reported == bad }
  claim if sheet.read(text) returns map {
    (if course.read(map) fails BadMap(bad) { fails BadMap(reported) and reported == bad })
      and (if course.read(map) returns numbered and walk.steps(numbered) fails BadMap(bad) {
        fails BadMap(reported) and reported == bad
      })
  }

  typed = sheet.read(text)
  match command {
    :walk(options) => {
      map = if options.mirror { checked_mirror(typed, options.reverse) } else { typed }
      walk_report(map, options.reverse)
    }
    :mirror(_) => checked_mirror(typed, backwards: false).text()
  }
}

// Reads standard input if there's no file.
fn read_input(file: cli.File?) -> List<u8> { io.reader_or_stdin(file?.path()).read_all() }

// Prints the message on standard error, with any control characters escaped, and returns the code.
fn report_error(exit_code: u8, message: Str) -> u8 {
  io.report(exit_code, "agility: {system.unquoted_line(message)}")
}

// Prints on standard output, and returns the exit code.
fn print_output(output: Str) -> u8 {
  io.with_stdout(print => print(output)) catch e {
    return report_error(3, "the output is incomplete: {e.text()}")
  }

  0
}

fn main() -> u8 {
  // A map that's refused prints no path, nor anything else but its mistakes.
  claim if run failed _ { result == 1 and io.printed() == "" }
  claim every run(_, _) returned answer {
    if result == 0 { io.printed() == answer }
  }

  // Whatever was asked for, success means that it was all written, and lost output exits with 3.
  // Nothing ends the program before it has checked.
  claim if result == 0 { io.with_stdout returned _ }
  claim if io.with_stdout failed _ { result == 3 }
  claim Exit.quit never called

  command = cli.read<Command>("agility", prints_help: false) catch e {
    if e.reason is not :help { return cli.report(e) }
    return print_output(e.help.map(line => "{line.unquoted()}\n").join(""))
  }

  input = read_input(command.file()) catch e { return report_error(2, "{e}") }
  text = input.utf8() else return report_error(2, "the map isn't UTF-8 text")
  output = run(command, text) catch BadMap(bad) {
    for problem in bad.problems { _ = report_error(1, problem.message()) }
    return 1
  }

  print_output(output)
}
