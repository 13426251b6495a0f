// The command line. Only this module reads and prints.
import cli
import io
import system
import ./backwards
import ./course { Course }
import ./drawing
import ./letters { runs_from_letter }
import ./problems { BadMap }
import ./report
import ./sheet { Sheet }
import ./walk { Walk }

// Walks a dog agility course that's drawn as a text map.
type Command =
  | walk(WalkOptions)      // print the dog's path, turns and traps
  | mirror(MirrorOptions)  // print the map with left and right swapped

data WalkOptions {
  file: cli.File?,
  mirror: Bool,   // walk the course's mirror image
  reverse: Bool,  // walk the course backwards, from the highest number to 1
}

data MirrorOptions { file: cli.File? }

Command is cli.Cli

WalkOptions is cli.Cli {
  file as "FILE"
  mirror as "-m --mirror"
  reverse as "-r --reverse"
}

MirrorOptions is cli.Cli { file as "FILE" }

fn Command.file(self) -> cli.File? {
  match self {
    :walk(options) => options.file
    :mirror(options) => options.file
  }
}

fn walk_report(map: Sheet, is_backwards: Bool) -> Text {
  // No path is drawn unless every number has been given its one obstacle.
  claim before drawing.draw(drawn, _, _) { course.read(drawn) returned _ }

  // Whichever way it's walked, the dog steps onto a seesaw or a long jump only at its letter.
  claim before walk_text(drawn, numbered, walked) {
    every step in walked.steps {
      obstacle = numbered.obstacles[step.visit.obstacle]
      if obstacle.kind is :seesaw | :long_jump {
        runs_from_letter(
          numbered.way_in(step.visit),
          numbered.way_out(step.visit),
          obstacle,
          drawn.symbols,
        )
      }
    }
  }

  // And its whole length is that of the forward walk.
  claim before walk_text(_, _, walked) {
    course.read(map) returns typed
      and walk.of(typed) returns forwards
      and identical(walked.meters, forwards.meters)
  }

  numbered = course.read(map)
  walked = if is_backwards { backwards.walk_of(numbered) } else { walk.of(numbered) }
  walk_text(map, numbered, walked)
}

fn walk_text(map: Sheet, numbered: Course, walked: Walk) -> Text {
  "{drawing.draw(map, numbered, walked.steps)}\n{report.describe(numbered, walked)}"
}

// Returns the map's course, if it can be walked.
fn walkable_course(map: Sheet) -> Course {
  numbered = course.read(map)
  _ = walk.of(numbered)
  numbered
}

fn run(command: Command, text: Str) -> Text {
  // Whatever the command, there's no output unless the map as it was typed can be walked.
  claim if succeeds {
    sheet.read(text) returns map
      and course.read(map) returns numbered
      and walk.of(numbered) returns _
  }

  // And `mirror` refuses no map that can be.
  claim if command is :mirror(_)
      and sheet.read(text) returns map
      and course.read(map) returns numbered
      and walk.of(numbered) returns _ {
    succeeds
  }

  // No option changes the mistakes of a map that can't be.
  claim if sheet.read(text) fails BadMap(bad) { fails BadMap(reported) and reported == bad }
  claim if sheet.read(text) returns map {
    (if course.read(map) fails BadMap(bad) { fails BadMap(reported) and reported == bad })
      and (if course.read(map) returns numbered and walk.of(numbered) fails BadMap(bad) {
        fails BadMap(reported) and reported == bad
      })
  }

  // A map is checked before it's mirrored, so that a message points at the column that was typed.
  typed = sheet.read(text)
  match command {
    :walk(options) if options.mirror => {
      numbered = walkable_course(typed)
      if options.reverse { backwards.refuse_one_way(numbered) }
      walk_report(typed.mirrored(), options.reverse)
    }
    :walk(options) => walk_report(typed, options.reverse)
    :mirror(_) => {
      _ = walkable_course(typed)
      typed.mirrored().text()
    }
  }
}

// Reads standard input if there's no file.
fn read_input(file: cli.File?) -> List<u8> { io.reader_or_stdin(file?.path()).read_all() }

// Prints the message on standard error, with any control characters escaped, and returns the code.
fn report_error(exit_code: u8, message: Str) -> u8 {
  io.report(exit_code, "agility: {system.unquoted_line(message)}")
}

// Prints on standard output, and returns the exit code.
fn print_output(output: Str) -> u8 {
  io.with_stdout(print => print(output)) catch e {
    return report_error(3, "the output is incomplete: {e.text()}")
  }

  0
}

fn main() -> u8 {
  // A map that's refused prints no path, nor anything else but its mistakes.
  claim if run failed _ { result == 1 and io.printed() == "" }
  claim every run(_, _) returned answer {
    if result == 0 { io.printed() == answer }
  }

  // Whatever was asked for, success means that it was all written, and lost output exits with 3.
  // Nothing ends the program before it has checked.
  claim if result == 0 { io.with_stdout returned _ }
  claim if io.with_stdout failed _ { result == 3 }
  claim Exit.quit never called

  command = cli.read<Command>("agility", prints_help: false) catch e {
    if e.reason is not :help { return cli.report(e) }
    return print_output(e.help.map(line => "{line.unquoted()}\n").join(""))
  }

  input = read_input(command.file()) catch e { return report_error(2, "{e}") }
  text = input.utf8() else return report_error(2, "the map isn't UTF-8 text")
  output = run(command, text) catch BadMap(bad) {
    for problem in bad.problems { _ = report_error(1, problem.message()) }
    return 1
  }

  print_output(output)
}
