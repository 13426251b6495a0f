// Runs the real main on a simulated machine. The tests of other subjects use its `pub` helpers.
import server/scenarios { CommandResult, run_command, write_file }

pub fn with_tool(scene: fn()) {
  scenarios.run(main, autostart: false, files: [("course", "1 |\n")], scene)
}

// Returns what `walk` prints for a map. It's quicker than running main, since it needs no machine.
pub fn printed(map: Str, mirror: Bool = false, reverse: Bool = false) -> Text {
  run(:walk(WalkOptions { file: none, mirror, reverse }), map)
}

// Returns what `mirror` prints.
pub fn printed_mirror_map(map: Str) -> Text { run(:mirror(MirrorOptions { file: none }), map) }

// Every command exits with 1 for this map, and prints nothing but the one message.
pub fn expect_refused(input: Str, message: Str) {
  command = each("walk", "walk --mirror", "walk -r", "walk -r -m", "mirror")
  with_tool(() => {
    expect run_command(command, input: input)
      == CommandResult { exit_code: 1, stderr: "agility: {message}\n" }
  })
}

test "walk draws and lists both of two equal ways" with scenarios {
  stdout = """
     :         >...
    1: 1 |..... !|.2
    2:        .>...

    No  Obstacle  From  To next  Turns on the way
     1  jump      W       6.1 m  left 14°, right 194° OR right 14°, left 194°
     2  jump      E      finish

    Length: 6.1 m
    Traps:
      after 1: the wrong side of the next jump at line 1, column 11, 4.0 m ahead

    """
  with_tool(() => {
    expect run_command("walk", input: "1 |       | 2\n") == CommandResult { stdout }
  })
}

test "a map comes from a file or from standard input" with scenarios {
  with_tool(() => {
    expect run_command("mirror course") == CommandResult { stdout: "| 1\n" }
    expect run_command("mirror", input: "1 |") == CommandResult { stdout: "| 1\n" }
  })
}

test "a file may have Windows line ends and dotted ground" with scenarios {
  map = """
    ; Fram och tillbaka
    1.|.3.......2.oooo
    ..................o
    ..................o
    ..............oooo

    """
  stdout = """
    ; Fram och tillbaka
    2: 1 |.3...>...2.oooo
    3:      ...          o
    4:         <...      o
    5:             .!oooo

    No  Obstacle                  From  To next  Turns on the way
     1  jump                      W       5.8 m  straight
     2  tunnel 6.7 m, right 180°  W       6.6 m  right 31°, left 31°
     3  jump                      E      finish

    Length: 19.1 m
    Traps:
      after 1: the wrong end of the next tunnel at line 5, column 15, 6.5 m ahead

    """
  with_tool(() => {
    write_file("bana.txt", map.replace("\n", "\r\n"))
    expect run_command("walk bana.txt") == CommandResult { stdout }
  })
}

test "input that can't be read exits with 2" with scenarios {
  with_tool(() => {
    expect run_command("mirror x")
      == CommandResult { exit_code: 2, stderr: "agility: \"x\": no such file or folder\n" }
    write_file("latin1", concat(["; ", [0xE5]]))
    expect run_command("mirror latin1")
      == CommandResult { exit_code: 2, stderr: "agility: the map isn't UTF-8 text\n" }
  })
}

test "a mistake in the map exits with 1" with scenarios {
  with_tool(() => {
    stderr = "agility: line 1, column 2: a tab has no fixed width, so use spaces\n"
    expect run_command("mirror", input: "1\t|") == CommandResult { exit_code: 1, stderr }
  })
}

test "every mistake of a stage is printed, in reading order" with scenarios {
  stderr = """
    agility: line 1, column 3: 2 could belong to the jump at line 1, column 1 or the jump at line 1, column 5
    agility: line 1, column 12: 3 isn't beside an obstacle
    agility: line 4, column 3: 1 could belong to the ramp at line 4, column 1 or the tunnel at line 4, column 4

    """
  with_tool(() => {
    expect run_command("walk", input: "| 2 |      3\n\n\n##1oo")
      == CommandResult { exit_code: 1, stderr }
  })
}

test "every command gives a mistake the place and the numbers that were typed" with scenarios {
  walled_off = """
    1 |     2 |   ---------
                  |       |
                  |  3 |  |
                  |       |
                  ---------

    """
  (input, message) = each(
    (
      "1 |       #\n",
      "line 1, column 11: a tunnel or a ramp needs two characters, to show which way it runs",
    ),
    (
      "1 |       | 2 ooooo\n",
      "line 1, column 13: 2 could belong to the jump at line 1, column 11 or the tunnel at line 1, column 15",
    ),
    ("1 |       2 |       5 |\n", "line 1, column 21: 3 to 4 are missing before this number"),
    (walled_off, "line 3, column 20: the dog can't get from number 2 to number 3"),
  )
  expect_refused(input, message)
}

test "a wrong command exits with 2" with scenarios {
  with_tool(() => {
    expect run_command("run course")
      == CommandResult { exit_code: 2, stderr: "agility: unknown command run (see --help)\n" }
  })
}

test "mirror doesn't take --reverse" with scenarios {
  with_tool(() => {
    option = each("--reverse", "-r")
    expect run_command("mirror {option}", input: "1 |         2 |\n")
      == CommandResult { exit_code: 2, stderr: "agility: unknown option {option} (see --help)\n" }
  })
}

test "help is printed for the whole tool, or for one command" with scenarios {
  with_tool(() => {
    expect run_command(each("--help", "-h", "help")) == CommandResult {
      stdout: """
        usage: agility COMMAND
        Walks a dog agility course that's drawn as a text map.
          walk [FILE]    print the dog's path, turns and traps
          mirror [FILE]  print the map with left and right swapped
          -h, --help

        """,
    }

    expect run_command(each("walk --help", "help walk")) == CommandResult {
      stdout: """
        usage: agility walk [options] [FILE]
        print the dog's path, turns and traps
          -m, --mirror   walk the course's mirror image
          -r, --reverse  walk the course backwards, from the highest number to 1
          -h, --help

        """,
    }

    expect run_command(each("mirror --help", "help mirror")) == CommandResult {
      stdout: """
        usage: agility mirror [FILE]
        print the map with left and right swapped
          -h, --help

        """,
    }
  })
}
