// Runs the real main on a simulated machine. The tests of other subjects use its `pub` helpers.
import server/scenarios { CommandResult, run_command, write_file }
import ./helpers { listing }

pub fn with_tool(scene: fn()) {
  scenarios.run(main, autostart: false, files: [("course", "1 |\n")], scene)
}

// Returns what `walk` prints for a map. It's quicker than running main, since it needs no machine.
pub fn printed(map: Str, mirror: Bool = false, reverse: Bool = false) -> Text {
  run(:walk(Walk { file: none, mirror, reverse }), map)
}

// Returns what `mirror` prints.
pub fn printed_mirror_map(map: Str) -> Text { run(:mirror(Mirror { file: none }), map) }

const every_command: List<Text> = ["walk", "walk --mirror", "walk -r", "walk -r -m", "mirror"]

test "a map comes from a file or from standard input" with scenarios {
  with_tool(() => {
    expect run_command("mirror course") == CommandResult { stdout: "| 1\n" }
    expect run_command("mirror", input: "1 |") == CommandResult { stdout: "| 1\n" }
  })
}

test "a file may have Windows line ends and dotted ground" with scenarios {
  map = """
    ; Fram och tillbaka
    1.|.3.......2.oooo
    ..................o
    ..................o
    ..............oooo

    """
  stdout = """
    ; Fram och tillbaka
    2: 1 |.3...>...2.oooo
    3:      ...          o
    4:         <...      o
    5:             .!oooo

    No  Obstacle                  From  To next  Turns on the way
     1  jump                      W       5.8 m  straight
     2  tunnel 6.7 m, right 180°  W       6.6 m  right 31°, left 31°
     3  jump                      E      finish

    Length: 19.1 m
    Traps:
      after 1: the wrong end of the next tunnel at line 5, column 15, 6.5 m ahead

    """
  with_tool(() => {
    write_file("bana.txt", map.replace("\n", "\r\n"))
    expect run_command("walk bana.txt") == CommandResult { stdout }
  })
}

test "a mistake in the map exits with 1" with scenarios {
  with_tool(() => {
    stderr = "agility: line 1, column 2: a tab has no fixed width, so use spaces\n"
    expect run_command("mirror", input: "1\t|") == CommandResult { exit_code: 1, stderr }
  })
}

test "input that can't be read exits with 2" with scenarios {
  with_tool(() => {
    expect run_command("mirror x")
      == CommandResult { exit_code: 2, stderr: "agility: \"x\": no such file or folder\n" }
    write_file("latin1", concat(["; ", [0xE5]]))
    expect run_command("mirror latin1")
      == CommandResult { exit_code: 2, stderr: "agility: the map isn't UTF-8 text\n" }
  })
}

test "walk draws and lists both of two equal ways" with scenarios {
  stdout = """
     :         >...
    1: 1 |..... !|.2
    2:        .>...

    No  Obstacle  From  To next  Turns on the way
     1  jump      W       6.1 m  left 14°, right 194° OR right 14°, left 194°
     2  jump      E      finish

    Length: 6.1 m
    Traps:
      after 1: the wrong side of the next jump at line 1, column 11, 4.0 m ahead

    """
  with_tool(() => {
    expect run_command("walk", input: "1 |       | 2\n") == CommandResult { stdout }
  })
}

test "every command gives a mistake the place and the numbers that were typed" with scenarios {
  walled_off = """
    1 |     2 |   ---------
                  |       |
                  |  3 |  |
                  |       |
                  ---------

    """
  (input, message) = each(
    (
      "1 |       #\n",
      "line 1, column 11: a tunnel or a ramp needs two characters, to show which way it runs",
    ),
    (
      "1 |       | 2 ooooo\n",
      "line 1, column 13: 2 could belong to the jump at line 1, column 11 or the tunnel at line 1, column 15",
    ),
    ("1 |       2 |       5 |\n", "line 1, column 21: 3 to 4 are missing before this number"),
    (walled_off, "line 3, column 20: the dog can't get from number 2 to number 3"),
  )
  with_tool(() => {
    expect run_command(each(every_command), input: input)
      == CommandResult { exit_code: 1, stderr: "agility: {message}\n" }
  })
}

test "an ambiguous number is all that's printed, at the place where it was typed" with scenarios {
  with_tool(() => {
    stderr = "agility: line 1, column 3: 1 could belong to the jump at line 1, column 1 or the ramp at line 1, column 5\n"
    expect run_command(each(every_command), input: "| 1 #####")
      == CommandResult { exit_code: 1, stderr }
  })
}

test "two turns to one side are one, if the bend between them is too slight to show" {
  map = """
                                           |
                                           |
                                         2 |
                                           |
                         ##





    \\
     \\ 1
      \\
    """
  expect printed(map) == """
     1:                                         |
     2:                                         |
     3:                                   ....2.|
     4:                              .....      |
     5:                       ##.....
     6:                    .....
     7:               ....>
     8:         ......
     9:    .....
    10: ...
    11: .\\
    12: ..\\ 1
    13:    \\

    No  Obstacle  From  To next  Turns on the way
     1  jump      NE     24.5 m  right 207°
     2  jump      W      finish

    Length: 24.5 m
    Traps: none

    """
  expect listing(printed(map, mirror: true))[0][4] == "left 207°"
  expect listing(printed(map, reverse: true))[0][4] == "left 207°"
}

test "every command refuses a number at the wrong end of a seesaw" with scenarios {
  stderr = "agility: line 1, column 22: 2 is at the wrong end of the seesaw at line 1, column 13\n"
  with_tool(() => {
    expect run_command(each(every_command), input: "1 |         S======= 2\n")
      == CommandResult { exit_code: 1, stderr }
  })
}

test "a tyre that's off the middle of its bar isn't mirrored" with scenarios {
  stderr = "agility: line 2, column 2: a tyre's @ has to be the very middle of exactly one bar, as in -@-\n"
  with_tool(() => {
    expect run_command("mirror", input: " 1\n-@--\n") == CommandResult { exit_code: 1, stderr }
  })
}

test "a tunnel and the ramp over it are each run to their own other end" {
  map = """
              1
              o
              o
      ################ 3
              o
               ooo           2 |
    """
  expect printed(map) == """
    1:           1
    2:           o
    3:           o
    4:   ################.3...
    5:           o            .<....
    6:            ooo......>....2.|.

    No  Obstacle                From  To next  Turns on the way
     1  tunnel 5.9 m, left 90°  N       6.8 m  straight
     2  jump                    W       6.8 m  left 180°
     3  ramp 8.0 m              E      finish

    Length: 27.5 m
    Traps: none

    """
}

test "a tunnel can be one character on each side of a ramp" {
  map = """
       1
       o
    ######
       o
    """
  expect printed(map) == """
    1:    1
    2:    o
    3: ######
    4:    o

    No  Obstacle      From  To next  Turns on the way
     1  tunnel 3.0 m  N      finish

    Length: 3.0 m
    Traps: none

    """
}

test "a course can have every kind of obstacle" {
  map = """
    ; Klass 3, alla hinder

        |             |              |
      1 |           2 @            3 W             4 S=======
        |             |              |


                                                              5
            7 ooo                                            ---
                 o
                  o
          #################### 9          xxxxxxxxxxxx 6
                  o
                  o


                                    8
                                   ---
         10
         L
         =                 |
                        11 |
                           |
    """
  expect printed(map) == """
    ; Klass 3, alla hinder
     3:     |             |              |
     4:   1 |......>....2.@......>.....3.W.......>.....4.S=======.
     5:     |             |              |                       .
     6:                                                           v
     7:                                                           .
     8:          .......                                          5
     9:         7.ooo   ......                                   ---
    10:              o        <.....                             ..
    11:               o             ......                   .<..
    12:      .####################!9      ....xxxxxxxxxxxx.6.
    13:      .        o            .
    14:      .        o            .
    15:      v        .....         .
    16:      .             ....>....^
    17:      .                      ....8
    18:      .                       . ---
    19:      10                       ...
    20:      L
    21:      =                 |
    22:      ........>......11.|
    23:                        |

    No  Obstacle                 From  To next  Turns on the way
     1  jump                     W       7.0 m  straight
     2  tyre                     W       7.5 m  straight
     3  wall                     W       7.8 m  straight
     4  seesaw 4.0 m             W       5.3 m  right 90°
     5  jump                     N       5.7 m  right 90°
     6  weave 6.0 m              E      16.1 m  right 18°, left 198°
     7  tunnel 7.0 m, right 90°  W      10.7 m  left 77°, right 77°
     8  jump                     N       9.5 m  right 164°, left 74°
     9  ramp 10.0 m              E       7.8 m  left 90°
    10  long jump 2.0 m          N       9.5 m  left 90°
    11  jump                     W      finish

    Length: 115.9 m
    Traps:
      after 6: the ramp at line 12, column 26, 6.0 m ahead

    """
}

test "every command refuses a course that can't be run, in the same words" with scenarios {
  walled_off = """
    1 |   ---------
          |       |
          |  2 |  |
          |       |
          ---------
    """
  (input, message) = each(
    ("1 ooooo|", "line 1, column 3: another obstacle blocks the way out of number 1"),
    ("1 |##\n\n\n2 |\n", "line 1, column 3: another obstacle blocks the way out of number 1"),
    ("1 S==|", "line 1, column 3: another obstacle blocks the way out of number 1"),
    ("   1\n|ooooooo", "line 2, column 2: another obstacle blocks the way into number 1"),
    (walled_off, "line 3, column 12: the dog can't get from number 1 to number 2"),
  )
  with_tool(() => {
    expect run_command(each(every_command), input: input)
      == CommandResult { exit_code: 1, stderr: "agility: {message}\n" }
  })
}

test "mirror doesn't take --reverse" with scenarios {
  with_tool(() => {
    option = each("--reverse", "-r")
    expect run_command("mirror {option}", input: "1 |         2 |\n")
      == CommandResult { exit_code: 2, stderr: "agility: unknown option {option} (see --help)\n" }
  })
}

test "every command refuses a number that would send the dog in at the farther mouth"
    with scenarios {
  (input, place, tunnel) = each(
    ("  1o      2 |\no  o\no  o\n oo\n", "line 1, column 3", "line 1, column 4"),
    (" ooo\no   o\no oo\no1\n", "line 4, column 2", "line 1, column 2"),
  )
  stderr = "agility: {place}: 1 doesn't show which side of the tunnel at {tunnel} to enter from\n"
  with_tool(() => {
    expect run_command(each(every_command), input: input) == CommandResult { exit_code: 1, stderr }
  })
}

test "a number that's equally near both mouths goes by where the dog lines up" {
  map = """
    1 o       2 |
    o o
    o o
     o
    """
  expect printed(map) == """
     :   ....>
    1: 1 o    ...2.|
    2: o o
    3: o o
    4:  o

    No  Obstacle                 From  To next  Turns on the way
     1  tunnel 6.2 m, left 180°  N       5.6 m  right 103°, left 13°
     2  jump                     W      finish

    Length: 11.8 m
    Traps: none

    """
}

test "every command refuses a tunnel that bends just after a ramp" with scenarios {
  stderr = "agility: line 2, column 4: a tunnel has to run straight under the ramp and out on the other side\n"
  with_tool(() => {
    expect run_command(each(every_command), input: "   o\n   o\n######\n   oooooo 1\n")
      == CommandResult { exit_code: 1, stderr }
  })
}

test "two tunnels can lie along a ramp, and one can slant under it between its characters" {
  map = """
    1 ooooo
        #########         2
          ooooo            o    #
                            o  #
                             o#
                             #o
                            #  o
                           #    o
    """
  expect printed(map) == """
    1: 1 ooooo.......>
    2:     #########  .......2
    3:       ooooo            o    #
    4:                         o  #
    5:                          o#
    6:                          #o
    7:                         #  o
    8:                        #    o

    No  Obstacle      From  To next  Turns on the way
     1  tunnel 2.5 m  W       8.4 m  right 63°
     2  tunnel 6.7 m  NW     finish

    Length: 17.6 m
    Traps: none

    """
}

test "every command refuses a seesaw that runs through a ramp" with scenarios {
  input = """
    1
     S    #
      =  #
       =#
       #=
      #  =
     #    =
    """
  stderr = "agility: line 4, column 4: a seesaw and a ramp cross here, so move them apart\n"
  with_tool(() => {
    expect run_command(each(every_command), input: input) == CommandResult { exit_code: 1, stderr }
  })
}

test "every mistake of a stage is printed, in reading order" with scenarios {
  stderr = """
    agility: line 1, column 3: 2 could belong to the jump at line 1, column 1 or the jump at line 1, column 5
    agility: line 1, column 12: 3 isn't beside an obstacle
    agility: line 4, column 3: 1 could belong to the ramp at line 4, column 1 or the tunnel at line 4, column 4

    """
  with_tool(() => {
    expect run_command("walk", input: "| 2 |      3\n\n\n##1oo")
      == CommandResult { exit_code: 1, stderr }
  })
}

test "a wrong command exits with 2" with scenarios {
  with_tool(() => {
    expect run_command("run course")
      == CommandResult { exit_code: 2, stderr: "agility: unknown command run (see --help)\n" }
  })
}

test "help is printed for the whole tool, or for one command" with scenarios {
  with_tool(() => {
    expect run_command(each("--help", "-h", "help")) == CommandResult {
      stdout: """
        usage: agility COMMAND
        Walks a dog agility course that's drawn as a text map.
          walk [FILE]    print the dog's path, turns and traps
          mirror [FILE]  print the map with left and right swapped
          -h, --help

        """,
    }

    expect run_command(each("walk --help", "help walk")) == CommandResult {
      stdout: """
        usage: agility walk [options] [FILE]
        print the dog's path, turns and traps
          -m, --mirror   walk the course's mirror image
          -r, --reverse  walk the course backwards, from the highest number to 1
          -h, --help

        """,
    }

    expect run_command(each("mirror --help", "help mirror")) == CommandResult {
      stdout: """
        usage: agility mirror [FILE]
        print the map with left and right swapped
          -h, --help

        """,
    }
  })
}

const sample: [u8] = embed "../examples/tisdag.txt"
const every_kind: [u8] = embed "../examples/klass3.txt"
const readme: [u8] = embed "../README.md"

fn indented(text: Str) -> Text {
  text.lines().map(line => if line.is_empty() { "" } else { "    {line}" }).join("\n")
}

test "README.md shows each sample, and its walk as it's printed" {
  for map in [sample.utf8_lossy(), every_kind.utf8_lossy()] {
    expect readme.contains(indented(map))
    expect readme.contains(indented(printed(map)))
  }
}
