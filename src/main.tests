// Runs the real main on a simulated machine. The tests of other subjects use its `pub` helpers.
import server/scenarios { CommandResult, run_command, write_file }
import ./maps

pub fn with_tool(scene: fn()) {
  scenarios.run(main, autostart: false, files: [("course", "1 |\n")], scene)
}

// Returns what `walk` prints for a map. It's quicker than running main, since it needs no machine.
pub fn printed(map: Str, mirror: Bool = false, reverse: Bool = false) -> Text {
  run(:walk(Walk { file: none, mirror, reverse }), map)
}

const every_command: List<Text> = ["walk", "walk --mirror", "walk -r", "walk -r -m", "mirror"]

test "a map comes from a file or from standard input" with scenarios {
  with_tool(() => {
    expect run_command("mirror course") == CommandResult { stdout: "| 1\n" }
    expect run_command("mirror", input: "1 |") == CommandResult { stdout: "| 1\n" }
  })
}

test "a file may have Windows line ends and dotted ground" with scenarios {
  map = """
    ; Fram och tillbaka
    1.|.3.......2.oooo
    ..................o
    ..................o
    ..............oooo

    """
  stdout = """
    ; Fram och tillbaka
    2: 1 |.3...>...2.oooo
    3:      ...          o
    4:         <...      o
    5:             .!oooo

    No  Obstacle                  From  To next  Turns on the way
     1  jump                      W       5.8 m  straight
     2  tunnel 6.7 m, right 180°  W       6.6 m  right 31°, left 31°
     3  jump                      E      finish

    Length: 19.1 m
    Traps:
      after 1: the wrong end of the next tunnel at line 5, column 15, 6.5 m ahead

    """
  with_tool(() => {
    write_file("bana.txt", map.replace("\n", "\r\n"))
    expect run_command("walk bana.txt") == CommandResult { stdout }
  })
}

test "mirror prints the flipped map, with its notes and numbers as they were" with scenarios {
  input = "; Torsdag\n1,3 |       2 /\n             /\n\n\n       4 oooo\n             o\n"
  stdout = "; Torsdag\n\\ 2       | 1,3\n \\\n\n\n  oooo 4\n o\n"
  with_tool(() => {
    expect run_command("mirror", input: input) == CommandResult { stdout }
  })
}

test "a mistake in the map exits with 1" with scenarios {
  with_tool(() => {
    stderr = "agility: line 1, column 2: a tab has no fixed width, so use spaces\n"
    expect run_command("mirror", input: "1\t|") == CommandResult { exit_code: 1, stderr }
  })
}

test "input that can't be read exits with 2" with scenarios {
  with_tool(() => {
    expect run_command("mirror x")
      == CommandResult { exit_code: 2, stderr: "agility: \"x\": no such file or folder\n" }
    write_file("latin1", concat(["; ", [0xE5]]))
    expect run_command("mirror latin1")
      == CommandResult { exit_code: 2, stderr: "agility: the map isn't UTF-8 text\n" }
  })
}

test "walk lists the visits, distances and turns, and --mirror swaps left and right"
    with scenarios {
  input = """
    1 |       2 oooo
                   o
          | 3    ooo
    """
  with_tool(() => {
    expect run_command("walk", input: input).stdout == """
      1: 1 |!...>..2.oooo
      2:                o
      3:       |.3.<.!ooo

      No  Obstacle                  From  To next  Turns on the way
       1  jump                      W       4.8 m  straight
       2  tunnel 5.0 m, right 180°  W       3.3 m  straight
       3  jump                      E      finish

      Length: 13.0 m
      Traps:
        after 1: the wrong end of the next tunnel at line 3, column 14, 5.6 m ahead
        after 2: the jump at line 1, column 3, 5.6 m ahead

      """
    expect run_command("walk --mirror", input: input).stdout == """
      1: oooo.2..<...!| 1
      2: o
      3: ooo!.>.3.|

      No  Obstacle                 From  To next  Turns on the way
       1  jump                     E       4.8 m  straight
       2  tunnel 5.0 m, left 180°  E       3.3 m  straight
       3  jump                     W      finish

      Length: 13.0 m
      Traps:
        after 1: the wrong end of the next tunnel at line 3, column 3, 5.6 m ahead
        after 2: the jump at line 1, column 14, 5.6 m ahead

      """
  })
}

test "walk draws and lists both of two equal ways" with scenarios {
  stdout = """
     :         >...
    1: 1 |..... !|.2
    2:        .>...

    No  Obstacle  From  To next  Turns on the way
     1  jump      W       6.1 m  left 14°, right 194° OR right 14°, left 194°
     2  jump      E      finish

    Length: 6.1 m
    Traps:
      after 1: the wrong side of the next jump at line 1, column 11, 4.0 m ahead

    """
  with_tool(() => {
    expect run_command("walk", input: "1 |       | 2\n") == CommandResult { stdout }
  })
}

test "every command gives a mistake the place and the numbers that were typed" with scenarios {
  walled_off = """
    1 |     2 |   ---------
                  |       |
                  |  3 |  |
                  |       |
                  ---------

    """
  (input, message) = each(
    (
      "1 |       #\n",
      "line 1, column 11: a tunnel or a ramp needs two characters, to show which way it runs",
    ),
    (
      "1 |       | 2 ooooo\n",
      "line 1, column 13: 2 could belong to the jump at line 1, column 11 or the tunnel at line 1, column 15",
    ),
    ("1 |       2 |       5 |\n", "line 1, column 21: 3 to 4 are missing before this number"),
    (walled_off, "line 3, column 20: the dog can't get from number 2 to number 3"),
  )
  with_tool(() => {
    expect run_command(each(every_command), input: input)
      == CommandResult { exit_code: 1, stderr: "agility: {message}\n" }
  })
}

test "an ambiguous number is all that's printed, at the place where it was typed" with scenarios {
  with_tool(() => {
    stderr = "agility: line 1, column 3: 1 could belong to the jump at line 1, column 1 or the ramp at line 1, column 5\n"
    expect run_command(each(every_command), input: "| 1 #####")
      == CommandResult { exit_code: 1, stderr }
  })
}

test "two turns to one side are one, if the bend between them is too slight to show" {
  map = """
                                           |
                                           |
                                         2 |
                                           |
                         ##





    \\
     \\ 1
      \\
    """
  expect printed(map) == """
     1:                                         |
     2:                                         |
     3:                                   ....2.|
     4:                              .....      |
     5:                       ##.....
     6:                    .....
     7:               ....>
     8:         ......
     9:    .....
    10: ...
    11: .\\
    12: ..\\ 1
    13:    \\

    No  Obstacle  From  To next  Turns on the way
     1  jump      NE     24.5 m  right 207°
     2  jump      W      finish

    Length: 24.5 m
    Traps: none

    """
  expect listing(printed(map, mirror: true))[0][4] == "left 207°"
  expect listing(printed(map, reverse: true))[0][4] == "left 207°"
}

test "every command refuses a number at the wrong end of a seesaw" with scenarios {
  stderr = "agility: line 1, column 22: 2 is at the wrong end of the seesaw at line 1, column 13\n"
  with_tool(() => {
    expect run_command(each(every_command), input: "1 |         S======= 2\n")
      == CommandResult { exit_code: 1, stderr }
  })
}

test "the mirror flips a seesaw, a tyre and a long jump" {
  map = """
    1 |         2 S=======

                      3
       ==L 4         -@-
    """
  expect printed(map, mirror: true) == """
    1: .=======S.2...<.....| 1
    2: .>
    3:   ..3
    4:    -@-     ....4.L==
    5:     ......>

    No  Obstacle         From  To next  Turns on the way
     1  jump             E       5.8 m  straight
     2  seesaw 4.0 m     E       4.5 m  left 153°, right 63°
     3  tyre             N       7.3 m  left 99°, right 9°
     4  long jump 1.5 m  W      finish

    Length: 23.1 m
    Traps: none

    """
}

test "a tyre that's off the middle of its bar isn't mirrored" with scenarios {
  stderr = "agility: line 2, column 2: a tyre's @ has to be the very middle of exactly one bar, as in -@-\n"
  with_tool(() => {
    expect run_command("mirror", input: " 1\n-@--\n") == CommandResult { exit_code: 1, stderr }
  })
}

test "a tunnel and the ramp over it are each run to their own other end" {
  map = """
              1
              o
              o
      ################ 3
              o
               ooo           2 |
    """
  expect printed(map) == """
    1:           1
    2:           o
    3:           o
    4:   ################.3...
    5:           o            .<....
    6:            ooo......>....2.|.

    No  Obstacle                From  To next  Turns on the way
     1  tunnel 5.9 m, left 90°  N       6.8 m  straight
     2  jump                    W       6.8 m  left 180°
     3  ramp 8.0 m              E      finish

    Length: 27.5 m
    Traps: none

    """
}

test "a tunnel can be one character on each side of a ramp" {
  map = """
       1
       o
    ######
       o
    """
  expect printed(map) == """
    1:    1
    2:    o
    3: ######
    4:    o

    No  Obstacle      From  To next  Turns on the way
     1  tunnel 3.0 m  N      finish

    Length: 3.0 m
    Traps: none

    """
}

test "a course can have every kind of obstacle" {
  map = """
    ; Klass 3, alla hinder

        |             |              |
      1 |           2 @            3 W             4 S=======
        |             |              |


                                                              5
            7 ooo                                            ---
                 o
                  o
          #################### 9          xxxxxxxxxxxx 6
                  o
                  o


                                    8
                                   ---
         10
         L
         =                 |
                        11 |
                           |
    """
  expect printed(map) == """
    ; Klass 3, alla hinder
     3:     |             |              |
     4:   1 |......>....2.@......>.....3.W.......>.....4.S=======.
     5:     |             |              |                       .
     6:                                                           v
     7:                                                           .
     8:          .......                                          5
     9:         7.ooo   ......                                   ---
    10:              o        <.....                             ..
    11:               o             ......                   .<..
    12:      .####################!9      ....xxxxxxxxxxxx.6.
    13:      .        o            .
    14:      .        o            .
    15:      v        .....         .
    16:      .             ....>....^
    17:      .                      ....8
    18:      .                       . ---
    19:      10                       ...
    20:      L
    21:      =                 |
    22:      ........>......11.|
    23:                        |

    No  Obstacle                 From  To next  Turns on the way
     1  jump                     W       7.0 m  straight
     2  tyre                     W       7.5 m  straight
     3  wall                     W       7.8 m  straight
     4  seesaw 4.0 m             W       5.3 m  right 90°
     5  jump                     N       5.7 m  right 90°
     6  weave 6.0 m              E      16.1 m  right 18°, left 198°
     7  tunnel 7.0 m, right 90°  W      10.7 m  left 77°, right 77°
     8  jump                     N       9.5 m  right 164°, left 74°
     9  ramp 10.0 m              E       7.8 m  left 90°
    10  long jump 2.0 m          N       9.5 m  left 90°
    11  jump                     W      finish

    Length: 115.9 m
    Traps:
      after 6: the ramp at line 12, column 26, 6.0 m ahead

    """
}

test "every command refuses a course that can't be run, in the same words" with scenarios {
  walled_off = """
    1 |   ---------
          |       |
          |  2 |  |
          |       |
          ---------
    """
  (input, message) = each(
    ("1 ooooo|", "line 1, column 3: another obstacle blocks the way out of number 1"),
    ("1 |##\n\n\n2 |\n", "line 1, column 3: another obstacle blocks the way out of number 1"),
    ("1 S==|", "line 1, column 3: another obstacle blocks the way out of number 1"),
    ("   1\n|ooooooo", "line 2, column 2: another obstacle blocks the way into number 1"),
    (walled_off, "line 3, column 12: the dog can't get from number 1 to number 2"),
  )
  with_tool(() => {
    expect run_command(each(every_command), input: input)
      == CommandResult { exit_code: 1, stderr: "agility: {message}\n" }
  })
}

// Returns each number's row of a report as its columns, followed by the line with the length.
fn listing(output: Str) -> List<List<Text>> {
  [_, table_text, totals] = output.split_text("\n\n") else panic("a walk has three parts")
  rows = table_text.lines()[1..] + [totals.lines()[0]]
  rows.map(
    row => row.split_text("  ").filter(part => not part.is_blank()).map(part => "{part.trim()}")
  )
}

fn swap_words(text: Str, a: Str, b: Str) -> Text {
  text.replace(a, "?").replace(b, a).replace("?", b)
}

// Of two equal ways the left one is printed first, so they change places too.
fn seen_in_mirror(column: Str) -> Text {
  swap_words(swap_words(column, "left", "right"), "E", "W")
    .split_text(" OR ")
    .reversed()
    .join(" OR ")
}

test "--mirror prints the same rows and length, with left and right swapped" (seed: u32) {
  for text in [maps.tidy_map(seed).0, maps.cramped_map(seed), maps.mixed_map(seed)] {
    plain = printed(text)
    mirrored = printed(text, mirror: true)
    expect listing(mirrored) == listing(plain).map(row => row.map(column => seen_in_mirror(column)))

    // It's also the walk of the map that `mirror` prints.
    shared_map = run(:mirror(Mirror { file: none }), text)
    expect printed(shared_map) == mirrored
  }
}

test "--reverse starts at the highest number, and counts down" with scenarios {
  input = """
    1 |         2 |


                          3
                         ---
    """
  stdout = """
    1: 1 |....<....2.|..
    2:                  .<
    3:                    ..
    4:                      .3
    5:                      ---

    No  Obstacle  From  To next  Turns on the way
     3  jump      S       6.1 m  left 90°
     2  jump      E       6.0 m  straight
     1  jump      E      finish

    Length: 12.1 m
    Traps: none

    """
  with_tool(() => {
    expect run_command(each("walk --reverse", "walk -r"), input: input) == CommandResult { stdout }
  })
}

test "backwards, a tunnel and a weave are entered at their other ends" {
  map = """
    1 oooooo
            o
            o
            o


            2
           -@-

                    3 xxxxxxxx
    """
  expect printed(map, reverse: true) == """
     1: 1 oooooo
     2:         o
     3:         o
     4:         o
     5:         ^
     6:         .
     7:         2
     8:        -@-
     9:         ....<
    10:              ...3.xxxxxxxx

    No  Obstacle                From  To next  Turns on the way
     3  weave 4.0 m             E       5.9 m  right 90°
     2  tyre                    S       3.5 m  straight
     1  tunnel 6.4 m, left 90°  S      finish

    Length: 19.7 m
    Traps: none

    """
}

test "backwards, traps are listed by typed number in the order of the run" {
  map = """
       |        3 |         4 |


    1 |         2 |
    """
  expect printed(map, reverse: true) == """
    1:    |!       3.|....<....4.|
    2:               .
    3:               v
    4: 1 |!...<....2.|!

    No  Obstacle  From  To next  Turns on the way
     4  jump      E       6.0 m  straight
     3  jump      E       4.2 m  left 108°, right 108°
     2  jump      E       6.0 m  straight
     1  jump      E      finish

    Length: 16.2 m
    Traps:
      after 4: the jump at line 4, column 15, 6.7 m ahead
      after 3: the jump at line 1, column 4, 5.5 m ahead
      after 3: the jump at line 4, column 3, 6.7 m ahead
      after 2: the jump at line 1, column 4, 6.3 m ahead

    """
}

test "backwards, the next obstacle is the one that the dog now takes next" {
  map = """
              1
              o
              o
      ################ 3
              o
               ooo           2 |
    """
  expect printed(map, reverse: true) == """
    1:           1
    2:           o
    3:           o
    4:   ################!3...
    5:           o            .>....
    6:            ooo.....<.....2!|.

    No  Obstacle                 From  To next  Turns on the way
     3  ramp 8.0 m               W       6.8 m  right 180°
     2  jump                     E       6.8 m  straight
     1  tunnel 5.9 m, right 90°  E      finish

    Length: 27.5 m
    Traps:
      after 3: the wrong side of the next jump at line 6, column 28, 5.2 m ahead
      after 2: the ramp at line 4, column 18, 5.2 m ahead

    """
}

test "--reverse and --mirror go together, in either order" with scenarios {
  input = """
    ; Baklänges
    1 |         2 | 4



                       3
                      -W-
    """
  stdout = """
    ; Baklänges
    2:     4.|.2....>....| 1
    3:     ^.
    4:    ..
    5:   . .
    6:  3  v
    7: -W-.
    8:  ...

    No  Obstacle  From  To next  Turns on the way
     4  jump      E       8.6 m  left 81°, right 171°
     3  wall      S       6.0 m  right 90°
     2  jump      W       6.0 m  straight
     1  jump      W      finish

    Length: 20.6 m
    Traps: none

    """
  with_tool(() => {
    expect run_command(each("walk --reverse --mirror", "walk --mirror --reverse"), input: input)
      == CommandResult { stdout }
  })
}

test "a course of one obstacle can be walked backwards" {
  map = """
    1 ########
    """
  expect printed(map, reverse: true) == """
    1: 1 ########

    No  Obstacle    From  To next  Turns on the way
     1  ramp 4.0 m  E      finish

    Length: 4.0 m
    Traps: none

    """
}

test "backwards, the first of two equal ways is still the one on the dog's left" {
  expect listing(printed("1 |       | 2", reverse: true))[0]
    == ["2", "jump", "W", "6.1 m", "left 194°, right 14° OR right 194°, left 14°"]
}

// This course is within a hair of 86.75 m. Added up from the finish, its legs come to 86.8 m.
test "a length that could round either way is the same backwards" {
  var map = ""
  for at, (lines_down, column) in [
    (0, 2),
    (5, 22),
    (4, 32),
    (5, 51),
    (4, 71),
    (1, 78),
    (1, 94),
    (5, 110),
    (5, 129),
    (2, 149),
    (1, 158),
  ] {
    map.add("\n".repeat(lines_down) + "{at + 1} |".pad_start(column + 1))
  }

  expect printed(map, reverse: each(false, true)).contains("Length: 86.7 m")
}

test "--reverse refuses each visit to a seesaw or a long jump, where it's typed" with scenarios {
  stderr = """
    agility: line 1, column 11: number 3 is a long jump, which can't be taken backwards
    agility: line 4, column 5: number 2 is a seesaw, which can't be taken backwards
    agility: line 4, column 5: number 4 is a seesaw, which can't be taken backwards

    """
  with_tool(() => {
    expect run_command(each("walk -r", "walk -r -m"), input: "1 |       ==L 3\n\n\n2,4 S===")
      == CommandResult { exit_code: 1, stderr }
  })
}

test "--reverse --mirror refuses a seesaw by the number that's typed at it" with scenarios {
  stderr = "agility: line 1, column 13: number 2 is a seesaw, which can't be taken backwards\n"
  with_tool(() => {
    expect run_command("walk --reverse --mirror", input: "1 |       2 S=====       3 |       4 |\n")
      == CommandResult { exit_code: 1, stderr }
  })
}

test "a seesaw or a long jump with no number doesn't stop --reverse, and can be a trap" {
  expect printed("===S    1 |", reverse: true).ends_with("Traps: none\n")
  map = "{each("===S", "===L", "L===")}    2 |\n\n\n        1 |"
  expect printed(map, reverse: true).ends_with("at line 1, column 4, 3.3 m ahead\n")
  expect printed("S===    2 |\n\n\n        1 |", reverse: true).ends_with("Traps: none\n")
}

test "mirror doesn't take --reverse" with scenarios {
  with_tool(() => {
    option = each("--reverse", "-r")
    expect run_command("mirror {option}", input: "1 |         2 |\n")
      == CommandResult { exit_code: 2, stderr: "agility: unknown option {option} (see --help)\n" }
  })
}

// Returns each leg's length in the order of the run, and then the whole length.
fn lengths(output: Str) -> (List<Text>, Text) {
  rows = listing(output)
  (rows[..rows.size - 2].map(row => row[3]), rows[rows.size - 1][0])
}

test "--reverse prints the same lengths, unless a seesaw or a long jump refuses it" (seed: u32) {
  mirror = each(false, true)
  for text in [maps.tidy_map(seed).0, maps.cramped_map(seed), maps.mixed_map(seed)] {
    if maps.is_one_way(text) {
      expect printed(text, mirror, reverse: true) fails BadMap { .. }
    } else {
      (legs, whole) = lengths(printed(text))
      expect lengths(printed(text, mirror, reverse: true)) == (legs.reversed(), whole)
    }
  }
}

test "every command refuses a number that would send the dog in at the farther mouth"
    with scenarios {
  (input, place, tunnel) = each(
    ("  1o      2 |\no  o\no  o\n oo\n", "line 1, column 3", "line 1, column 4"),
    (" ooo\no   o\no oo\no1\n", "line 4, column 2", "line 1, column 2"),
  )
  stderr = "agility: {place}: 1 doesn't show which side of the tunnel at {tunnel} to enter from\n"
  with_tool(() => {
    expect run_command(each(every_command), input: input) == CommandResult { exit_code: 1, stderr }
  })
}

test "a number that's equally near both mouths goes by where the dog lines up" {
  map = """
    1 o       2 |
    o o
    o o
     o
    """
  expect printed(map) == """
     :   ....>
    1: 1 o    ...2.|
    2: o o
    3: o o
    4:  o

    No  Obstacle                 From  To next  Turns on the way
     1  tunnel 6.2 m, left 180°  N       5.6 m  right 103°, left 13°
     2  jump                     W      finish

    Length: 11.8 m
    Traps: none

    """
}

test "every command refuses a tunnel that bends just after a ramp" with scenarios {
  stderr = "agility: line 2, column 4: a tunnel has to run straight under the ramp and out on the other side\n"
  with_tool(() => {
    expect run_command(each(every_command), input: "   o\n   o\n######\n   oooooo 1\n")
      == CommandResult { exit_code: 1, stderr }
  })
}

test "two tunnels can lie along a ramp, and one can slant under it between its characters" {
  map = """
    1 ooooo
        #########         2
          ooooo            o    #
                            o  #
                             o#
                             #o
                            #  o
                           #    o
    """
  expect printed(map) == """
    1: 1 ooooo.......>
    2:     #########  .......2
    3:       ooooo            o    #
    4:                         o  #
    5:                          o#
    6:                          #o
    7:                         #  o
    8:                        #    o

    No  Obstacle      From  To next  Turns on the way
     1  tunnel 2.5 m  W       8.4 m  right 63°
     2  tunnel 6.7 m  NW     finish

    Length: 17.6 m
    Traps: none

    """
}

test "every command refuses a seesaw that runs through a ramp" with scenarios {
  input = """
    1
     S    #
      =  #
       =#
       #=
      #  =
     #    =
    """
  stderr = "agility: line 4, column 4: a seesaw and a ramp cross here, so move them apart\n"
  with_tool(() => {
    expect run_command(each(every_command), input: input) == CommandResult { exit_code: 1, stderr }
  })
}

test "every mistake of a stage is printed, in reading order" with scenarios {
  stderr = """
    agility: line 1, column 3: 2 could belong to the jump at line 1, column 1 or the jump at line 1, column 5
    agility: line 1, column 12: 3 isn't beside an obstacle
    agility: line 4, column 3: 1 could belong to the ramp at line 4, column 1 or the tunnel at line 4, column 4

    """
  with_tool(() => {
    expect run_command("walk", input: "| 2 |      3\n\n\n##1oo")
      == CommandResult { exit_code: 1, stderr }
  })
}

test "a wrong command exits with 2" with scenarios {
  with_tool(() => {
    expect run_command("run course")
      == CommandResult { exit_code: 2, stderr: "agility: unknown command run (see --help)\n" }
  })
}

test "help is printed for the whole tool, or for one command" with scenarios {
  with_tool(() => {
    expect run_command(each("--help", "-h", "help")) == CommandResult {
      stdout: """
        usage: agility COMMAND
        Walks a dog agility course that's drawn as a text map.
          walk [FILE]    print the dog's path, turns and traps
          mirror [FILE]  print the map with left and right swapped
          -h, --help

        """,
    }

    expect run_command(each("walk --help", "help walk")) == CommandResult {
      stdout: """
        usage: agility walk [options] [FILE]
        print the dog's path, turns and traps
          -m, --mirror   walk the course's mirror image
          -r, --reverse  walk the course backwards, from the highest number to 1
          -h, --help

        """,
    }

    expect run_command(each("mirror --help", "help mirror")) == CommandResult {
      stdout: """
        usage: agility mirror [FILE]
        print the map with left and right swapped
          -h, --help

        """,
    }
  })
}

const sample: [u8] = embed "../examples/tisdag.txt"
const every_kind: [u8] = embed "../examples/klass3.txt"
const readme: [u8] = embed "../README.md"

fn indented(text: Str) -> Text {
  text.lines().map(line => if line.is_empty() { "" } else { "    {line}" }).join("\n")
}

test "README.md shows each sample, and its walk as it's printed" {
  for map in [sample.utf8_lossy(), every_kind.utf8_lossy()] {
    expect readme.contains(indented(map))
    expect readme.contains(indented(printed(map)))
  }
}
