import server/scenarios { CommandResult, run_command }
import ./helpers { listing }
import ./main { printed, with_tool }
import ./maps
import ./problems { BadMap }

test "--reverse starts at the highest number, and counts down" with scenarios {
  input = """
    1 |         2 |


                          3
                         ---
    """
  stdout = """
    1: 1 |....<....2.|..
    2:                  .<
    3:                    ..
    4:                      .3
    5:                      ---

    No  Obstacle  From  To next  Turns on the way
     3  jump      S       6.1 m  left 90°
     2  jump      E       6.0 m  straight
     1  jump      E      finish

    Length: 12.1 m
    Traps: none

    """
  with_tool(() => {
    expect run_command(each("walk --reverse", "walk -r"), input: input) == CommandResult { stdout }
  })
}

test "a course of one obstacle can be walked backwards" {
  map = """
    1 ########
    """
  expect printed(map, reverse: true) == """
    1: 1 ########

    No  Obstacle    From  To next  Turns on the way
     1  ramp 4.0 m  E      finish

    Length: 4.0 m
    Traps: none

    """
}

test "backwards, a tunnel and a weave are entered at their other ends" {
  map = """
    1 oooooo
            o
            o
            o


            2
           -@-

                    3 xxxxxxxx
    """
  expect printed(map, reverse: true) == """
     1: 1 oooooo
     2:         o
     3:         o
     4:         o
     5:         ^
     6:         .
     7:         2
     8:        -@-
     9:         ....<
    10:              ...3.xxxxxxxx

    No  Obstacle                From  To next  Turns on the way
     3  weave 4.0 m             E       5.9 m  right 90°
     2  tyre                    S       3.5 m  straight
     1  tunnel 6.4 m, left 90°  S      finish

    Length: 19.7 m
    Traps: none

    """
}

test "backwards, traps are listed by typed number in the order of the run" {
  map = """
       |        3 |         4 |


    1 |         2 |
    """
  expect printed(map, reverse: true) == """
    1:    |!       3.|....<....4.|
    2:               .
    3:               v
    4: 1 |!...<....2.|!

    No  Obstacle  From  To next  Turns on the way
     4  jump      E       6.0 m  straight
     3  jump      E       4.2 m  left 108°, right 108°
     2  jump      E       6.0 m  straight
     1  jump      E      finish

    Length: 16.2 m
    Traps:
      after 4: the jump at line 4, column 15, 6.7 m ahead
      after 3: the jump at line 1, column 4, 5.5 m ahead
      after 3: the jump at line 4, column 3, 6.7 m ahead
      after 2: the jump at line 1, column 4, 6.3 m ahead

    """
}

test "backwards, the next obstacle is the one that the dog now takes next" {
  map = """
              1
              o
              o
      ################ 3
              o
               ooo           2 |
    """
  expect printed(map, reverse: true) == """
    1:           1
    2:           o
    3:           o
    4:   ################!3...
    5:           o            .>....
    6:            ooo.....<.....2!|.

    No  Obstacle                 From  To next  Turns on the way
     3  ramp 8.0 m               W       6.8 m  right 180°
     2  jump                     E       6.8 m  straight
     1  tunnel 5.9 m, right 90°  E      finish

    Length: 27.5 m
    Traps:
      after 3: the wrong side of the next jump at line 6, column 28, 5.2 m ahead
      after 2: the ramp at line 4, column 18, 5.2 m ahead

    """
}

test "backwards, the first of two equal ways is still the one on the dog's left" {
  expect listing(printed("1 |       | 2", reverse: true))[0]
    == ["2", "jump", "W", "6.1 m", "left 194°, right 14° OR right 194°, left 14°"]
}

test "--reverse and --mirror go together, in either order" with scenarios {
  input = """
    ; Baklänges
    1 |         2 | 4



                       3
                      -W-
    """
  stdout = """
    ; Baklänges
    2:     4.|.2....>....| 1
    3:     ^.
    4:    ..
    5:   . .
    6:  3  v
    7: -W-.
    8:  ...

    No  Obstacle  From  To next  Turns on the way
     4  jump      E       8.6 m  left 81°, right 171°
     3  wall      S       6.0 m  right 90°
     2  jump      W       6.0 m  straight
     1  jump      W      finish

    Length: 20.6 m
    Traps: none

    """
  with_tool(() => {
    expect run_command(each("walk --reverse --mirror", "walk --mirror --reverse"), input: input)
      == CommandResult { stdout }
  })
}

test "--reverse refuses each visit to a seesaw or a long jump, where it's typed" with scenarios {
  stderr = """
    agility: line 1, column 11: number 3 is a long jump, which can't be taken backwards
    agility: line 4, column 5: number 2 is a seesaw, which can't be taken backwards
    agility: line 4, column 5: number 4 is a seesaw, which can't be taken backwards

    """
  with_tool(() => {
    expect run_command(each("walk -r", "walk -r -m"), input: "1 |       ==L 3\n\n\n2,4 S===")
      == CommandResult { exit_code: 1, stderr }
  })
}

test "--reverse --mirror refuses a seesaw by the number that's typed at it" with scenarios {
  stderr = "agility: line 1, column 13: number 2 is a seesaw, which can't be taken backwards\n"
  with_tool(() => {
    expect run_command("walk --reverse --mirror", input: "1 |       2 S=====       3 |       4 |\n")
      == CommandResult { exit_code: 1, stderr }
  })
}

test "a seesaw or a long jump with no number doesn't stop --reverse, and can be a trap" {
  expect printed("===S    1 |", reverse: true).ends_with("Traps: none\n")
  map = "{each("===S", "===L", "L===")}    2 |\n\n\n        1 |"
  expect printed(map, reverse: true).ends_with("at line 1, column 4, 3.3 m ahead\n")
  expect printed("S===    2 |\n\n\n        1 |", reverse: true).ends_with("Traps: none\n")
}

// This course is within a hair of 86.75 m. Added up from the finish, its legs come to 86.8 m.
test "a length that could round either way is the same backwards" {
  var map = ""
  for at, (lines_down, column) in [
    (0, 2),
    (5, 22),
    (4, 32),
    (5, 51),
    (4, 71),
    (1, 78),
    (1, 94),
    (5, 110),
    (5, 129),
    (2, 149),
    (1, 158),
  ] {
    map.add("\n".repeat(lines_down) + "{at + 1} |".pad_start(column + 1))
  }

  expect printed(map, reverse: each(false, true)).contains("Length: 86.7 m")
}

// Returns each leg's length in the order of the run, and then the whole length.
fn lengths(output: Str) -> (List<Text>, Text) {
  rows = listing(output)
  (rows[..rows.size - 2].map(row => row[3]), rows[rows.size - 1][0])
}

test "--reverse prints the same lengths, unless a seesaw or a long jump refuses it" (seed: u32) {
  mirror = each(false, true)
  for text in [maps.tidy_map(seed).0, maps.cramped_map(seed), maps.mixed_map(seed)] {
    if maps.is_one_way(text) {
      expect printed(text, mirror, reverse: true) fails BadMap { .. }
    } else {
      (legs, whole) = lengths(printed(text))
      expect lengths(printed(text, mirror, reverse: true)) == (legs.reversed(), whole)
    }
  }
}
