// Checks what's printed for a course's mirror image.
import server/scenarios { CommandResult, run_command }
import ./helpers { listing }
import ./main { printed, printed_mirror_map, with_tool }
import ./maps

test "mirror prints the flipped map, with its notes and numbers as they were" with scenarios {
  input = "; Torsdag\n1,3 |       2 /\n             /\n\n\n       4 oooo\n             o\n"
  stdout = "; Torsdag\n\\ 2       | 1,3\n \\\n\n\n  oooo 4\n o\n"
  with_tool(() => {
    expect run_command("mirror", input: input) == CommandResult { stdout }
  })
}

test "walk lists the visits, distances and turns, and --mirror swaps left and right"
    with scenarios {
  input = """
    1 |       2 oooo
                   o
          | 3    ooo
    """
  with_tool(() => {
    expect run_command("walk", input: input).stdout == """
      1: 1 |!...>..2.oooo
      2:                o
      3:       |.3.<.!ooo

      No  Obstacle                  From  To next  Turns on the way
       1  jump                      W       4.8 m  straight
       2  tunnel 5.0 m, right 180°  W       3.3 m  straight
       3  jump                      E      finish

      Length: 13.0 m
      Traps:
        after 1: the wrong end of the next tunnel at line 3, column 14, 5.6 m ahead
        after 2: the jump at line 1, column 3, 5.6 m ahead

      """
    expect run_command("walk --mirror", input: input).stdout == """
      1: oooo.2..<...!| 1
      2: o
      3: ooo!.>.3.|

      No  Obstacle                 From  To next  Turns on the way
       1  jump                     E       4.8 m  straight
       2  tunnel 5.0 m, left 180°  E       3.3 m  straight
       3  jump                     W      finish

      Length: 13.0 m
      Traps:
        after 1: the wrong end of the next tunnel at line 3, column 3, 5.6 m ahead
        after 2: the jump at line 1, column 14, 5.6 m ahead

      """
  })
}

test "the mirror flips a seesaw, a tyre and a long jump" {
  map = """
    1 |         2 S=======

                      3
       ==L 4         -@-
    """
  expect printed(map, mirror: true) == """
    1: .=======S.2...<.....| 1
    2: .>
    3:   ..3
    4:    -@-     ....4.L==
    5:     ......>

    No  Obstacle         From  To next  Turns on the way
     1  jump             E       5.8 m  straight
     2  seesaw 4.0 m     E       4.5 m  left 153°, right 63°
     3  tyre             N       7.3 m  left 99°, right 9°
     4  long jump 1.5 m  W      finish

    Length: 23.1 m
    Traps: none

    """
}

fn swap_words(text: Str, a: Str, b: Str) -> Text {
  text.replace(a, "?").replace(b, a).replace("?", b)
}

// Of two equal ways the left one is printed first, so they change places too.
fn seen_in_mirror(column: Str) -> Text {
  swap_words(swap_words(column, "left", "right"), "E", "W")
    .split_text(" OR ")
    .reversed()
    .join(" OR ")
}

test "--mirror prints the same rows and length, with left and right swapped" (seed: u32) {
  for text in [maps.tidy_map(seed).0, maps.cramped_map(seed), maps.mixed_map(seed)] {
    plain = printed(text)
    mirrored = printed(text, mirror: true)
    expect listing(mirrored) == listing(plain).map(row => row.map(column => seen_in_mirror(column)))

    // It's also the walk of the map that `mirror` prints.
    expect printed(printed_mirror_map(text)) == mirrored
  }
}
