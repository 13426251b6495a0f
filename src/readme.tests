// Checks the sample courses, and that README.md shows them as they are.
import ./main { printed }

const first: [u8] = embed "../examples/first.txt"
const sample: [u8] = embed "../examples/tisdag.txt"
const every_kind: [u8] = embed "../examples/klass3.txt"
const readme: [u8] = embed "../README.md"

fn indented(text: Str) -> Text {
  text.lines().map(line => if line.is_empty() { "" } else { "    {line}" }).join("\n")
}

test "README.md shows each sample, and its walk as it's printed" {
  for map in [first.utf8_lossy(), sample.utf8_lossy(), every_kind.utf8_lossy()] {
    expect readme.contains(indented(map))
    expect readme.contains(indented(printed(map)))
  }
}

test "README.md shows a backward walk as it's printed" {
  map = "   |        3 |         4 |\n\n\n1 |         2 |"
  expect readme.contains(indented(map))
  expect readme.contains(indented(printed(map, reverse: true)))
}

test "a course can have every kind of obstacle" {
  map = """
    ; Klass 3, alla hinder

        |             |              |
      1 |           2 @            3 W             4 S=======
        |             |              |


                                                              5
            7 ooo                                            ---
                 o
                  o
          #################### 9          xxxxxxxxxxxx 6
                  o
                  o


                                    8
                                   ---
         10
         L
         =                 |
                        11 |
                           |
    """
  expect printed(map) == """
    ; Klass 3, alla hinder
     3:     |             |              |
     4:   1 |......>....2.@......>.....3.W.......>.....4.S=======.
     5:     |             |              |                       .
     6:                                                           v
     7:                                                           .
     8:          .......                                          5
     9:         7.ooo   ......                                   ---
    10:              o        <.....                             ..
    11:               o             ......                   .<..
    12:      .####################!9      ....xxxxxxxxxxxx.6.
    13:      .        o            .
    14:      .        o            .
    15:      v        .....         .
    16:      .             ....>....^
    17:      .                      ....8
    18:      .                       . ---
    19:      10                       ...
    20:      L
    21:      =                 |
    22:      ........>......11.|
    23:                        |

    No  Obstacle                 From  To next  Turns on the way
     1  jump                     W       7.0 m  straight
     2  tyre                     W       7.5 m  straight
     3  wall                     W       7.8 m  straight
     4  seesaw 4.0 m             W       5.3 m  right 90°
     5  jump                     N       5.7 m  right 90°
     6  weave 6.0 m              E      16.1 m  right 18°, left 198°
     7  tunnel 7.0 m, right 90°  W      10.7 m  left 77°, right 77°
     8  jump                     N       9.5 m  right 164°, left 74°
     9  ramp 10.0 m              E       7.8 m  left 90°
    10  long jump 2.0 m          N       9.5 m  left 90°
    11  jump                     W      finish

    Length: 115.9 m
    Traps:
      after 6: the ramp at line 12, column 26, 6.0 m ahead

    """
}
