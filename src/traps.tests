import server/scenarios { run_command }
import ./geometry { Cell, Point }
import ./helpers { course_of }
import ./main { printed, with_tool }
import ./shapes
import ./sheet { Symbol }

// Returns the traps after number 1, each as its kind and its distance.
fn traps(text: Str) -> List<(obstacles.Kind, F64)> {
  map = course_of(text)
  found = ahead_of(Ring(map.obstacles), map.obstacles, map.way_out(map.visits[0]), map.visits[1])
  found.map(trap => (map.obstacles[trap.visit.obstacle].kind, trap.meters))
}

test "a trap is at most 8 m ahead" {
  expect traps("1 |{" ".repeat(15)}|\n\n2 |") == [(:jump, 8.0)]
  expect traps("1 |{" ".repeat(16)}|\n\n2 |") == []
}

test "a trap is at most 30° to the side" {
  expect traps("2 |\n\n1 |\n\n         |") == [(:jump, 16.25.sqrt())]
  expect traps("2 |\n\n1 |\n\n        |") == []
}

test "the next obstacle isn't a trap, and hides what's behind it" {
  expect traps("1 |     2 |     |") == []
}

test "the wrong side or mouth of the next obstacle is a trap" {
  expect traps("1 |       | 2") == [(:jump, 4.0)]
  expect traps("1 |       ooo\n            o\n        2 ooo") == [(:tunnel, 3.75)]
}

test "what's behind the dog, or turned away from it, isn't a trap" {
  expect traps("|    1 |\n\n2 |") == []
  expect traps("1 |     ---\n\n2 |") == []
  expect traps("        o\n1 |     o\n        o\n2 |") == []
}

test "an entrance that another obstacle shuts isn't a trap, though its gate is in sight" {
  expect traps("1 |\n       o\n        o\n2 |") == [(:tunnel, 5.3125.sqrt())]
  expect traps("1 |    -\n      -o\n        o\n2 |") == [(:jump, 5.0.sqrt())]
}

test "a character on just one side shuts a slanted bar, but not a slanted mouth" {
  expect traps("1 |\n      -o\n        o\n2 |") == [(:jump, 5.0.sqrt()), (:tunnel, 5.3125.sqrt())]

  // The weave touches the bar's middle, so the trap moves to one of its characters.
  expect traps("1 |\n        /\n       /\n2 |") == [(:jump, 9.8125.sqrt())]
  expect traps("1 |\n        /\n       /x\n        x\n2 |") == [(:jump, 10.0.sqrt())]
}

test "either end of a weave or a long jump is a trap, but only a seesaw's letter is" {
  expect traps("1 |     xxx\n\n2 |") == [(:weave, 2.75)]
  expect traps("1 |     {each("L==", "==L")}\n\n2 |") == [(:long_jump, 2.75)]
  expect traps("1 |     S==\n\n2 |") == [(:seesaw, 2.75)]
  expect traps("1 |     ==S\n\n2 |") == []
}

test "the far end of the next long jump is a trap, and that of the next seesaw isn't" {
  expect traps("1 |     ==L 2") == [(:long_jump, 2.75)]
  expect traps("1 |     ==S 2") == []
}

test "the nearest trap comes first" {
  expect traps("              ####\n1 |\n          ooo\n2 |").map(trap => trap.0)
    == [:tunnel, :ramp]
}

// The dog lands from a jump in the fifth column, heading down into `ground`.
fn traps_below(ground: Str) -> List<(obstacles.Kind, F64)> {
  traps("    1      | 2\n   ---\n{ground}")
}

test "a bar is listed by the distance to its character, and not to its middle" {
  expect traps_below("\n     ----------------\n\n   o\n   o")
    == [(:jump, 4.25.sqrt()), (:tunnel, 12.5.sqrt())]
}

test "any part of a wall is a trap, but only a tyre's letter is" {
  expect traps_below("\n    ---W---") == [(:wall, 2.0)]
  expect traps_below("\n    ---@---") == []
  expect traps_below("\n   --@--") == [(:tyre, 4.25.sqrt())]
}

test "the end of a bar counts though its middle is blocked" {
  expect traps_below("\n\n      ##\n    -----") == [(:ramp, 9.5625.sqrt()), (:jump, 4.0)]
}

test "no part of the right side is a trap, and nor is the side of a tunnel or a ramp" {
  expect traps(" 1\n---\n\n       2\n -------") == []
  expect traps_below("\n    {each("o", "#").repeat(7)}") == []
}

test "a slanted bar that's seen edge on hides its own characters" {
  expect traps_below("\n\n  /") == [(:jump, 10.0.sqrt())]
  expect traps_below("\n   /\n  /") == []
}

// The end is at the origin, and the dog is two cells beyond its gate, looking straight at it.
test "a slanted end is a trap unless it has a character in front, or one on each side" {
  symbol = each(Symbol.tunnel, Symbol.ramp, Symbol.weave, Symbol.seesaw, Symbol.long_jump)
  (rows, columns) = each((-1, -1), (-1, 1), (1, -1), (1, 1))
  (in_front, on_one_side, on_the_other) = (each(false, true), each(false, true), each(false, true))
  end = Cell { row: 0, column: 0 }
  var symbols = Map.of_pairs([
    (end, symbol),
    (end.shifted(-rows, -columns), if symbol is :seesaw | :long_jump { :plank } else { symbol }),
  ])

  if in_front { symbols[end.shifted(rows, columns)] = :level_bar }
  if on_one_side { symbols[end.shifted(rows, 0)] = :upright_bar }
  if on_the_other { symbols[end.shifted(0, columns)] = :level_bar }

  found = shapes.recognize(symbols)
  way_out = Entrance {
    point: end.shifted(4 * rows, 4 * columns).center(),
    gate: end.shifted(3 * rows, 3 * columns).center(),
  }

  listed = ahead_of(Ring(found), found, way_out, next: Visit { obstacle: found.size, side: :front })
  expect listed.any(trap => found[trap.visit.obstacle].cells.has(end))
    == not (in_front or on_one_side and on_the_other)
}

type Offset = Int where -40 <= it <= 40

test "straight ahead is what a protractor says" (x: Offset, y: Offset) {
  (heading_x, heading_y) = each((2, 0), (0, -4), (2, 1), (-1, 2))
  origin = Point { x: 0, y: 0 }
  way_out = Entrance { point: origin, gate: Point { x: heading_x, y: heading_y } }
  bearing = (F64(y).atan2(F64(x)) - F64(heading_y).atan2(F64(heading_x))).to_degrees().abs()
  meters = F64(x * x + y * y).sqrt() / 4.0
  expect is_ahead(way_out, Entrance { point: Point { x, y }, gate: origin })
    == (0.0 < meters <= 8.0 and min(bearing, 360.0 - bearing) <= 30.0)
}

// The rest of this file checks how traps are listed and marked in whole walks.

test "walk says where each trap is" with scenarios {
  input = """
    1 |       ooo
                o
            2 ooo
    """
  with_tool(() => {
    expect run_command("walk", input: input).stdout.ends_with("""
      Traps:
        after 1: the wrong end of the next tunnel at line 1, column 11, 3.8 m ahead

      """)
    expect run_command("walk", input: "1 |     ####\n\n2 |").stdout.ends_with("""
      Traps:
        after 1: the ramp at line 1, column 9, 2.8 m ahead

      """)
  })
}

test "a bar whose end is dead ahead is a trap, in the mirror too" {
  map = """
          1
         ---

          -------


    | 2
    """
  expect printed(map) == """
    1:       1
    2:      ---
    3:       !
    4:      .-------
    5:    v.
    6:   .
    7: |.2

    No  Obstacle  From  To next  Turns on the way
     1  jump      N       6.2 m  right 90°
     2  jump      E      finish

    Length: 6.2 m
    Traps:
      after 1: the jump at line 4, column 7, 2.0 m ahead

    """
  expect printed(map, mirror: true) == """
    1:       1
    2:      ---
    3:       !
    4: -------.
    5:         .v
    6:           .
    7:           2.|

    No  Obstacle  From  To next  Turns on the way
     1  jump      N       6.2 m  left 90°
     2  jump      W      finish

    Length: 6.2 m
    Traps:
      after 1: the jump at line 4, column 1, 2.0 m ahead

    """
}

test "a short bar that's a little to one side is a trap" {
  map = """
          1
         ---

            ---


    | 2
    """
  expect printed(map) == """
    1:       1
    2:      ---
    3:       . !
    4:      .  ---
    5:    v.
    6:   .
    7: |.2

    No  Obstacle  From  To next  Turns on the way
     1  jump      N       6.2 m  right 90°
     2  jump      E      finish

    Length: 6.2 m
    Traps:
      after 1: the jump at line 4, column 9, 2.2 m ahead

    """
}

test "the end of the next jump's wrong side is a trap" {
  map = """
          1
         ---


          ----------
               2
    """
  expect printed(map) == """
    1:       1
    2:      ---
    3:       .
    4:      .!
    5:      .----------
    6:      .>....2

    No  Obstacle  From  To next  Turns on the way
     1  jump      N       7.9 m  right 27°, left 207°
     2  jump      S      finish

    Length: 7.9 m
    Traps:
      after 1: the wrong side of the next jump at line 5, column 7, 3.0 m ahead

    """
}

test "a bar whose end is just within 8 m is a trap" {
  map = """
    1 |               |
                      |
                      |


    2 |
    """
  expect printed(map) == """
    1: 1 |.             !|
    2:    .              |
    3:   .               |
    4:   v
    5:  .
    6: 2.|

    No  Obstacle  From  To next  Turns on the way
     1  jump      W       6.1 m  right 101°, left 101°
     2  jump      W      finish

    Length: 6.1 m
    Traps:
      after 1: the jump at line 1, column 19, 8.0 m ahead

    """
}

test "a bar whose middle is hidden is a trap at the nearest character in sight" {
  map = """
                    |
    1 |    ##       |
                    |
                    |
                    |

    2 |
    """
  expect printed(map) == """
    1:                 |
    2: 1 |.  !##       |
    3:    .            |
    4:   .            !|
    5:   v             |
    6:  .
    7: 2.|

    No  Obstacle  From  To next  Turns on the way
     1  jump      W       6.1 m  right 101°, left 101°
     2  jump      W      finish

    Length: 6.1 m
    Traps:
      after 1: the ramp at line 2, column 8, 2.3 m ahead
      after 1: the jump at line 1, column 17, 7.3 m ahead

    """
}

test "the end of a slanted bar is a trap" {
  map = """
    1 |       /
             /
            /
           /
          /


    2 |
    """
  expect printed(map) == """
    1: 1 |.      /
    2:    .    !/
    3:   .     /
    4:   .    /
    5:   v   /
    6:   .
    7:  .
    8: 2.|

    No  Obstacle  From  To next  Turns on the way
     1  jump      W       8.1 m  right 98°, left 98°
     2  jump      W      finish

    Length: 8.1 m
    Traps:
      after 1: the jump at line 1, column 11, 3.6 m ahead

    """
}

test "a bar whose middle is a trap is measured and marked there, though its end is nearer" {
  map = """
    1 |         |
                |
                |


    2 |
    """
  expect printed(map) == """
    1: 1 |.        |
    2:    .       !|
    3:   .         |
    4:   v
    5:  .
    6: 2.|

    No  Obstacle  From  To next  Turns on the way
     1  jump      W       6.1 m  right 101°, left 101°
     2  jump      W      finish

    Length: 6.1 m
    Traps:
      after 1: the jump at line 1, column 13, 5.1 m ahead

    """
}

test "a slanted mouth that a ramp touches on one side is a trap" {
  map = """
              ######
    1 |       o
               o
                o

    2 |
    """
  expect printed(map) == """
    1:          !######
    2: 1 |.      o
    3:    .       o
    4:   v         o
    5:   .
    6: 2.|

    No  Obstacle  From  To next  Turns on the way
     1  jump      W       5.1 m  right 104°, left 104°
     2  jump      W      finish

    Length: 5.1 m
    Traps:
      after 1: the tunnel at line 2, column 11, 3.8 m ahead
      after 1: the ramp at line 1, column 11, 3.9 m ahead

    """
}

test "a slanted mouth that has a character on each side is no trap" {
  map = """
              ######
    1 |      xo
             x o
                o

    2 |
    """
  expect printed(map) == """
    1:          !######
    2: 1 |.     xo
    3:    .     x o
    4:   v         o
    5:   .
    6: 2.|

    No  Obstacle  From  To next  Turns on the way
     1  jump      W       5.1 m  right 104°, left 104°
     2  jump      W      finish

    Length: 5.1 m
    Traps:
      after 1: the ramp at line 1, column 11, 3.9 m ahead

    """
}

test "a long jump's far end is a trap, and a seesaw's isn't" {
  map = """
    1 |       =======S


        2
       ---

        =
        L

                3 |
    """
  expect printed(map) == """
     1: 1 |.      =======S
     2:    v
     3:     .
     4:     2
     5:    ---
     6:     !.
     7:     = ..
     8:     L   >.
     9:           ..
    10:             3.|

    No  Obstacle  From  To next  Turns on the way
     1  jump      W       4.5 m  right 90°
     2  jump      N       7.5 m  left 90°
     3  jump      W      finish

    Length: 12.1 m
    Traps:
      after 2: the long jump at line 7, column 5, 1.5 m ahead

    """
}

test "the end of a wall is a trap, and the end of a tyre isn't" {
  map = """
          1
         ---

          ---@---


           2
          -W-

           ---W---


    | 3
    """
  expect printed(map) == """
     1:       1
     2:      ---
     3:      ..
     4:      v---@---
     5:      .
     6:       .
     7:        2
     8:       -W-
     9:        !
    10:      ..---W---
    11:     v
    12:   ..
    13: |.3

    No  Obstacle  From  To next  Turns on the way
     1  jump      N       6.7 m  right 90°, left 117°, right 27°
     2  wall      N       6.5 m  right 90°
     3  jump      E      finish

    Length: 13.2 m
    Traps:
      after 2: the wall at line 10, column 8, 2.0 m ahead

    """
}
