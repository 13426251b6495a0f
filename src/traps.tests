import ./geometry { Cell, Point }
import ./sheet { Symbol }

// Returns the traps after number 1, each as its kind and its distance.
fn traps(text: Str) -> List<(obstacles.Kind, F64)> {
  map = course.read(sheet.read(text))
  found = ahead_of(Ring(map.obstacles), map.obstacles, map.way_out(map.visits[0]), map.visits[1])
  found.map(trap => (map.obstacles[trap.visit.obstacle].kind, trap.meters))
}

test "a trap is at most 8 m ahead" {
  expect traps("1 |{" ".repeat(15)}|\n\n2 |") == [(:jump, 8.0)]
  expect traps("1 |{" ".repeat(16)}|\n\n2 |") == []
}

test "a trap is at most 30° to the side" {
  expect traps("2 |\n\n1 |\n\n         |") == [(:jump, 16.25.sqrt())]
  expect traps("2 |\n\n1 |\n\n        |") == []
}

test "the next obstacle isn't a trap, and hides what's behind it" {
  expect traps("1 |     2 |     |") == []
}

test "the wrong side or mouth of the next obstacle is a trap" {
  expect traps("1 |       | 2") == [(:jump, 4.0)]
  expect traps("1 |       ooo\n            o\n        2 ooo") == [(:tunnel, 3.75)]
}

test "what's behind the dog, or turned away from it, isn't a trap" {
  expect traps("|    1 |\n\n2 |") == []
  expect traps("1 |     ---\n\n2 |") == []
  expect traps("        o\n1 |     o\n        o\n2 |") == []
}

test "an entrance that another obstacle shuts isn't a trap, though its gate is in sight" {
  expect traps("1 |\n       o\n        o\n2 |") == [(:tunnel, 5.3125.sqrt())]
  expect traps("1 |    -\n      -o\n        o\n2 |") == [(:jump, 5.0.sqrt())]
}

test "a character on just one side shuts a slanted bar, but not a slanted mouth" {
  expect traps("1 |\n      -o\n        o\n2 |") == [(:jump, 5.0.sqrt()), (:tunnel, 5.3125.sqrt())]

  // The weave touches the bar's middle, so the trap moves to one of its characters.
  expect traps("1 |\n        /\n       /\n2 |") == [(:jump, 9.8125.sqrt())]
  expect traps("1 |\n        /\n       /x\n        x\n2 |") == [(:jump, 10.0.sqrt())]
}

test "either end of a weave or a long jump is a trap, but only a seesaw's letter is" {
  expect traps("1 |     xxx\n\n2 |") == [(:weave, 2.75)]
  expect traps("1 |     {each("L==", "==L")}\n\n2 |") == [(:long_jump, 2.75)]
  expect traps("1 |     S==\n\n2 |") == [(:seesaw, 2.75)]
  expect traps("1 |     ==S\n\n2 |") == []
}

test "the far end of the next long jump is a trap, and that of the next seesaw isn't" {
  expect traps("1 |     ==L 2") == [(:long_jump, 2.75)]
  expect traps("1 |     ==S 2") == []
}

test "the nearest trap comes first" {
  expect traps("              ####\n1 |\n          ooo\n2 |").map(trap => trap.0)
    == [:tunnel, :ramp]
}

// The dog lands from a jump in the fifth column, heading down into `ground`.
fn traps_below(ground: Str) -> List<(obstacles.Kind, F64)> {
  traps("    1      | 2\n   ---\n{ground}")
}

test "a bar is listed by the distance to its character, and not to its middle" {
  expect traps_below("\n     ----------------\n\n   o\n   o")
    == [(:jump, 4.25.sqrt()), (:tunnel, 12.5.sqrt())]
}

test "any part of a wall is a trap, but only a tyre's letter is" {
  expect traps_below("\n    ---W---") == [(:wall, 2.0)]
  expect traps_below("\n    ---@---") == []
  expect traps_below("\n   --@--") == [(:tyre, 4.25.sqrt())]
}

test "the end of a bar counts though its middle is blocked" {
  expect traps_below("\n\n      ##\n    -----") == [(:ramp, 9.5625.sqrt()), (:jump, 4.0)]
}

test "no part of the right side is a trap, and nor is the side of a tunnel or a ramp" {
  expect traps(" 1\n---\n\n       2\n -------") == []
  expect traps_below("\n    {each("o", "#").repeat(7)}") == []
}

test "a slanted bar that's seen edge on hides its own characters" {
  expect traps_below("\n\n  /") == [(:jump, 10.0.sqrt())]
  expect traps_below("\n   /\n  /") == []
}

// The end is at the origin, and the dog is two cells beyond its gate, looking straight at it.
test "a slanted end is a trap unless it has a character in front, or one on each side" {
  symbol = each(Symbol.tunnel, Symbol.ramp, Symbol.weave, Symbol.seesaw, Symbol.long_jump)
  (rows, columns) = each((-1, -1), (-1, 1), (1, -1), (1, 1))
  (in_front, on_one_side, on_the_other) = (each(false, true), each(false, true), each(false, true))
  end = Cell { row: 0, column: 0 }
  var symbols = Map.of_pairs([
    (end, symbol),
    (end.shifted(-rows, -columns), if symbol is :seesaw | :long_jump { :plank } else { symbol }),
  ])

  if in_front { symbols[end.shifted(rows, columns)] = :level_bar }
  if on_one_side { symbols[end.shifted(rows, 0)] = :upright_bar }
  if on_the_other { symbols[end.shifted(0, columns)] = :level_bar }

  found = obstacles.recognize(symbols)
  way_out = Entrance {
    point: end.shifted(4 * rows, 4 * columns).center(),
    gate: end.shifted(3 * rows, 3 * columns).center(),
  }

  listed = ahead_of(Ring(found), found, way_out, next: Visit { obstacle: found.size, side: :front })
  expect listed.any(trap => found[trap.visit.obstacle].cells.has(end))
    == not (in_front or on_one_side and on_the_other)
}

type Offset = Int where -40 <= it <= 40

test "straight ahead is what a protractor says" (x: Offset, y: Offset) {
  (heading_x, heading_y) = each((2, 0), (0, -4), (2, 1), (-1, 2))
  origin = Point { x: 0, y: 0 }
  way_out = Entrance { point: origin, gate: Point { x: heading_x, y: heading_y } }
  bearing = (F64(y).atan2(F64(x)) - F64(heading_y).atan2(F64(heading_x))).to_degrees().abs()
  meters = F64(x * x + y * y).sqrt() / 4.0
  expect is_ahead(way_out, Entrance { point: Point { x, y }, gate: origin })
    == (0.0 < meters <= 8.0 and min(bearing, 360.0 - bearing) <= 30.0)
}
