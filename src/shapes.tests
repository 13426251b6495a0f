import random
import ./helpers { cells, expect_mouth, headings, messages, recognized }

test "a bar runs only in its own direction" {
  found = recognized("--- || / \\\n... | /   \\")
  expect found.map(obstacle => obstacle.cells) == [
    cells([(0, 0), (0, 1), (0, 2)]),
    cells([(0, 4), (1, 4)]),
    cells([(0, 5)]),
    cells([(0, 7), (1, 6)]),
    cells([(0, 9), (1, 10)]),
  ]
  expect found.all(obstacle => obstacle.kind is :jump)
}

test "a jump is taken in the middle, at right angles" {
  found = recognized(each("----", "|\n|", " /\n/", "\\\n \\"))[0]
  bar = found.cells[found.cells.size - 1].center().minus(found.cells[0].center())
  across = found.back.gate.minus(found.front.gate)
  expect bar.x * across.x + bar.y * across.y == 0
  expect found.front.point.plus(found.back.point)
    == found.cells[0].center().plus(found.cells[0].center()).plus(bar)
}

test "a tunnel is followed round square and slanted corners" {
  found = recognized("ooo\no  o\n   o\n oo")
  expect found.size == 1
  expect found[0].cells == cells([(1, 0), (0, 0), (0, 1), (0, 2), (1, 3), (2, 3), (3, 2), (3, 1)])
  expect found[0].front == Entrance { point: Point { x: 0, y: 6 }, gate: Point { x: 0, y: 8 } }
  expect found[0].back == Entrance { point: Point { x: 1, y: 12 }, gate: Point { x: 0, y: 12 } }
}

test "a ramp is straight in any direction, and may touch a tunnel" {
  expect recognized(each("###", "#\n#", "#\n #\n  #")).map(obstacle => obstacle.kind) == [:ramp]
  expect recognized("###\nooo").map(obstacle => obstacle.kind) == [:ramp, :tunnel]
}

test "every shape that has no two clear ends is reported" {
  expect messages(recognized, "ooo   o   ##   oo\n o          #  oo") == [
    "line 1, column 2: a tunnel or a ramp forks here; draw it one character thick",
    "line 1, column 7: a tunnel or a ramp needs two characters, to show which way it runs",
    "line 1, column 12: a ramp bends here, but has to be straight",
    "line 1, column 16: this shape is a closed ring, with no way in",
  ]
}

test "a weave is straight in any direction, and may touch a ramp" {
  expect recognized(each("xxx", "x\nx", "x\n x\n  x", " x\nx")).map(obstacle => obstacle.kind)
    == [:weave]
  expect recognized("##xx").map(obstacle => obstacle.kind) == [:ramp, :weave]
}

test "a weave that isn't a straight line is reported as a weave" {
  expect messages(recognized, "xxx   x   xx   xx\n x          x  xx") == [
    "line 1, column 2: a weave forks here; draw it one character thick",
    "line 1, column 7: a weave needs two characters, to show which way it runs",
    "line 1, column 12: a weave bends here, but has to be straight",
    "line 1, column 16: this weave is a closed ring, with no way in",
  ]
}

test "a seesaw or a long jump that isn't a straight line is reported by its name" {
  expect messages(recognized, "S==   L   L=   S=\n =          =  ==") == [
    "line 1, column 2: a seesaw forks here; draw it one character thick",
    "line 1, column 7: a long jump needs two characters, to show which way it runs",
    "line 1, column 12: a long jump bends here, but has to be straight",
    "line 1, column 16: this seesaw is a closed ring, with no way in",
  ]
}

// Wanders from the middle of a map, and stops before it would touch anything but its last two
// cells.
fn winding_chain(seed: u32) -> List<Cell> {
  var rng = random.new(seed), heading = rng.below(8), chain = cells([(30, 30)])
  for _ in 0..=rng.below(30) {
    next = chain[chain.size - 1].shifted(headings[heading].0, headings[heading].1)
    touches = chain[..max(chain.size - 2, 0)].any(cell => {
      (cell.row - next.row).abs() <= 1 and (cell.column - next.column).abs() <= 1
    })

    if touches { break }
    chain.push(next)

    // It turns by up to a right angle.
    heading = (heading + rng.below(5) - 2).floor_mod(8)
  }

  chain
}

// The claims about sides take it on trust that the cells run from the front to the back.
test "a winding tunnel is followed from mouth to mouth, and each faces the way that it points" (
  seed: u32,
) {
  chain = winding_chain(seed)
  [tunnel] = recognize(Map.of(chain, cell => (cell, Symbol.tunnel))) else panic("it's one shape")
  expect tunnel.cells == chain or tunnel.cells == chain.reversed()
  for (entrance, inward) in [(tunnel.front, tunnel.cells), (tunnel.back, tunnel.cells.reversed())] {
    expect_mouth(entrance, inward[0], inner: inward[1])
  }
}

test "a tunnel and a ramp get the same messages, and planks with no clear letter get both names" {
  (symbol, fork, ring) = each(
    ("o", "tunnel or a ramp", "shape"),
    ("#", "tunnel or a ramp", "shape"),
    ("=", "seesaw or long jump", "seesaw or long jump"),
  )
  expect messages(recognized, "???   ??\n ?    ??".replace("?", symbol)) == [
    "line 1, column 2: a {fork} forks here; draw it one character thick",
    "line 1, column 7: this {ring} is a closed ring, with no way in",
  ]
}
