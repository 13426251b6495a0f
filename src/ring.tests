import ./helpers { recognized }

test "a bar has a corner off each of its own" {
  expect Set.of(Ring(recognized("---")).corners.map(corner => (corner.x, corner.y)))
    == Set.of([(-2, -4), (-2, 4), (6, -4), (6, 4)])
}

test "there's no gap between the characters of a slanted shape" {
  ring = Ring(recognized(each(" /\n/", " o\no")))
  expect not ring.is_clear(Point { x: 0, y: 0 }, Point { x: 2, y: 4 })
  expect ring.is_clear(Point { x: 0, y: 0 }, Point { x: 0, y: -8 })
}

test "an entrance is shut by an obstacle in front of it, or across its corner" {
  found = recognized(each("ooox\n   x", "o\n o|"))
  expect Ring(found).is_fully_open(found[0].front, 0)
  expect not Ring(found).is_fully_open(found[0].back, 0)
}
