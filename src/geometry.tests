import ./models

type Coordinate = Int where -14 <= it <= 14

test "a line touches the same cells as in the plain model" (
  from: (Coordinate, Coordinate),
  to: (Coordinate, Coordinate),
) {
  (a, b) = (Point { x: from.0, y: from.1 }, Point { x: to.0, y: to.1 })
  var touched = Set<Cell>()
  _ = any_cell_along(a, b, cell => {
    touched.add(cell)
    false
  })

  for row in -5..=5 {
    for column in -9..=9 {
      expect touched.has(Cell { row, column }) == models.touches(a, b, Cell { row, column })
    }
  }
}
