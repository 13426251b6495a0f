// Slow, plain versions of the geometry, which share no code with the real ones.
import ./geometry { Cell, Point }

// A line misses a box only if it's wholly beside, above or below it, or has all four of the box's
// corners on one side.
pub fn touches(a: Point, b: Point, cell: Cell) -> Bool {
  (left, right) = (2 * cell.column - 1, 2 * cell.column + 1)
  (top, bottom) = (4 * cell.row - 2, 4 * cell.row + 2)
  if max(a.x, b.x) < left or min(a.x, b.x) > right { return false }
  if max(a.y, b.y) < top or min(a.y, b.y) > bottom { return false }
  sides = [(left, top), (right, top), (left, bottom), (right, bottom)].map(
    ((x, y)) => (b.x - a.x) * (y - a.y) - (b.y - a.y) * (x - a.x)
  )
  not (sides.all(side => side > 0) or sides.all(side => side < 0))
}

// Whether a dog can get from a to b by steps between free cells that share an edge. It floods the
// cells from -1 to `size` in both directions.
pub fn is_reachable(filled: [Cell], a: Point, b: Point, size: Int) -> Bool {
  var reached = Set<Cell>()
  var pending: List<Cell> = [Cell { row: (a.y + 2).floor_div(4), column: (a.x + 1).floor_div(2) }]
  while pending.pop() is some(cell) {
    if not (-1 <= cell.row <= size and -1 <= cell.column <= size) { continue }
    if reached.has(cell) or filled.has(cell) { continue }
    if touches(b, b, cell) { return true }
    reached.add(cell)
    for (rows, columns) in [(0, 1), (0, -1), (1, 0), (-1, 0)] {
      pending.push(Cell { row: cell.row + rows, column: cell.column + columns })
    }
  }

  false
}
