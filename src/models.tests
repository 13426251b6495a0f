// Slow, plain versions of the geometry, which share no code with the real ones.
import ./geometry { Cell, Point }

// A line misses a box only if it's wholly beside, above or below it, or has all four of the box's
// corners on one side.
pub fn touches(a: Point, b: Point, cell: Cell) -> Bool {
  (left, right) = (2 * cell.column - 1, 2 * cell.column + 1)
  (top, bottom) = (4 * cell.row - 2, 4 * cell.row + 2)
  if max(a.x, b.x) < left or min(a.x, b.x) > right { return false }
  if max(a.y, b.y) < top or min(a.y, b.y) > bottom { return false }
  sides = [(left, top), (right, top), (left, bottom), (right, bottom)].map(
    ((x, y)) => (b.x - a.x) * (y - a.y) - (b.y - a.y) * (x - a.x)
  )
  not (sides.all(side => side > 0) or sides.all(side => side < 0))
}
