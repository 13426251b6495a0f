// Places on a map, and in the ring that it shows.
//
// A column is 0.5 m wide and a line is 1 m high, which is about the shape of a character. Points
// are whole numbers of quarter metres, so a course and its mirror image round in the same way.

// The place of one character, counted from 0 at the top left.
pub data Cell { row: Int, column: Int }

pub Cell is Ordered

// Says where the cell is as a text editor would, counting from 1.
pub fn Cell.place(self) -> Text { "line {@row + 1}, column {@column + 1}" }

// Swaps left and right, so that a column and its mirror image add up to `column_sum`.
pub fn Cell.mirrored(self, column_sum: Int) -> Cell {
  Cell { row: @row, column: column_sum - @column }
}

pub fn Cell.shifted(self, rows: Int, columns: Int) -> Cell {
  Cell { row: @row + rows, column: @column + columns }
}

// Returns the next cell on a straight line that comes here from `previous`.
pub fn Cell.beyond(self, previous: Cell) -> Cell {
  @shifted(@row - previous.row, @column - previous.column)
}

// A place in the ring, or the step between two, in quarter metres. y grows down the map.
pub data Point { x: Int, y: Int }

pub const cell_width = 2
pub const cell_height = 4

pub fn Cell.center(self) -> Point { Point { x: @column * cell_width, y: @row * cell_height } }

pub fn Point.plus(self, step: Point) -> Point { Point { x: @x + step.x, y: @y + step.y } }
pub fn Point.minus(self, other: Point) -> Point { Point { x: @x - other.x, y: @y - other.y } }

// The point halfway between two cells' centers is always a whole one.
pub fn midpoint(a: Cell, b: Cell) -> Point {
  Point { x: (a.column + b.column) * (cell_width / 2), y: (a.row + b.row) * (cell_height / 2) }
}

pub fn Point.dot(self, other: Point) -> Int { @x * other.x + @y * other.y }

pub fn distance_squared(a: Point, b: Point) -> Int { b.minus(a).dot(b.minus(a)) }

// The line from a to b meets the cell, if only at a corner. It isn't wholly beside, above or below
// the cell, and it passes the cell's center no further off than one of the corners is.
pub spec fn touches(a: Point, b: Point, cell: Cell) -> Bool {
  opaque

  (x, y) = (2 * cell.column, 4 * cell.row)
  (across, down) = (b.x - a.x, b.y - a.y)
  min(a.x, b.x) - 1 <= x <= max(a.x, b.x) + 1
    and min(a.y, b.y) - 2 <= y <= max(a.y, b.y) + 2
    and (across * (y - a.y) - down * (x - a.x)).abs() <= 2 * across.abs() + down.abs()
}

// Calls `test` on each cell that the line from a to b touches, even at a corner, until one passes.
pub fn any_cell_along(a: Point, b: Point, test: fn(Cell) -> Bool) -> Bool {
  claim result == any cell: Cell { touches(a, b, cell) and test(cell) }

  (top, bottom) = if a.y <= b.y { (a, b) } else { (b, a) }
  first_row = (top.y - cell_height / 2).ceil_div(cell_height)
  last_row = (bottom.y + cell_height / 2).floor_div(cell_height)
  prove every cell: Cell { touches(a, b, cell) == touches(top, bottom, cell) }
  for row in first_row..last_row + 1 {
    invariant every cell: Cell {
      if cell.row < row and touches(top, bottom, cell) { not test(cell) }
    }

    (left, right) = columns_touched(top, bottom, row)
    for column in left..right + 1 {
      invariant every cell: Cell {
        if cell.row == row and left <= cell.column < column { not test(cell) }
      }

      if test(Cell { row, column }) { return true }
    }
  }

  false
}

// Returns the first and the last column that a line touches in one of the rows that it reaches.
fn columns_touched(top: Point, bottom: Point, row: Int) -> (Int, Int) {
  proved require top.y <= bottom.y and top.y - 2 <= 4 * row <= bottom.y + 2

  claim every cell: Cell {
    if cell.row == row {
      touches(top, bottom, cell) == (result.0 <= cell.column <= result.1)
    }
  }

  step = bottom.minus(top)
  (half_width, half_height) = (cell_width / 2, cell_height / 2)

  // Each x below is multiplied by `scale`, which keeps it whole.
  scale = max(step.y, 1)
  first_y = max(top.y, row * cell_height - half_height)
  last_y = min(bottom.y, row * cell_height + half_height)
  first_x = top.x * scale + (first_y - top.y) * step.x
  last_x = bottom.x * scale - (bottom.y - last_y) * step.x
  left = (min(first_x, last_x) - half_width * scale).ceil_div(cell_width * scale)
  right = (max(first_x, last_x) + half_width * scale).floor_div(cell_width * scale)
  prove every cell: Cell {
    if cell.row == row { touches(top, bottom, cell) == (left <= cell.column <= right) }
  } by {
    touches_between(top, bottom, cell, scale, first_x, last_x)
    prove (left <= cell.column) == (min(first_x, last_x) - scale <= 2 * scale * cell.column)
    prove (cell.column <= right) == (2 * scale * cell.column <= max(first_x, last_x) + scale)
  }

  (left, right)
}

// A line touches a cell if the cell overlaps the xs at which the line enters and leaves its row.
proof fn touches_between(
  top: Point,
  bottom: Point,
  cell: Cell,
  scale: Int,
  first_x: Int,
  last_x: Int,
) {
  spec (across, down) = (bottom.x - top.x, bottom.y - top.y)
  spec (x, y) = (2 * cell.column, 4 * cell.row)

  require down >= 0, top.y - 2 <= y <= bottom.y + 2, scale == max(down, 1)
  require first_x == top.x * scale + (max(top.y, y - 2) - top.y) * across
  require last_x == bottom.x * scale - (bottom.y - min(bottom.y, y + 2)) * across

  claim touches(top, bottom, cell)
    == (min(first_x, last_x) - scale <= scale * x <= max(first_x, last_x) + scale)

  spec off = across * (y - top.y) - down * (x - top.x)
  if down == 0 {
    prove off.abs() <= 2 * across.abs()
  } else if across >= 0 {
    prove first_x <= last_x
    prove first_x == max(top.x * down, top.x * down + (y - 2 - top.y) * across)
    prove last_x == min(bottom.x * down, top.x * down + (y + 2 - top.y) * across)
    prove (top.x - 1 <= x) == (top.x * down - down <= down * x)
    prove (x <= bottom.x + 1) == (down * x <= bottom.x * down + down)
  } else {
    prove last_x <= first_x
    prove first_x == min(top.x * down, top.x * down + (y - 2 - top.y) * across)
    prove last_x == max(bottom.x * down, top.x * down + (y + 2 - top.y) * across)
    prove (bottom.x - 1 <= x) == (bottom.x * down - down <= down * x)
    prove (x <= top.x + 1) == (down * x <= top.x * down + down)
  }
}

// Whatever point of the line is taken, here the one that's `part / whole` of the way from a to b,
// `touches` is true of any cell that holds it. So a line that touches no obstacle is never in one.
pub proof fn every_point_counts(a: Point, b: Point, part: Int, whole: Int, cell: Cell) {
  spec x = a.x * (whole - part) + b.x * part
  spec y = a.y * (whole - part) + b.y * part

  require 0 <= part <= whole, whole > 0
  require (x - 2 * cell.column * whole).abs() <= whole,
    (y - 4 * cell.row * whole).abs() <= 2 * whole

  claim touches(a, b, cell)

  spec (across, down) = (b.x - a.x, b.y - a.y)
  spec (off_x, off_y) = (2 * cell.column * whole - x, 4 * cell.row * whole - y)
  spec off = across * (4 * cell.row - a.y) - down * (2 * cell.column - a.x)

  // The point is between the line's ends, so the cell is too.
  prove min(a.x, b.x) * whole <= x <= max(a.x, b.x) * whole
  prove min(a.y, b.y) * whole <= y <= max(a.y, b.y) * whole
  prove min(a.x, b.x) - 1 <= 2 * cell.column <= max(a.x, b.x) + 1
  prove min(a.y, b.y) - 2 <= 4 * cell.row <= max(a.y, b.y) + 2  // The same holds down the map.

  // The point is on the line, so the cell's center is no further off it than off the point.
  prove off * whole == across * off_y - down * off_x
  prove off_x.abs() <= whole and off_y.abs() <= 2 * whole  // The cell holds the point.
  prove (across * off_y).abs() == across.abs() * off_y.abs()
  prove (across * off_y).abs() <= 2 * across.abs() * whole
  prove (down * off_x).abs() == down.abs() * off_x.abs()
  prove (down * off_x).abs() <= down.abs() * whole
  prove off.abs() * whole <= (2 * across.abs() + down.abs()) * whole
}

// Is above 0 if `other` points to the right of this step, and below 0 if it points to the left.
pub fn Point.cross(self, other: Point) -> Int { @x * other.y - @y * other.x }

// Lengths aren't rounded until they're printed, since the errors would add up along a line.
pub fn meters(a: Point, b: Point) -> F64 { F64(distance_squared(a, b)).sqrt() / 4.0 }

pub fn line_meters(line: [Point]) -> F64 {
  var total = 0.0
  for at in 1..line.size { total += meters(line[at - 1], line[at]) }
  total
}

// Two mirrored points have xs that add up to twice the mirror line's. For two steps, that sum is 0.
pub spec fn are_mirrored(a: Point, b: Point, x_sum: Int) -> Bool {
  a.x + b.x == x_sum and a.y == b.y
}

pub proof fn mirroring_keeps_distances(
  a: Point,
  b: Point,
  mirror_a: Point,
  mirror_b: Point,
  x_sum: Int,
) {
  require are_mirrored(a, mirror_a, x_sum), are_mirrored(b, mirror_b, x_sum)

  claim identical(meters(mirror_a, mirror_b), meters(a, b))
}
