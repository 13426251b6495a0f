// Places on a map, and in the ring that it shows.
//
// A column is 0.5 m wide and a line is 1 m high, which is about the shape of a character. Points
// are whole numbers of quarter metres, so a course and its mirror image round in the same way.

// The place of one character, counted from 0 at the top left.
pub data Cell { row: Int, column: Int }

pub Cell is Ordered

// Says where the cell is as a text editor would, counting from 1.
pub fn Cell.place(self) -> Text { "line {@row + 1}, column {@column + 1}" }

// Swaps left and right, so that a column and its mirror image add up to `column_sum`.
pub fn Cell.mirrored(self, column_sum: Int) -> Cell {
  Cell { row: @row, column: column_sum - @column }
}

pub fn Cell.shifted(self, rows: Int, columns: Int) -> Cell {
  Cell { row: @row + rows, column: @column + columns }
}

// A place in the ring, or the step between two, in quarter metres. y grows down the map.
pub data Point { x: Int, y: Int }

pub const cell_width = 2
pub const cell_height = 4

pub fn Cell.center(self) -> Point { Point { x: @column * cell_width, y: @row * cell_height } }

pub fn Point.plus(self, step: Point) -> Point { Point { x: @x + step.x, y: @y + step.y } }
pub fn Point.minus(self, other: Point) -> Point { Point { x: @x - other.x, y: @y - other.y } }

// The point halfway between two cells' centers is always a whole one.
pub fn midpoint(a: Cell, b: Cell) -> Point {
  Point { x: (a.column + b.column) * (cell_width / 2), y: (a.row + b.row) * (cell_height / 2) }
}

pub fn Point.dot(self, other: Point) -> Int { @x * other.x + @y * other.y }

pub fn distance_squared(a: Point, b: Point) -> Int { b.minus(a).dot(b.minus(a)) }

// Calls `test` on each cell that the line from a to b touches, even at a corner, until one passes.
pub fn any_cell_along(a: Point, b: Point, test: fn(Cell) -> Bool) -> Bool {
  (top, bottom) = if a.y <= b.y { (a, b) } else { (b, a) }
  step = bottom.minus(top)
  (half_width, half_height) = (cell_width / 2, cell_height / 2)

  // Each x below is multiplied by `scale`, which keeps it whole.
  scale = max(step.y, 1)
  for row in (top.y - half_height).ceil_div(cell_height)..=(bottom.y + half_height).floor_div(
    cell_height
  ) {
    first_y = max(top.y, row * cell_height - half_height)
    last_y = min(bottom.y, row * cell_height + half_height)
    first_x = top.x * scale + (first_y - top.y) * step.x
    last_x = bottom.x * scale - (bottom.y - last_y) * step.x
    left = (min(first_x, last_x) - half_width * scale).ceil_div(cell_width * scale)
    right = (max(first_x, last_x) + half_width * scale).floor_div(cell_width * scale)
    for column in left..=right {
      if test(Cell { row, column }) { return true }
    }
  }

  false
}

// Is above 0 if `other` points to the right of this step, and below 0 if it points to the left.
pub fn Point.cross(self, other: Point) -> Int { @x * other.y - @y * other.x }

const millimeters_per_unit = 250.0

// Rounds up, so that a straight line is never longer than a detour.
pub fn millimeters(a: Point, b: Point) -> Int {
  (F64(distance_squared(a, b)).sqrt() * millimeters_per_unit).ceil().to_int()
    else panic("the root of an Int fits in one")
}

pub fn line_millimeters(line: [Point]) -> Int {
  var total = 0
  for at in 1..line.size { total += millimeters(line[at - 1], line[at]) }
  total
}

pub fn line_micrometers(line: [Point]) -> Int {
  var total = 0
  for at in 1..line.size {
    length = F64(distance_squared(line[at - 1], line[at])).sqrt() * millimeters_per_unit * 1000.0
    total += length.ceil().to_int() else panic("the root of an Int fits in one")
  }

  total
}

// Two mirrored points have xs that add up to twice the mirror line's. For two steps, that sum is 0.
pub spec fn are_mirrored(a: Point, b: Point, x_sum: Int) -> Bool {
  a.x + b.x == x_sum and a.y == b.y
}

pub proof fn mirroring_keeps_distances(
  a: Point,
  b: Point,
  mirror_a: Point,
  mirror_b: Point,
  x_sum: Int,
) {
  require are_mirrored(a, mirror_a, x_sum), are_mirrored(b, mirror_b, x_sum)

  claim millimeters(mirror_a, mirror_b) == millimeters(a, b)
}
