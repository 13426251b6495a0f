// Places on a map, and in the ring that it shows.
//
// A column is 0.5 m wide and a line is 1 m high, which is about the shape of a character. Points
// are whole numbers of quarter metres, so a course and its mirror image round in the same way.

// The place of one character, counted from 0 at the top left.
pub data Cell { row: Int, column: Int }

pub Cell is Ordered

// Says where the cell is as a text editor would, counting from 1.
pub fn Cell.place(self) -> Text { "line {@row + 1}, column {@column + 1}" }

// Swaps left and right, so that a column and its mirror image add up to `column_sum`.
pub fn Cell.mirrored(self, column_sum: Int) -> Cell {
  Cell { row: @row, column: column_sum - @column }
}

pub fn Cell.shifted(self, rows: Int, columns: Int) -> Cell {
  Cell { row: @row + rows, column: @column + columns }
}

// A place in the ring, or the step between two, in quarter metres. y grows down the map.
pub data Point { x: Int, y: Int }

pub const cell_width = 2
pub const cell_height = 4

pub fn Cell.center(self) -> Point { Point { x: @column * cell_width, y: @row * cell_height } }

pub fn Point.plus(self, step: Point) -> Point { Point { x: @x + step.x, y: @y + step.y } }
pub fn Point.minus(self, other: Point) -> Point { Point { x: @x - other.x, y: @y - other.y } }

// The point halfway between two cells' centers is always a whole one.
pub fn midpoint(a: Cell, b: Cell) -> Point {
  Point { x: (a.column + b.column) * (cell_width / 2), y: (a.row + b.row) * (cell_height / 2) }
}

pub fn Point.dot(self, other: Point) -> Int { @x * other.x + @y * other.y }

pub fn distance_squared(a: Point, b: Point) -> Int { b.minus(a).dot(b.minus(a)) }
