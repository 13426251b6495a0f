// Places on a map.

// The place of one character, counted from 0 at the top left.
pub data Cell { row: Int, column: Int }

pub Cell is Ordered

// Says where the cell is as a text editor would, counting from 1.
pub fn Cell.place(self) -> Text { "line {@row + 1}, column {@column + 1}" }

// Swaps left and right, so that a column and its mirror image add up to `column_sum`.
pub fn Cell.mirrored(self, column_sum: Int) -> Cell {
  Cell { row: @row, column: column_sum - @column }
}
