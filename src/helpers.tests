// What the tests of several modules share.
import ./backwards
import ./course { Course }
import ./geometry { Cell, Point }
import ./obstacles { Entrance, Obstacle }
import ./problems { BadMap }
import ./shapes
import ./sheet
import ./walk { Step }

pub fn recognized(text: Str) -> List<Obstacle> { shapes.recognize(sheet.read(text).symbols) }

pub fn course_of(text: Str) -> Course { course.read(sheet.read(text)) }

// Describes each visit by its obstacle's position, and the gate where it begins.
pub fn entries(text: Str) -> List<(Int, Int, Int)> {
  numbered = course_of(text)
  numbered.visits.map(
    visit => (Int(visit.obstacle), numbered.way_in(visit).gate.x, numbered.way_in(visit).gate.y)
  )
}

pub fn walked(text: Str) -> (Course, List<Step>) {
  numbered = course_of(text)
  (numbered, walk.of(numbered).steps)
}

pub fn walked_back(text: Str) -> (Course, List<Step>) {
  numbered = course_of(text)
  (numbered, backwards.walk_of(numbered).steps)
}

pub fn mirrored(text: Str) -> Text { sheet.read(text).mirrored().text() }

pub fn walked_in_mirror(text: Str) -> (Course, List<Step>) { walked(mirrored(text)) }

// Returns the mistakes that `stage` finds in a map. A test names the stage that it's about, so that
// a later one's mistake can't pass for the one that it expects.
pub fn messages<T>(stage: fn(Str) -> T fails BadMap, text: Str) -> List<Text> {
  _ = stage(text) catch BadMap(bad) { return bad.problems.map(problem => problem.message()) }
  []
}

// Takes each cell as its row and its column.
pub fn cells(places: [(Int, Int)]) -> List<Cell> {
  places.map(((row, column)) => Cell { row, column })
}

// The steps to a cell's eight neighbors, as rows and columns, going clockwise from the east.
pub const headings: [(Int, Int); 8] = [
  (0, 1),
  (1, 1),
  (1, 0),
  (1, -1),
  (0, -1),
  (-1, -1),
  (-1, 0),
  (-1, 1),
]

// Returns each item with the one that follows it.
pub fn pairs<T: Copy>(items: [T]) -> List<(T, T)> {
  List.filled_by(items.size - 1, at => (items[at], items[at + 1]))
}

// The entrance is on the outer edge of `end`, in line with the cell before it.
pub fn expect_mouth(entrance: Entrance, end: Cell, inner: Cell) {
  (rows, columns) = (end.row - inner.row, end.column - inner.column)
  expect entrance.point == Point { x: 2 * end.column + columns, y: 4 * end.row + 2 * rows }
  expect entrance.gate == Point { x: 2 * (end.column + columns), y: 4 * (end.row + rows) }
}

// Returns each number's row of a report as its columns, followed by the line with the length.
pub fn listing(output: Str) -> List<List<Text>> {
  [_, table_text, totals] = output.split_text("\n\n") else panic("a walk has three parts")
  rows = table_text.lines()[1..] + [totals.lines()[0]]
  rows.map(
    row => row.split_text("  ").filter(part => not part.is_blank()).map(part => "{part.trim()}")
  )
}
