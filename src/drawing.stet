// Draws a walk over its map.
import ./course { Course }
import ./geometry { Cell, Point, any_cell_along, cell_height, cell_width, distance_squared }
import ./obstacles { Entrance }
import ./sheet { Sheet }
import ./walk { Step }

const footstep = '.'
const warning = '!'

// Returns the cell at the fraction `part / whole` of the way from a to b.
fn cell_between(a: Point, b: Point, part: Int, whole: Int) -> Cell {
  x = a.x * (whole - part) + b.x * part
  y = a.y * (whole - part) + b.y * part
  Cell {
    row: (y + whole * cell_height / 2).floor_div(whole * cell_height),
    column: (x + whole * cell_width / 2).floor_div(whole * cell_width),
  }
}

// Returns a thin trail of cells along the line, each with the arrow for its direction there.
fn trail(line: [Point]) -> List<(Cell, Char)> {
  var cells = List<(Cell, Char)>()
  for at in 1..line.size {
    (a, b) = (line[at - 1], line[at])
    if a == b { continue }
    step = b.minus(a)
    count = max(step.x.abs().ceil_div(cell_width), step.y.abs().ceil_div(cell_height))
    for part in 0..=count { cells.push((cell_between(a, b, part, count), arrow(step))) }
  }

  // Where the line bends, the arrow points the way that it goes on.
  cells.chunks_by(((cell, _)) => cell).map(run => run[run.size - 1])
}

fn arrow(step: Point) -> Char {
  if step.x.abs() >= step.y.abs() {
    if step.x > 0 { '>' } else { '<' }
  } else {
    if step.y > 0 { 'v' } else { '^' }
  }
}

// Returns the free cell in front of the entrance that's nearest to its gate. A number is often
// typed at the gate, so any cell on the dog's way there will do.
fn warning_cell(entrance: Entrance, dog: Point, taken: Map<Cell, Char>) -> Cell? {
  (cells_along(entrance.point, entrance.gate) + cells_along(entrance.gate, dog))
    .filter(cell => not taken.has(cell))
    .filter(cell => cell.center().minus(entrance.point).dot(entrance.outward()) > 0)
    .min_by(
      cell => (
        distance_squared(cell.center(), entrance.gate),
        distance_squared(cell.center(), entrance.point),
      )
    )
}

fn cells_along(a: Point, b: Point) -> List<Cell> {
  var cells = List<Cell>()
  _ = any_cell_along(a, b, cell => {
    cells.push(cell)
    false
  })

  cells
}

// Returns the marks for the path and its traps. None of them is in a cell that's `taken`.
fn marks(course: Course, steps: [Step], taken: Map<Cell, Char>) -> Map<Cell, Char> {
  var footsteps = Map<Cell, Char>(), arrows = List<(Cell, Char)>(), warnings = List<(Cell, Char)>()
  for step in steps {
    leg = step.leg else continue
    for route in leg.routes {
      free = trail(route.line).filter(((cell, _)) => not taken.has(cell))
      for (cell, _) in free { footsteps[cell] = footstep }
      if free.size > 0 { arrows.push(free[free.size / 2]) }
    }

    for trap in leg.traps {
      dog = course.way_out(step.visit).gate
      if warning_cell(trap.lure, dog, taken) is some(cell) { warnings.push((cell, warning)) }
    }
  }

  Map.of_pairs(footsteps.map((cell, mark) => (cell, mark)) + arrows + warnings)
}

// Returns the map's notes, and then its lines with their numbers. The ground's dots are left out,
// since they'd look like the path.
pub fn draw(map: Sheet, course: Course, steps: [Step]) -> Text {
  var characters = map.characters(), text = ""
  characters.retain((cell, _) => map.symbols.get(cell) is not some(:ground))
  for cell, mark in marks(course, steps, taken: characters) { characters[cell] = mark }

  // The path can go round an obstacle that's on the map's edge, to a column or a row of -1.
  left = characters.keys().map(cell => cell.column).min() else panic("a course has an obstacle")
  lines = sheet.lay_out(characters, left: min(left, 0))
  (some(top), some(bottom)) =
    (lines.keys().min(), lines.keys().max()) else panic("a course has an obstacle")

  for _, note in map.notes { text.add("{note}\n") }
  width = "{bottom + 1}".size
  for row in top..=bottom {
    number = if row < 0 { "" } else { "{row + 1}" }
    text.add("{number.pad_start(width)}: {lines.get(row) else ""}".trim_end())
    text.add("\n")
  }

  text
}
