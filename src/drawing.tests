import ./helpers { pairs, walked }
import ./maps
import ./models

fn drawn(text: Str) -> Text {
  (numbered, steps) = walked(text)
  draw(sheet.read(text), numbered, steps)
}

test "the path replaces the ground's dots, and leaves the numbers and notes" {
  expect drawn("; Räka\n1 |       2 |\n. . . . . . .") == "; Räka\n2: 1 |....>..2.|\n"
}

test "both ways round are drawn, even off the edge of the map" {
  expect drawn("1,2\n---") == """
    1: .1,2.
    2: .---.
    3: ^...^

    """
  expect drawn("1,2 |") == """
     :    .<.
    1: 1,2.|.
    2:    .<.

    """
}

test "a trap is marked in front of its entrance" {
  expect drawn("1 |       3|\n\n\n\n      2 |").lines()[0] == "1: 1 |.     !3|"
}

test "a trap is marked on the dog's side of a slanted bar, and in front of a slanted mouth" {
  expect drawn("1 |       /\n         /\n\n2 |").lines()[..2] == ["1: 1 |.     !/", "2:   .      /"]
  expect drawn("         | 1\n o\no\n         | 2").lines()[..2]
    == ["1:   !     .| 1", "2:  o       ."]
}

test "a trap that's seen edge on is marked, though a number is at its gate" {
  expect drawn("3#\n  #\n\n\n  1|     2|\n\n\n  4|").lines()[4] == "4:   !       .."
}

test "of two equally near characters of a bar, the first in reading order is marked" {
  expect drawn("| 2  1\n     --\n\n     ----------").lines()[2].find('!') == "3: ".size + 5
  expect drawn("          1  2 |\n         --\n\n ----------").lines()[2].find('!')
    == "3: ".size + 9
  expect drawn("2 |\n\n1 |     |\n  |     |{"\n        |".repeat(5)}").lines()[2].ends_with("!|")
}

test "each of several traps is marked" {
  expect drawn("              ####\n1 |\n          ooo\n2 |") == """
    1:              !####
    2: 1 |.
    3:  .<.     !ooo
    4: 2.|

    """
}

test "a path off the left edge moves every line over, and the lines' numbers line up" {
  expect drawn("{"\n".repeat(5)} 1\n---\n\n---\n 2").lines()
    == [" 6:   1", " 7:  ---", " 8: ..!..", " 9: v---v", "10: ..2.."]
}

test "a jump that's taken there and back has an arrow for the way back" {
  expect drawn("1 | 2") == "1: 1 |<2\n"
}

test "a line that the path doesn't reach is left empty" {
  expect drawn("1 |\n\n\n   ---") == "1: 1 |\n2:\n3:\n4:    ---\n"
}

// Reads a drawing of a map that has no notes back into its cells.
fn cells_of(picture: Str, map: Sheet) -> Map<Cell, u8> {
  var cells = Map<Cell, u8>()
  for line in picture.lines() {
    (number, rest) = line.cut(':')
    row = (number.trim().to_int() else 0) - 1
    for column, byte in (rest else "").bytes {
      if byte != ' ' { cells[Cell { row, column }] = byte }
    }
  }

  // The lines are moved over by their margin, and by any path that's off the map's left edge.
  first_drawn = cells.keys().filter(cell => not ".!<>^v".has(cells[cell])).min()
  (some(moved), some(typed)) = (first_drawn, map.characters().keys().min()) else panic("no map")
  Map.of_pairs(cells.map((cell, byte) => (cell.shifted(0, typed.column - moved.column), byte)))
}

// Whether a footstep or an arrow suits the run from a to b.
fn suits(mark: u8, a: Point, b: Point) -> Bool {
  (across, down) = (b.x - a.x, b.y - a.y)
  match mark {
    '>' => across >= down.abs()
    '<' => -across >= down.abs()
    'v' => down > across.abs()
    '^' => -down > across.abs()
    else => mark == '.'
  }
}

// Whether the cell is on the way from the dog to the entrance, with its middle on the dog's side.
fn is_before(cell: Cell, lure: [(Point, Point)]) -> Bool {
  (entrance, gate) = lure[0]
  (x, y) = (2 * cell.column - entrance.x, 4 * cell.row - entrance.y)
  x * (gate.x - entrance.x) + y * (gate.y - entrance.y) > 0
    and lure.any(((a, b)) => models.touches(a, b, cell))
}

// Returns the empty cells of a map whose lines are equally long, and those just off its edges.
fn free_cells(text: Str) -> List<Cell> {
  (lines, typed) = (text.lines(), sheet.read(text).characters())
  var cells = List<Cell>()
  for row in -1..=lines.size {
    for column in -1..=lines[0].size { cells.push(Cell { row, column }) }
  }

  cells.filter(cell => not typed.has(cell))
}

// Each row and each column whose middle the line crosses has something in a cell that it touches.
fn is_unbroken(a: Point, b: Point, cells: [Cell]) -> Bool {
  touched = cells.filter(cell => models.touches(a, b, cell))
  for row in min(a.y, b.y).ceil_div(4)..=max(a.y, b.y).floor_div(4) {
    if not touched.any(cell => cell.row == row) { return false }
  }

  for column in min(a.x, b.x).ceil_div(2)..=max(a.x, b.x).floor_div(2) {
    if not touched.any(cell => cell.column == column) { return false }
  }

  true
}

test "a generated map's drawing shows the whole path and each trap, and nothing else" (seed: u32) {
  for text in [
    maps.tidy_map(seed).0,
    maps.cramped_map(seed),
    maps.barred_map(seed),
    maps.mixed_map(seed),
  ] {
    map = sheet.read(text)
    (numbered, steps) = walked(text)
    var marks = cells_of(draw(map, numbered, steps), map)
    filled = marks.keys()
    for cell, character in map.characters() {
      expect marks.swap_remove(cell).map(byte => Char(byte)) == character
    }

    var path = List<(Point, Point)>(), lures = List<List<(Point, Point)>>()
    for step in steps {
      leg = step.leg else continue
      for route in leg.routes { path.append(pairs(route.line).filter(((a, b)) => a != b)) }
      way_out = numbered.way_out(step.visit)
      for trap in leg.traps {
        entrance = models.lure(numbered.obstacles, way_out, trap.visit.obstacle, trap.visit.side)
          else panic("a trap tempts the dog")
        lures.push(pairs([entrance.point, entrance.gate, way_out.gate]))
      }
    }

    for cell, mark in marks {
      if mark == '!' {
        expect lures.any(lure => is_before(cell, lure))
      } else {
        expect path.any(((a, b)) => models.touches(a, b, cell) and suits(mark, a, b))
      }
    }

    for (a, b) in path { expect is_unbroken(a, b, filled) }

    // A trap goes unmarked only if the map's own characters leave no room on the way to it.
    warnings = marks.keys().filter(cell => marks[cell] == '!')
    free = free_cells(text)
    for lure in lures {
      expect warnings.any(cell => is_before(cell, lure)) == free.any(cell => is_before(cell, lure))
    }
  }
}
