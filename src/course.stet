// Gives each number its obstacle and its side, and puts the visits in order.
import ./geometry { Cell, Point, distance_squared }
import ./letters { runs_from_letter }
import ./obstacles { Entrance, Obstacle, Side }
import ./order { counts_up, is_typed, running_order }
import ./problems { BadMap, Problem, fail_if_any }
import ./shapes
import ./sheet { Label, Sheet }

// `obstacle` is a position in the course's list. The side belongs to the visit and not to the
// obstacle, so an obstacle can be taken both ways.
pub data Visit { obstacle: Size, side: Side }

// `visits` are in the order of their numbers, so number 1 is the first.
pub data Course { obstacles: List<Obstacle>, visits: List<Visit> }

pub fn Course.way_in(self, visit: Visit) -> Entrance {
  spec obstacle = @obstacles[visit.obstacle]
  claim result == if visit.side is :front { obstacle.front } else { obstacle.back }

  @obstacles[visit.obstacle].entrance(visit.side)
}

pub fn Course.way_out(self, visit: Visit) -> Entrance {
  spec obstacle = @obstacles[visit.obstacle]
  claim result == if visit.side is :front { obstacle.back } else { obstacle.front }

  @obstacles[visit.obstacle].entrance(visit.side.opposite())
}

// Returns the dog's line through the visit's obstacle.
pub fn Course.line_through(self, visit: Visit) -> List<Point> {
  @obstacles[visit.obstacle].line_from(visit.side)
}

// Some character of the label is within one line and two columns of the cell.
spec fn reaches(label: Label, cell: Cell) -> Bool {
  -1 <= cell.row - label.start.row <= 1
    and -2 <= cell.column - label.start.column < label.text.size + 2
}

spec fn could_belong(label: Label, obstacle: Obstacle) -> Bool {
  any cell in obstacle.cells { reaches(label, cell) }
}

// The label is beside the cell that the dog comes to after `depth` others, entering from this side.
spec fn reaches_depth(label: Label, obstacle: Obstacle, side: Side, depth: Int) -> Bool {
  at = if side is :front { depth } else { obstacle.track.size - 1 - depth }
  0 <= at < obstacle.track.size and reaches(label, obstacle.track[at])
}

// The dog would run through a chain toward its number. That's so if the number is beside the last
// cell and not the first, or beside nothing in the first half.
spec fn is_backward(label: Label, obstacle: Obstacle, side: Side) -> Bool {
  size = obstacle.track.size
  obstacle.kind is not :jump | :tyre | :wall
    and (reaches_depth(label, obstacle, side, size - 1)
        and not reaches_depth(label, obstacle, side, 0)
      or every depth in 0..(size + 1) / 2 { not reaches_depth(label, obstacle, side, depth) })
}

// The square of the distance from a cell to a point, in quarter metres.
spec fn squared_gap(row: Int, column: Int, point: Point) -> Int {
  opaque

  (point.x - 2 * column) * (point.x - 2 * column) + (point.y - 4 * row) * (point.y - 4 * row)
}

// The label is beside both ends of a chain, and one of its characters is nearer to the last cell
// that the dog runs through than to the first.
spec fn is_nearer_way_out(label: Label, obstacle: Obstacle, side: Side) -> Bool {
  opaque

  (some(front), some(back)) = (obstacle.track.first(), obstacle.track.last()) else return false
  (first, last) = if side is :front { (front, back) } else { (back, front) }
  obstacle.kind is not :jump | :tyre | :wall
    and reaches(label, first)
    and reaches(label, last)
    and any column in label.start.column..label.start.column + label.text.size {
      squared_gap(label.start.row, column, last.center())
        < squared_gap(label.start.row, column, first.center())
    }
}

// Both ends of the label are nearer to the way in than to the way out.
spec fn is_typed_at(label: Label, obstacle: Obstacle, side: Side) -> Bool {
  way_in = if side is :front { obstacle.front.gate } else { obstacle.back.gate }
  way_out = if side is :front { obstacle.back.gate } else { obstacle.front.gate }
  row = label.start.row
  left = label.start.column
  right = left + label.text.size - 1
  squared_gap(row, left, way_in) < squared_gap(row, left, way_out)
    and squared_gap(row, right, way_in) < squared_gap(row, right, way_out)
}

// Counting along a chain, the label is at the way in, or nearer to it than to the way out.
spec fn is_typed_along(label: Label, obstacle: Obstacle, side: Side) -> Bool {
  size = obstacle.track.size
  obstacle.kind is :jump | :tyre | :wall
    or reaches_depth(label, obstacle, side, 0)
    or any depth in 0..size {
      reaches_depth(label, obstacle, side, depth) and every later in size - 1 - depth..size {
        not reaches_depth(label, obstacle, side, later)
      }
    }
}

// A seesaw or a long jump is entered only at its front, which is where its letter is.
spec fn is_way_in(obstacle: Obstacle, side: Side) -> Bool {
  side is :front or obstacle.kind is not :seesaw | :long_jump
}

// The label is beside the visit's obstacle and no other, and on the visit's side of it, which is a
// way in.
spec fn shows(label: Label, obstacles: [Obstacle], visit: Visit) -> Bool {
  visit.obstacle < obstacles.size
    and is_way_in(obstacles[visit.obstacle], visit.side)
    and is_typed_at(label, obstacles[visit.obstacle], visit.side)
    and not is_nearer_way_out(label, obstacles[visit.obstacle], visit.side)
    and is_typed_along(label, obstacles[visit.obstacle], visit.side)
    and every at in 0..obstacles.size {
      could_belong(label, obstacles[at]) == (at == visit.obstacle)
    }
}

spec fn is_ambiguous(label: Label, obstacles: [Obstacle]) -> Bool {
  any second in 0..obstacles.size {
    could_belong(label, obstacles[second])
      and any first in 0..second { could_belong(label, obstacles[first]) }
  }
}

spec fn reports_ambiguity(problem: Problem, label: Label) -> Bool {
  problem.cell == label.start and problem.mistake is :ambiguous(text, _) and text == label.text
}

spec fn is_clear(label: Label, obstacles: [Obstacle]) -> Bool {
  any visit: Visit { shows(label, obstacles, visit) }
}

fn is_near(label: Label, cell: Cell) -> Bool {
  (cell.row - label.start.row).abs() <= 1
    and label.start.column - 2 <= cell.column <= label.last_column() + 2
}

fn is_beside(label: Label, obstacle: Obstacle) -> Bool {
  claim result == could_belong(label, obstacle)

  obstacle.cells.any(cell => is_near(label, cell))
}

// A curved tunnel's nearer gate can be across its own wall, at the far end from the label.
fn agrees_along(label: Label, obstacle: Obstacle, side: Side) -> Bool {
  claim result == is_typed_along(label, obstacle, side)

  if obstacle.kind.is_bar { return true }
  cells = obstacle.track
  from_front = cells.find_where(cell => is_near(label, cell)) else panic("the label is beside it")
  last = cells.find_last_where(cell => is_near(label, cell)) else panic("the label is beside it")
  from_back = cells.size - 1 - last
  (to_way_in, to_way_out) = if side is :front {
    (from_front, from_back)
  } else {
    (from_back, from_front)
  }

  prove reaches_depth(label, obstacle, side, to_way_in)
  prove reaches_depth(label, obstacle, side, cells.size - 1 - to_way_out)

  to_way_in == 0 or to_way_in < to_way_out
}

fn is_nearer(cell: Cell, point: Point, than: Point) -> Bool {
  claim result
    == (squared_gap(cell.row, cell.column, point) < squared_gap(cell.row, cell.column, than))

  distance_squared(cell.center(), point) < distance_squared(cell.center(), than)
}

// Where a tunnel's mouths are close together, the nearer gate can be that of the farther mouth.
fn agrees_at_mouths(label: Label, obstacle: Obstacle, side: Side) -> Bool {
  claim result == not is_nearer_way_out(label, obstacle, side)

  if obstacle.kind.is_bar { return true }
  (front, back) = (obstacle.track[0], obstacle.track[obstacle.track.size - 1])
  if not is_near(label, front) or not is_near(label, back) { return true }
  (way_in, way_out) = if side is :front { (front, back) } else { (back, front) }
  for column in label.start.column..label.last_column() + 1 {
    if is_nearer(Cell { ..label.start, column }, way_out.center(), way_in.center()) { return false }
  }

  true
}

// A jump's two gates face each other across its bar, so the nearer one is on the same side of it.
fn nearer_side(cell: Cell, obstacle: Obstacle) -> Side? {
  spec to_front = squared_gap(cell.row, cell.column, obstacle.front.gate)
  spec to_back = squared_gap(cell.row, cell.column, obstacle.back.gate)
  claim (result is some(:front)) == (to_front < to_back)
  claim (result is some(:back)) == (to_back < to_front)

  front = distance_squared(cell.center(), obstacle.front.gate)
  back = distance_squared(cell.center(), obstacle.back.gate)
  if front < back { :front } else if back < front { :back } else { none }
}

fn visit_of(label: Label, obstacles: [Obstacle]) -> Visit {
  claim if succeeds { shows(label, obstacles, result) }

  // A label that's clear is never refused.
  claim every visit: Visit {
    if shows(label, obstacles, visit) { succeeds }
  }

  claim if is_ambiguous(label, obstacles) {
    fails Problem(problem) and reports_ambiguity(problem, label)
  }

  cell = label.start
  first = obstacles.find_where(obstacle => is_beside(label, obstacle))
    else fail Problem { cell, mistake: :stray(label.text) }
  if obstacles.find_last_where(obstacle => is_beside(label, obstacle)) != first {
    rivals = obstacles
      .filter(obstacle => is_beside(label, obstacle))
      .map(obstacle => obstacle.description())
    fail Problem { cell, mistake: :ambiguous(label.text, rivals) }
  }

  obstacle = obstacles[first]
  last_cell = Cell { ..cell, column: label.last_column() }
  if nearer_side(cell, obstacle) is some(side)
      and nearer_side(last_cell, obstacle) == side
      and agrees_along(label, obstacle, side)
      and agrees_at_mouths(label, obstacle, side) {
    if obstacle.kind.is_one_way and side is :back {
      fail Problem { cell, mistake: :wrong_end(label.text, obstacle.description()) }
    }

    return Visit { obstacle: first, side }
  }

  fail Problem { cell, mistake: :unclear_side(label.text, obstacle.description()) }
}

// Returns the visit that each label shows.
fn visits_of(labels: [Label], obstacles: [Obstacle]) -> List<Visit> {
  claim if succeeds {
    result.size == labels.size
      and every at in 0..labels.size { shows(labels[at], obstacles, result[at]) }
  }

  claim if every label in labels { is_clear(label, obstacles) } { succeeds }
  claim every label in labels {
    if is_ambiguous(label, obstacles) {
      fails BadMap(bad) and any problem in bad.problems { reports_ambiguity(problem, label) }
    }
  }

  var visits = List<Visit>(), problems = List<Problem>()
  for done, label in labels {
    invariant if every other in labels { is_clear(other, obstacles) } { problems.is_empty() }
    invariant every at in 0..done {
      if is_ambiguous(labels[at], obstacles) {
        any problem in problems { reports_ambiguity(problem, labels[at]) }
      }
    }

    invariant if problems.is_empty() {
      visits.size == done and every at in 0..done { shows(labels[at], obstacles, visits[at]) }
    }

    visit = visit_of(label, obstacles) catch Problem(problem) {
      problems.push(problem)
      continue
    }

    visits.push(visit)
  }

  fail_if_any(problems)
  visits
}

pub fn read(sheet: Sheet) -> Course {
  // Every number on the map is beside just one obstacle. The visit with that number is to that
  // obstacle, from the side where the number is typed, whatever other visits it has.
  claim if succeeds {
    every label in sheet.labels {
      every number in label.numbers {
        number <= result.visits.size and shows(label, result.obstacles, result.visits[number - 1])
      }
    }
  }

  // However a tunnel curves, a number at one end of it never sends the dog in at the other.
  claim if succeeds {
    every label in sheet.labels {
      every number in label.numbers {
        visit = result.visits[number - 1]
        not is_backward(label, result.obstacles[visit.obstacle], visit.side)
      }
    }
  }

  // Nor does a number that's beside both mouths send the dog in at the one that's farther from it,
  // whichever of its characters that's measured from.
  claim if succeeds {
    every label in sheet.labels {
      every number in label.numbers {
        visit = result.visits[number - 1]
        not is_nearer_way_out(label, result.obstacles[visit.obstacle], visit.side)
      }
    }
  }

  // The dog steps onto a seesaw or a long jump where its letter is typed, and off at the other end.
  claim if succeeds {
    every visit in result.visits {
      obstacle = result.obstacles[visit.obstacle]
      if obstacle.kind is :seesaw | :long_jump {
        runs_from_letter(result.way_in(visit), result.way_out(visit), obstacle, sheet.symbols)
      }
    }
  }

  // There's no visit beyond those, and the obstacles are all that the map shows.
  claim if succeeds {
    shapes.recognize(sheet.symbols) returns recognized
      and result.obstacles == recognized
      and every at in 0..result.visits.size { is_typed(at + 1, sheet.labels) }
  }

  // Once the shapes are sound, every number that could belong to two of them is reported as such.
  claim if shapes.recognize(sheet.symbols) returns recognized {
    every label in sheet.labels {
      if is_ambiguous(label, recognized) {
        fails BadMap(bad) and any problem in bad.problems { reports_ambiguity(problem, label) }
      }
    }
  }

  // A map whose numbers are all clear and count up from 1 is never refused.
  claim if shapes.recognize(sheet.symbols) returns recognized
      and counts_up(sheet.labels)
      and every label in sheet.labels { is_clear(label, recognized) } {
    succeeds
  }

  found = shapes.recognize(sheet.symbols)
  visits = visits_of(sheet.labels, found)
  Course { obstacles: found, visits: running_order(sheet.labels).map(at => visits[at]) }
}
