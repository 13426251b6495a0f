// Which side of an obstacle a number shows.
//
// A number shows a side if three ways of measuring all agree with it:
// 1. At the gates: the number is nearer to where the dog lines up on that side.
// 2. Along a chain: it's at that end, or nearer to it when counted along the chain. A curved
//    tunnel's nearer gate can be across its own wall, at the far end from the number.
// 3. At the mouths: if it's beside both, it's no nearer to the one where the dog would come out.
//    Where they're close together, the nearer gate can be that of the farther mouth.
//
// A bar needs only the first, since its two gates face each other across it. Below, each check
// comes just after its spec.
import ./geometry { Cell, Point, distance_squared }
import ./obstacles { Obstacle, Side }
import ./sheet { Label }

pub spec fn shows_side(label: Label, obstacle: Obstacle, side: Side) -> Bool {
  is_typed_at(label, obstacle, side)
    and is_typed_along(label, obstacle, side)
    and not is_nearer_way_out(label, obstacle, side)
}

// Returns none if the label is unclear. It has to be beside the obstacle.
pub fn shown_by(label: Label, obstacle: Obstacle) -> Side? {
  claim every side: Side { (result == some(side)) == shows_side(label, obstacle, side) }

  Side.all.first_where(side => {
    agrees_at_gates(label, obstacle, side)
      and agrees_along(label, obstacle, side)
      and agrees_at_mouths(label, obstacle, side)
  })
}

// 1. Both ends of the label are nearer to the way in than to the way out.
spec fn is_typed_at(label: Label, obstacle: Obstacle, side: Side) -> Bool {
  way_in = if side is :front { obstacle.front.gate } else { obstacle.back.gate }
  way_out = if side is :front { obstacle.back.gate } else { obstacle.front.gate }
  row = label.start.row
  left = label.start.column
  right = left + label.text.size - 1
  squared_from_cell(row, left, way_in) < squared_from_cell(row, left, way_out)
    and squared_from_cell(row, right, way_in) < squared_from_cell(row, right, way_out)
}

fn agrees_at_gates(label: Label, obstacle: Obstacle, side: Side) -> Bool {
  claim result == is_typed_at(label, obstacle, side)

  (way_in, way_out) = (obstacle.entrance(side).gate, obstacle.entrance(side.opposite()).gate)
  is_nearer(label.start, way_in, than: way_out)
    and is_nearer(Cell { ..label.start, column: label.last_column() }, way_in, than: way_out)
}

// 2. Counting along a chain, the label is at the way in, or nearer to it than to the way out.
spec fn is_typed_along(label: Label, obstacle: Obstacle, side: Side) -> Bool {
  size = obstacle.track.size
  obstacle.kind is :jump | :tyre | :wall
    or reaches_depth(label, obstacle, side, 0)
    or any depth in 0..size {
      reaches_depth(label, obstacle, side, depth) and every later in size - 1 - depth..size {
        not reaches_depth(label, obstacle, side, later)
      }
    }
}

fn agrees_along(label: Label, obstacle: Obstacle, side: Side) -> Bool {
  claim result == is_typed_along(label, obstacle, side)

  if obstacle.kind.is_bar { return true }
  cells = obstacle.track
  from_front = cells.find_where(cell => is_near(label, cell)) else panic("the label is beside it")
  last = cells.find_last_where(cell => is_near(label, cell)) else panic("the label is beside it")
  from_back = cells.size - 1 - last
  (to_way_in, to_way_out) = if side is :front {
    (from_front, from_back)
  } else {
    (from_back, from_front)
  }

  prove reaches_depth(label, obstacle, side, to_way_in)
  prove reaches_depth(label, obstacle, side, cells.size - 1 - to_way_out)

  to_way_in == 0 or to_way_in < to_way_out
}

// 3. The label fails if it's beside both ends of a chain, and one of its characters is nearer to
//    the last cell that the dog runs through than to the first.
pub spec fn is_nearer_way_out(label: Label, obstacle: Obstacle, side: Side) -> Bool {
  opaque

  (some(front), some(back)) = (obstacle.track.first(), obstacle.track.last()) else return false
  (first, last) = if side is :front { (front, back) } else { (back, front) }
  obstacle.kind is not :jump | :tyre | :wall
    and reaches(label, first)
    and reaches(label, last)
    and any column in label.start.column..label.start.column + label.text.size {
      squared_from_cell(label.start.row, column, last.center())
        < squared_from_cell(label.start.row, column, first.center())
    }
}

fn agrees_at_mouths(label: Label, obstacle: Obstacle, side: Side) -> Bool {
  claim result == not is_nearer_way_out(label, obstacle, side)

  if obstacle.kind.is_bar { return true }
  (front, back) = (obstacle.track[0], obstacle.track[obstacle.track.size - 1])
  if not is_near(label, front) or not is_near(label, back) { return true }
  (way_in, way_out) = if side is :front { (front, back) } else { (back, front) }
  for column in label.start.column..label.last_column() + 1 {
    if is_nearer(Cell { ..label.start, column }, way_out.center(), way_in.center()) { return false }
  }

  true
}

// This is the harm that the checks prevent: the dog would run through a chain toward its number.
// That's so if the number is beside the last cell and not the first, or beside nothing in the first
// half.
pub spec fn is_backward(label: Label, obstacle: Obstacle, side: Side) -> Bool {
  size = obstacle.track.size
  obstacle.kind is not :jump | :tyre | :wall
    and (reaches_depth(label, obstacle, side, size - 1)
        and not reaches_depth(label, obstacle, side, 0)
      or every depth in 0..(size + 1) / 2 { not reaches_depth(label, obstacle, side, depth) })
}

// The rest of this file measures from a label.

// Some character of the label is within one line and two columns of the cell.
spec fn reaches(label: Label, cell: Cell) -> Bool {
  -1 <= cell.row - label.start.row <= 1
    and -2 <= cell.column - label.start.column < label.text.size + 2
}

fn is_near(label: Label, cell: Cell) -> Bool {
  (cell.row - label.start.row).abs() <= 1
    and label.start.column - 2 <= cell.column <= label.last_column() + 2
}

// The label is beside the cell that the dog comes to after `depth` others, entering from this side.
spec fn reaches_depth(label: Label, obstacle: Obstacle, side: Side, depth: Int) -> Bool {
  at = if side is :front { depth } else { obstacle.track.size - 1 - depth }
  0 <= at < obstacle.track.size and reaches(label, obstacle.track[at])
}

pub spec fn could_belong(label: Label, obstacle: Obstacle) -> Bool {
  any cell in obstacle.cells { reaches(label, cell) }
}

pub fn is_beside(label: Label, obstacle: Obstacle) -> Bool {
  claim result == could_belong(label, obstacle)

  obstacle.cells.any(cell => is_near(label, cell))
}

// The square of the distance from a cell to a point, in quarter metres.
spec fn squared_from_cell(row: Int, column: Int, point: Point) -> Int {
  opaque

  (point.x - 2 * column) * (point.x - 2 * column) + (point.y - 4 * row) * (point.y - 4 * row)
}

fn is_nearer(cell: Cell, point: Point, than: Point) -> Bool {
  claim result
    == (squared_from_cell(cell.row, cell.column, point)
      < squared_from_cell(cell.row, cell.column, than))

  distance_squared(cell.center(), point) < distance_squared(cell.center(), than)
}
