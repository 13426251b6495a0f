// Slow, plain versions of the geometry, which share no code with the real ones.
import ./geometry { Cell, Point }
import ./obstacles { Entrance, Obstacle, Side }

// A line misses a box only if it's wholly beside, above or below it, or has all four of the box's
// corners on one side.
pub fn touches(a: Point, b: Point, cell: Cell) -> Bool {
  (left, right) = (2 * cell.column - 1, 2 * cell.column + 1)
  (top, bottom) = (4 * cell.row - 2, 4 * cell.row + 2)
  if max(a.x, b.x) < left or min(a.x, b.x) > right { return false }
  if max(a.y, b.y) < top or min(a.y, b.y) > bottom { return false }
  sides = [(left, top), (right, top), (left, bottom), (right, bottom)].map(
    ((x, y)) => (b.x - a.x) * (y - a.y) - (b.y - a.y) * (x - a.x)
  )
  not (sides.all(side => side > 0) or sides.all(side => side < 0))
}

// Whether a dog can get from a to b by steps between free cells that share an edge. It floods the
// cells from -1 to `size` in both directions.
pub fn is_reachable(filled: [Cell], a: Point, b: Point, size: Int) -> Bool {
  var reached = Set<Cell>()
  var pending: List<Cell> = [Cell { row: (a.y + 2).floor_div(4), column: (a.x + 1).floor_div(2) }]
  while pending.pop() is some(cell) {
    if not (-1 <= cell.row <= size and -1 <= cell.column <= size) { continue }
    if reached.has(cell) or filled.has(cell) { continue }
    if touches(b, b, cell) { return true }
    reached.add(cell)
    for (rows, columns) in [(0, 1), (0, -1), (1, 0), (-1, 0)] {
      pending.push(Cell { row: cell.row + rows, column: cell.column + columns })
    }
  }

  false
}

pub const meter = 1_000_000_000_000
pub const degree = 1_000_000_000

// Each straight part is written as a multiple of the simplest root that it can be, as √20 is 2√5.
// Only that root is rounded, so two lines that are equally long get exactly the same answer.
pub fn length(line: [Point]) -> Int {
  var total = 0
  for at in 1..line.size {
    (x, y) = (line[at].x - line[at - 1].x, line[at].y - line[at - 1].y)
    square = x * x + y * y
    if square == 0 { continue }
    var multiple = square.isqrt()
    while square % (multiple * multiple) != 0 { multiple -= 1 }
    root = F64(square / (multiple * multiple)).sqrt() * F64(meter / 4)
    total += multiple * (root.round().to_int() else panic("a root is finite"))
  }

  total
}

// What a compass shows on the way from a to b, in degrees clockwise from the top of the map.
fn bearing(a: Point, b: Point) -> F64 { F64(b.x - a.x).atan2(F64(a.y - b.y)).to_degrees() }

// The turn from one bearing to another, to the right, where `degree` is one degree.
fn swing(from: F64, to: F64) -> Int {
  angle = ((to - from) * F64(degree)).round().to_int() else panic("a bearing is finite")
  180 * degree - (180 * degree - angle).floor_mod(360 * degree)
}

// Returns the swing at every whole point along the line, which is 0 where it runs straight on. So
// of two lines, the one that's on the left where they part has the lower list.
pub fn steering(line: [Point]) -> List<Int> {
  var bearings = List<F64>(), found = List<Int>()
  for at in 1..line.size {
    steps = (line[at].x - line[at - 1].x).abs().gcd((line[at].y - line[at - 1].y).abs())
    for _ in 0..steps { bearings.push(bearing(line[at - 1], line[at])) }
  }

  for at in 1..bearings.size { found.push(swing(bearings[at - 1], bearings[at])) }
  found
}

// Returns the swing at each place where the line bends.
pub fn swings(line: [Point]) -> List<Int> { steering(line).filter(angle => angle != 0) }

// Whether the dog would be tempted by this entrance of `obstacles[owner]`.
fn is_tempting(obstacles: [Obstacle], way_out: Entrance, owner: Int, entrance: Entrance) -> Bool {
  if not (0 < length([way_out.point, entrance.point]) <= 8 * meter) { return false }
  toward = bearing(way_out.point, entrance.point)
  if swing(bearing(way_out.point, way_out.gate), toward).abs() > 30 * degree { return false }
  if swing(toward, bearing(entrance.gate, entrance.point)).abs() >= 90 * degree { return false }
  var touching = 0
  for at, obstacle in obstacles {
    for cell in obstacle.cells {
      if touches(way_out.gate, entrance.gate, cell) { return false }
      if at != owner and touches(entrance.gate, entrance.point, cell) { touching += 1 }
    }
  }

  // One that's straight in front has hidden the gate, so these are at the sides of a slanted end.
  if obstacles[owner].kind is :jump | :tyre | :wall { touching == 0 } else { touching < 2 }
}

// Returns the place where this side of `obstacles[owner]` tempts the dog, as rule 6 has it.
pub fn lure(obstacles: [Obstacle], way_out: Entrance, owner: Int, side: Side) -> Entrance? {
  obstacle = obstacles[owner]
  if obstacle.kind is :seesaw and side is :back { return none }
  middle = if side is :front { obstacle.front } else { obstacle.back }
  var places = List<Entrance>()
  if obstacle.kind is :jump | :wall {
    (across, down) = (middle.gate.x - middle.point.x, middle.gate.y - middle.point.y)
    for cell in obstacle.cells.sorted() {
      (x, y) = (2 * cell.column, 4 * cell.row)
      places.push(Entrance { point: Point { x, y }, gate: Point { x: x + across, y: y + down } })
    }
  }

  // The sort is stable, so equally near characters stay in reading order.
  places.sort_by(place => length([way_out.point, place.point]))
  ([middle] + places).first_where(place => is_tempting(obstacles, way_out, owner, place))
}
