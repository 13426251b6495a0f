// Recognizes the obstacles among a sheet's symbols.
import ./geometry { Cell, Point, midpoint }
import ./problems { Problem, fail_if_any }
import ./sheet { Symbol }

pub type Kind = jump | tunnel | ramp | weave

// One of the two ways in or out: a face of a jump, a mouth of a tunnel or an end of a ramp.
// `point` is where the obstacle begins. `gate` is just outside it, where the dog lines up.
pub data Entrance { point: Point, gate: Point }

pub type Side = front | back

// `cells` run from one end of the shape to the other. Which side is the front means nothing, except
// that a tunnel's or a ramp's is at its first cell.
pub data Obstacle { kind: Kind, cells: List<Cell>, front: Entrance, back: Entrance }

// The way that a dog faces as it leaves by this entrance.
pub fn Entrance.outward(self) -> Point { @gate.minus(@point) }

// Returns an entrance that faces the same way, in the middle of this cell.
pub fn Entrance.moved_to(self, cell: Cell) -> Entrance {
  Entrance { point: cell.center(), gate: cell.center().plus(@outward()) }
}

pub fn Side.opposite(self) -> Side {
  if self is :front { :back } else { :front }
}

pub fn Obstacle.entrance(self, side: Side) -> Entrance {
  if side is :front { @front } else { @back }
}

// Returns the dog's line through the obstacle, when it enters from this side.
pub fn Obstacle.line_from(self, side: Side) -> List<Point> {
  if @kind is :jump { return [@front.point] }
  line = [@front.point] + @cells.map(cell => cell.center()) + [@back.point]
  if side is :front { line } else { line.reversed() }
}

// The cell that comes first in reading order, by which messages name the obstacle.
pub fn Obstacle.top_left(self) -> Cell { @cells.min() else panic("an obstacle has a cell") }

// The cell that a reader should look at to find this side's entrance.
pub fn Obstacle.cell_at(self, side: Side) -> Cell {
  if @kind is :jump {
    @top_left()
  } else if side is :front {
    @cells[0]
  } else {
    @cells[@cells.size - 1]
  }
}

pub fn Obstacle.description(self) -> Text { "the {@kind.name} at {@top_left().place()}" }

// Returns the obstacles in reading order.
pub fn recognize(symbols: Map<Cell, Symbol>) -> List<Obstacle> {
  var obstacles = List<Obstacle>(), problems = List<Problem>(), seen = Set<Cell>()
  for start in symbols.keys().sorted() {
    if seen.has(start) or symbols[start] is :ground { continue }
    cells = connected_cells(symbols, start)
    seen.extend(cells)
    obstacle = obstacle_of(symbols, cells) catch Problem(problem) {
      problems.push(problem)
      continue
    }

    obstacles.push(obstacle)
  }

  fail_if_any(problems)
  obstacles
}

// Returns the neighbors that carry on the shape at `cell`.
fn links(symbols: Map<Cell, Symbol>, cell: Cell) -> List<Cell> {
  symbol = symbols[cell]
  neighbors: List<Cell> = match symbol {
    :ground => []
    :level_bar => [cell.shifted(0, -1), cell.shifted(0, 1)]
    :upright_bar => [cell.shifted(-1, 0), cell.shifted(1, 0)]
    :rising_bar => [cell.shifted(-1, 1), cell.shifted(1, -1)]
    :falling_bar => [cell.shifted(-1, -1), cell.shifted(1, 1)]
    :tunnel | :ramp | :weave => chain_neighbors(symbols, cell)
  }

  neighbors.filter(neighbor => symbols.get(neighbor) == symbol)
}

// A chain can go on in any direction. But where it turns a square corner, the diagonal across that
// corner isn't a second way through.
fn chain_neighbors(symbols: Map<Cell, Symbol>, cell: Cell) -> List<Cell> {
  var neighbors =
    [(-1, 0), (1, 0), (0, -1), (0, 1)].map(((rows, columns)) => cell.shifted(rows, columns))
  for (rows, columns) in [(-1, -1), (-1, 1), (1, -1), (1, 1)] {
    corners = [cell.shifted(rows, 0), cell.shifted(0, columns)]
    if corners.all(corner => symbols.get(corner) != symbols[cell]) {
      neighbors.push(cell.shifted(rows, columns))
    }
  }

  neighbors
}

fn connected_cells(symbols: Map<Cell, Symbol>, start: Cell) -> List<Cell> {
  var found = Set.of([start]), pending: List<Cell> = [start]
  while pending.pop() is some(cell) {
    for next in links(symbols, cell) {
      if not found.has(next) {
        found.add(next)
        pending.push(next)
      }
    }
  }

  found.keys().sorted()
}

// Puts the cells of one shape in order, from one of its ends to the other.
fn follow(symbols: Map<Cell, Symbol>, cells: [Cell], name: Text?) -> List<Cell> {
  if cells.first_where(cell => links(symbols, cell).size > 2) is some(fork) {
    fail Problem { cell: fork, mistake: :fork(name) }
  }

  end = cells.first_where(cell => links(symbols, cell).size < 2)
    else fail Problem { cell: cells[0], mistake: :ring(name) }
  var chain: List<Cell> = [end], previous = end, current = end
  while links(symbols, current).filter(cell => cell != previous) is [next] {
    chain.push(next)
    previous = current
    current = next
  }

  chain
}

// Returns what a mistake in this shape calls it.
fn name_of(symbols: Map<Cell, Symbol>, shape: [Cell]) -> Text? {
  if symbols[shape[0]] is :weave { "weave" } else { none }
}

fn obstacle_of(symbols: Map<Cell, Symbol>, shape: [Cell]) -> Obstacle {
  name = name_of(symbols, shape)
  cells = follow(symbols, shape, name)
  match symbols[cells[0]] {
    :level_bar => jump(cells, across: Point { x: 0, y: 4 })
    :upright_bar => jump(cells, across: Point { x: 2, y: 0 })
    :rising_bar => jump(cells, across: Point { x: 2, y: 1 })
    :falling_bar => jump(cells, across: Point { x: 2, y: -1 })
    :tunnel => chain_obstacle(:tunnel, cells, name)
    :ramp => chain_obstacle(:ramp, cells, name)
    :weave => chain_obstacle(:weave, cells, name)
    :ground => panic("ground isn't a shape")
  }
}

// `across` is at right angles to the bar, and reaches from its middle into the next cell.
fn jump(cells: [Cell], across: Point) -> Obstacle {
  point = midpoint(cells[0], cells[cells.size - 1])
  Obstacle {
    kind: :jump,
    cells,
    front: Entrance { point, gate: point.minus(across) },
    back: Entrance { point, gate: point.plus(across) },
  }
}

fn chain_obstacle(kind: Kind, cells: [Cell], name: Text?) -> Obstacle {
  if cells.size < 2 { fail Problem { cell: cells[0], mistake: :too_short(name) } }
  if kind is not :tunnel and first_bend(cells) is some(bend) {
    fail Problem { cell: bend, mistake: :bent(name) }
  }

  Obstacle {
    kind,
    cells,
    front: mouth(cells[0], inner: cells[1]),
    back: mouth(cells[cells.size - 1], inner: cells[cells.size - 2]),
  }
}

// A mouth faces the way that the chain's last two cells point.
fn mouth(end: Cell, inner: Cell) -> Entrance {
  outside = end.shifted(end.row - inner.row, end.column - inner.column)
  Entrance { point: midpoint(end, outside), gate: outside.center() }
}

fn first_bend(cells: [Cell]) -> Cell? {
  for at in 1..cells.size - 1 {
    if midpoint(cells[at - 1], cells[at + 1]) != cells[at].center() { return cells[at] }
  }

  none
}
