// Follows the shapes that a sheet's symbols make, and turns each into an obstacle.
import ./conflicts
import ./geometry { Cell, Point, midpoint }
import ./letters { has_letter_in_front }
import ./obstacles { Entrance, Kind, Obstacle }
import ./problems { Problem, fail_if_any }
import ./sheet { Symbol }

// A tunnel passes under a ramp's character, between two of its own.
type Crossing { under: Cell, mouths: List<Cell> }

// A sheet's symbols, and how they join up. Each crossing is listed at all three of its characters.
type Layout {
  symbols: read Map<Cell, Symbol>,
  strokes: Map<Cell, Symbol>,
  crossings: Map<Cell, List<Crossing>> = Map(),
}

// Returns the obstacles in reading order.
pub fn recognize(symbols: Map<Cell, Symbol>) -> List<Obstacle> {
  claim if succeeds {
    every obstacle in result { has_letter_in_front(obstacle, symbols) }
  }

  // No tunnel is cut short by a ramp, and nothing runs through anything but a tunnel under one.
  claim if succeeds {
    every obstacle in result { conflicts.is_whole(obstacle, result) }
  }

  claim if succeeds { conflicts.are_all_apart(result) }

  var layout = Layout { symbols, strokes: letters.strokes_of(symbols) }
  var found = List<(Cell, Obstacle)>(), problems = List<Problem>(), seen = Set<Cell>()

  // The tunnels come last, since they can't be followed until the ramps over them are known.
  starts = symbols.keys().sorted()
  tunnels = starts.filter(cell => symbols[cell] is :tunnel)
  for start in starts.filter(cell => symbols[cell] is not :tunnel | :ground) + tunnels {
    invariant every entry in found { has_letter_in_front(entry.1, symbols) }

    if seen.has(start) { continue }
    cells = layout.connected_cells(start)
    seen.extend(cells)
    obstacle = layout.obstacle_of(cells) catch Problem(problem) {
      problems.push(problem)
      continue
    }

    if obstacle.kind is :ramp { layout.add_crossings(obstacle.cells) }
    found.push((start, obstacle))
  }

  found.sort_by(((start, _)) => start)
  obstacles = found.map(((_, obstacle)) => obstacle)
  fail_if_any(problems + conflicts.cut_tunnels(obstacles) + conflicts.clashes(obstacles))
  obstacles
}

// Returns the neighbors that carry on the shape at `cell`.
fn links(strokes: Map<Cell, Symbol>, cell: Cell) -> List<Cell> {
  symbol = strokes[cell]
  neighbors: List<Cell> = match symbol {
    :ground | :tyre | :wall => []
    :level_bar => [cell.shifted(0, -1), cell.shifted(0, 1)]
    :upright_bar => [cell.shifted(-1, 0), cell.shifted(1, 0)]
    :rising_bar => [cell.shifted(-1, 1), cell.shifted(1, -1)]
    :falling_bar => [cell.shifted(-1, -1), cell.shifted(1, 1)]
    :tunnel | :ramp | :weave | :plank | :seesaw | :long_jump => chain_neighbors(strokes, cell)
  }

  neighbors.filter(neighbor => strokes.get(neighbor) == symbol)
}

// A chain can go on in any direction. But where it turns a square corner, the diagonal across that
// corner isn't a second way through.
fn chain_neighbors(strokes: Map<Cell, Symbol>, cell: Cell) -> List<Cell> {
  var neighbors =
    [(-1, 0), (1, 0), (0, -1), (0, 1)].map(((rows, columns)) => cell.shifted(rows, columns))
  for (rows, columns) in [(-1, -1), (-1, 1), (1, -1), (1, 1)] {
    corners = [cell.shifted(rows, 0), cell.shifted(0, columns)]
    if corners.all(corner => strokes.get(corner) != strokes[cell]) {
      neighbors.push(cell.shifted(rows, columns))
    }
  }

  neighbors
}

// Joins the pieces of tunnel that pass under this ramp, anywhere but at its ends.
fn Layout.add_crossings(edit self, ramp: [Cell]) {
  ramp_cells = Set.of(ramp)
  for under in ramp[1..ramp.size - 1] {
    for (rows, columns) in [(0, 1), (1, 0), (1, -1), (1, 1)] {
      mouths = [under.shifted(-rows, -columns), under.shifted(rows, columns)]
      if not mouths.all(cell => leads_under(@strokes, cell, ramp_cells)) { continue }
      for cell in [under, mouths[0], mouths[1]] {
        @crossings.get_or_insert(cell, []).push(Crossing { under, mouths })
      }
    }
  }
}

// Whether the cell is an `o` that's alone, or is a mouth that faces a character of the ramp.
fn leads_under(strokes: Map<Cell, Symbol>, cell: Cell, ramp: Set<Cell>) -> Bool {
  strokes.get(cell) is some(:tunnel) and match links(strokes, cell) {
    [] => true
    [inner] => ramp.has(cell.beyond(inner))
    else => false
  }
}

// Returns the cells that a shape made of `stroke` goes on to from this one. Only a tunnel goes on
// through a cell that isn't its own.
fn Layout.onward(self, stroke: Symbol, cell: Cell) -> List<Cell> {
  if stroke is not :tunnel { return links(@strokes, cell) }
  crossings = @crossings.get(cell) else return links(@strokes, cell)
  if @strokes[cell] is :ramp {
    crossings.flat_map(crossing => crossing.mouths)
  } else {
    links(@strokes, cell) + crossings.map(crossing => crossing.under)
  }
}

// Returns the cells that a shape runs through, in reading order. The first is always its own.
fn Layout.connected_cells(self, start: Cell) -> List<Cell> {
  stroke = @strokes[start]
  var found = Set.of([start]), pending: List<Cell> = [start]
  while pending.pop() is some(cell) {
    for next in @onward(stroke, cell) {
      if not found.has(next) {
        found.add(next)
        pending.push(next)
      }
    }
  }

  found.keys().sorted()
}

// Puts the cells of one shape in order, from one of its ends to the other.
fn Layout.follow(self, cells: [Cell], name: Text?) -> List<Cell> {
  stroke = @strokes[cells[0]]
  for cell in cells {
    if @crossings.get(cell) is some([_, _, ..]) { fail Problem { cell, mistake: :two_crossings } }
    if @onward(stroke, cell).size > 2 { fail Problem { cell, mistake: :fork(name) } }
  }

  end = cells.first_where(cell => @onward(stroke, cell).size < 2)
    else fail Problem { cell: cells[0], mistake: :ring(name) }
  var chain: List<Cell> = [end], previous = end, current = end
  while @onward(stroke, current).filter(cell => cell != previous) is [next] {
    chain.push(next)
    previous = current
    current = next
  }

  chain
}

// Returns what a mistake in this shape calls it.
fn name_of(symbols: Map<Cell, Symbol>, shape: [Cell]) -> Text? {
  match symbols[shape[0]] {
    :weave => "weave"
    :plank | :seesaw | :long_jump => letters.plank_name(symbols, shape)
    else => none
  }
}

fn Layout.obstacle_of(self, shape: [Cell]) -> Obstacle {
  claim if succeeds { has_letter_in_front(result, @symbols) }

  name = name_of(@symbols, shape)
  cells = @follow(shape, name)
  match @strokes[cells[0]] {
    :level_bar => bar_obstacle(@symbols, cells, across: Point { x: 0, y: 4 })
    :upright_bar => bar_obstacle(@symbols, cells, across: Point { x: 2, y: 0 })
    :rising_bar => bar_obstacle(@symbols, cells, across: Point { x: 2, y: 1 })
    :falling_bar => bar_obstacle(@symbols, cells, across: Point { x: 2, y: -1 })
    :tunnel => Obstacle {
      ..chain_obstacle(:tunnel, cells, name),
      cells: cells.filter(cell => @symbols[cell] is :tunnel),
    }
    :ramp => chain_obstacle(:ramp, cells, name)
    :weave => chain_obstacle(:weave, cells, name)
    :plank | :seesaw | :long_jump => one_way_obstacle(@symbols, cells)
    :tyre | :wall => fail letters.off_middle(@symbols, cells[0])
    :ground => panic("ground isn't a shape")
  }
}

// Returns a seesaw or a long jump, with its letter at the front.
fn one_way_obstacle(symbols: Map<Cell, Symbol>, cells: [Cell]) -> Obstacle {
  claim if succeeds { has_letter_in_front(result, symbols) }

  onward = letters.from_letter(symbols, cells)
  chain_obstacle(letters.kind_of(symbols[onward[0]]), onward, letters.plank_name(symbols, cells))
}

// `across` is at right angles to the bar, and reaches from its middle into the next cell.
fn bar_obstacle(symbols: Map<Cell, Symbol>, cells: [Cell], across: Point) -> Obstacle {
  point = midpoint(cells[0], cells[cells.size - 1])
  Obstacle {
    kind: letters.kind_of_bar(symbols, cells, point),
    cells,
    track: [],
    front: Entrance { point, gate: point.minus(across) },
    back: Entrance { point, gate: point.plus(across) },
  }
}

fn chain_obstacle(kind: Kind, cells: [Cell], name: Text?) -> Obstacle {
  if cells.size < 2 { fail Problem { cell: cells[0], mistake: :too_short(name) } }
  if kind is not :tunnel and first_bend(cells) is some(bend) {
    fail Problem { cell: bend, mistake: :bent(name) }
  }

  Obstacle {
    kind,
    cells,
    track: cells,
    front: mouth(cells[0], inner: cells[1]),
    back: mouth(cells[cells.size - 1], inner: cells[cells.size - 2]),
  }
}

// A mouth faces the way that the chain's last two cells point.
fn mouth(end: Cell, inner: Cell) -> Entrance {
  outside = end.beyond(inner)
  Entrance { point: midpoint(end, outside), gate: outside.center() }
}

fn first_bend(cells: [Cell]) -> Cell? {
  for at in 1..cells.size - 1 {
    if midpoint(cells[at - 1], cells[at + 1]) != cells[at].center() { return cells[at] }
  }

  none
}
