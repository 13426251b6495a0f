// Follows the shapes that a sheet's symbols make, and turns each into an obstacle.
import ./clashes
import ./crossings { Crossings }
import ./geometry { Cell, Point, midpoint }
import ./letters { has_letter_in_front }
import ./links
import ./obstacles { Entrance, Kind, Obstacle }
import ./problems { Problem, fail_if_any }
import ./sheet { Symbol }

// A sheet's symbols, and how they join up.
type Layout { symbols: read Map<Cell, Symbol>, strokes: Map<Cell, Symbol>, crossings: Crossings }

// Returns the obstacles in reading order.
pub fn recognize(symbols: Map<Cell, Symbol>) -> List<Obstacle> {
  claim if succeeds {
    every obstacle in result { has_letter_in_front(obstacle, symbols) }
  }

  // No tunnel is cut short by a ramp, and nothing runs through anything but a tunnel under one.
  claim if succeeds {
    every obstacle in result { crossings.is_whole(obstacle, result) }
  }

  claim if succeeds { clashes.are_all_apart(result) }

  var layout = Layout { symbols, strokes: letters.strokes_of(symbols), crossings: Crossings() }
  var found = List<(Cell, Obstacle)>(), problems = List<Problem>(), seen = Set<Cell>()

  // The tunnels come last, since they can't be followed until the ramps over them are known.
  starts = symbols.keys().sorted()
  tunnels = starts.filter(cell => symbols[cell] is :tunnel)
  for start in starts.filter(cell => symbols[cell] is not :tunnel | :ground) + tunnels {
    invariant every entry in found { has_letter_in_front(entry.1, symbols) }

    if seen.has(start) { continue }
    cells = layout.connected_cells(start)
    seen.extend(cells)
    obstacle = layout.obstacle_of(cells) catch Problem(problem) {
      problems.push(problem)
      continue
    }

    if obstacle.kind is :ramp { layout.crossings.add_under(layout.strokes, obstacle.cells) }
    found.push((start, obstacle))
  }

  found.sort_by(((start, _)) => start)
  obstacles = found.map(((_, obstacle)) => obstacle)
  fail_if_any(problems + crossings.cut_tunnels(obstacles) + clashes.among(obstacles))
  obstacles
}

// Returns the cells that a shape made of `stroke` goes on to from this one. Only a tunnel goes on
// through a cell that isn't its own.
fn Layout.onward(self, stroke: Symbol, cell: Cell) -> List<Cell> {
  if stroke is :tunnel { @crossings.tunnel_links(@strokes, cell) } else { links.of(@strokes, cell) }
}

// Returns the cells that a shape runs through, in reading order. The first is always its own.
fn Layout.connected_cells(self, start: Cell) -> List<Cell> {
  stroke = @strokes[start]
  var found = Set.of([start]), pending: List<Cell> = [start]
  while pending.pop() is some(cell) {
    for next in @onward(stroke, cell) {
      if not found.has(next) {
        found.add(next)
        pending.push(next)
      }
    }
  }

  found.keys().sorted()
}

// Puts the cells of one shape in order, from one of its ends to the other.
fn Layout.follow(self, cells: [Cell]) -> List<Cell> {
  stroke = @strokes[cells[0]]
  for cell in cells {
    if @crossings.has_two_at(cell) { fail Problem { cell, mistake: :two_crossings } }
    if @onward(stroke, cell).size > 2 { fail Problem { cell, mistake: :fork(@could_be(cells)) } }
  }

  end = cells.first_where(cell => @onward(stroke, cell).size < 2)
    else fail Problem { cell: cells[0], mistake: :ring(@could_be(cells)) }
  var chain: List<Cell> = [end], previous = end, current = end
  while @onward(stroke, current).filter(cell => cell != previous) is [next] {
    chain.push(next)
    previous = current
    current = next
  }

  chain
}

// Returns the kinds that a chain may have been meant as.
fn Layout.could_be(self, chain: [Cell]) -> List<Kind> {
  match @strokes[chain[0]] {
    :tunnel => [:tunnel]
    :ramp => [:ramp]
    :weave => [:weave]
    :plank => letters.kinds_of_planks(@symbols, chain)
    else => panic("a bar can't fork or close")
  }
}

fn Layout.obstacle_of(self, shape: [Cell]) -> Obstacle {
  claim if succeeds { has_letter_in_front(result, @symbols) }

  cells = @follow(shape)
  match @strokes[cells[0]] {
    :level_bar => bar_obstacle(@symbols, cells, across: Point { x: 0, y: 4 })
    :upright_bar => bar_obstacle(@symbols, cells, across: Point { x: 2, y: 0 })
    :rising_bar => bar_obstacle(@symbols, cells, across: Point { x: 2, y: 1 })
    :falling_bar => bar_obstacle(@symbols, cells, across: Point { x: 2, y: -1 })
    :tunnel => Obstacle {
      ..chain_obstacle(:tunnel, cells),
      cells: cells.filter(cell => @symbols[cell] is :tunnel),
    }
    :ramp => chain_obstacle(:ramp, cells)
    :weave => chain_obstacle(:weave, cells)
    :plank | :seesaw | :long_jump => one_way_obstacle(@symbols, cells)
    :tyre | :wall => fail letters.off_middle(@symbols, cells[0])
    :ground => panic("ground isn't a shape")
  }
}

// Returns a seesaw or a long jump, with its letter at the front.
fn one_way_obstacle(symbols: Map<Cell, Symbol>, cells: [Cell]) -> Obstacle {
  claim if succeeds { has_letter_in_front(result, symbols) }

  onward = letters.from_letter(symbols, cells)
  chain_obstacle(letters.kind_of(symbols[onward[0]]), onward)
}

// `across` is at right angles to the bar, and reaches from its middle into the next cell.
fn bar_obstacle(symbols: Map<Cell, Symbol>, cells: [Cell], across: Point) -> Obstacle {
  point = midpoint(cells[0], cells[cells.size - 1])
  Obstacle {
    kind: letters.kind_of_bar(symbols, cells, point),
    cells,
    track: [],
    front: Entrance { point, gate: point.minus(across) },
    back: Entrance { point, gate: point.plus(across) },
  }
}

fn chain_obstacle(kind: Kind, cells: [Cell]) -> Obstacle {
  if cells.size < 2 { fail Problem { cell: cells[0], mistake: :too_short(kind) } }
  if kind is not :tunnel and first_bend(cells) is some(bend) {
    fail Problem { cell: bend, mistake: :bent(kind) }
  }

  Obstacle {
    kind,
    cells,
    track: cells,
    front: mouth(cells[0], inner: cells[1]),
    back: mouth(cells[cells.size - 1], inner: cells[cells.size - 2]),
  }
}

// A mouth faces the way that the chain's last two cells point.
fn mouth(end: Cell, inner: Cell) -> Entrance {
  outside = end.beyond(inner)
  Entrance { point: midpoint(end, outside), gate: outside.center() }
}

fn first_bend(cells: [Cell]) -> Cell? {
  for at in 1..cells.size - 1 {
    if midpoint(cells[at - 1], cells[at + 1]) != cells[at].center() { return cells[at] }
  }

  none
}
