// A crossing is where a tunnel runs under a ramp, as `o#o` in a straight line.
import ./geometry { Cell, Point }
import ./links
import ./obstacles { Obstacle, Side }
import ./problems { Problem }
import ./sheet { Symbol }

// A tunnel passes under a ramp's character, between two of its own.
type Crossing { under: Cell, mouths: List<Cell> }

// Each crossing is listed at all three of its characters.
pub type Crossings { by_cell: Map<Cell, List<Crossing>> }

pub fn Crossings.new() -> Crossings { Crossings { by_cell: Map() } }

// Joins the pieces of tunnel that pass under this ramp, anywhere but at its ends.
pub fn Crossings.add_under(edit self, strokes: Map<Cell, Symbol>, ramp: [Cell]) {
  ramp_cells = Set.of(ramp)
  for under in ramp[1..ramp.size - 1] {
    for (rows, columns) in [(0, 1), (1, 0), (1, -1), (1, 1)] {
      mouths = [under.shifted(-rows, -columns), under.shifted(rows, columns)]
      if not mouths.all(cell => leads_under(strokes, cell, ramp_cells)) { continue }
      for cell in [under, mouths[0], mouths[1]] {
        @by_cell.get_or_insert(cell, []).push(Crossing { under, mouths })
      }
    }
  }
}

// Whether the cell is an `o` that's alone, or is a mouth that faces a character of the ramp.
fn leads_under(strokes: Map<Cell, Symbol>, cell: Cell, ramp: Set<Cell>) -> Bool {
  strokes.get(cell) is some(:tunnel) and match links.of(strokes, cell) {
    [] => true
    [inner] => ramp.has(cell.beyond(inner))
    else => false
  }
}

pub fn Crossings.has_two_at(self, cell: Cell) -> Bool { @by_cell.get(cell) is some([_, _, ..]) }

// Returns the cells that a tunnel goes on to from this one, which may be a ramp's that it's under.
pub fn Crossings.tunnel_links(self, strokes: Map<Cell, Symbol>, cell: Cell) -> List<Cell> {
  here = @by_cell.get(cell) else return links.of(strokes, cell)
  if strokes[cell] is :ramp {
    here.flat_map(crossing => crossing.mouths)
  } else {
    links.of(strokes, cell) + here.map(crossing => crossing.under)
  }
}

spec fn is_on_ramp(point: Point, obstacles: [Obstacle]) -> Bool {
  any ramp in obstacles {
    ramp.kind is :ramp and any cell in ramp.cells { cell.center() == point }
  }
}

// A tunnel that heads into a ramp comes out on the other side, and doesn't end there.
pub spec fn is_whole(obstacle: Obstacle, obstacles: [Obstacle]) -> Bool {
  obstacle.kind is not :tunnel
    or not is_on_ramp(obstacle.front.gate, obstacles)
      and not is_on_ramp(obstacle.back.gate, obstacles)
}

// Reports each mouth of a tunnel that has a ramp straight ahead.
pub fn cut_tunnels(obstacles: [Obstacle]) -> List<Problem> {
  claim result.is_empty() == every obstacle in obstacles { is_whole(obstacle, obstacles) }

  ramps = ramp_centers(obstacles)
  var problems = List<Problem>()
  for done, tunnel in obstacles {
    invariant problems.is_empty() == every at in 0..done { is_whole(obstacles[at], obstacles) }

    if tunnel.kind is not :tunnel { continue }
    for side in [Side.front, Side.back] {
      if ramps.has(tunnel.entrance(side).gate) {
        problems.push(Problem { cell: tunnel.cell_at(side), mistake: :cut_by_ramp })
      }
    }
  }

  problems
}

fn ramp_centers(obstacles: [Obstacle]) -> Set<Point> {
  claim every point: Point { result.has(point) == is_on_ramp(point, obstacles) }

  var centers = Set<Point>()
  for ramp in obstacles {
    if ramp.kind is :ramp { centers.extend(ramp.cells.map(cell => cell.center())) }
  }

  centers
}
