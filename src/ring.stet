// The ground between the obstacles: where a dog can run, and what it can see.
import ./geometry { Cell, Point, any_cell_along, touches }
import ./obstacles { Entrance, Obstacle }

// An obstacle fills its cells, and `owners` has its position in the course's list for each.
// `corners` are the only places where a shortest way round the obstacles needs to turn. The ring
// has no fence, so some may be off the edge of the map.
pub type Ring {
  owners: Map<Cell, Size>,
  pub readonly corners: List<Point>,
  pub readonly obstacles: ProofOnly<List<Obstacle>>,
}
  claim every cell, at in @owners { at < @obstacles.size and @obstacles[at].cells.has(cell) }
  claim every at, obstacle in @obstacles {
    every cell in obstacle.cells { @owners.get(cell) == at }
  }

pub fn Ring.new(obstacles: [Obstacle]) -> Ring {
  claim result.obstacles == obstacles

  var owners = Map<Cell, Size>(), corners = Set<Point>()
  for at, obstacle in obstacles {
    for done, cell in obstacle.cells {
      invariant every known, owner in owners { owner <= at and obstacles[owner].cells.has(known) }
      invariant every owner in 0..at {
        every known in obstacles[owner].cells { owners.get(known) == owner }
      }

      invariant every place in 0..done { owners.get(obstacle.cells[place]) == at }

      if owners.put(cell, at) is not none { panic("a character belongs to one obstacle") }
    }
  }

  for cell, _ in owners {
    for (rows, columns) in [(-1, -1), (-1, 1), (1, -1), (1, 1)] {
      around = [cell.shifted(rows, columns), cell.shifted(rows, 0), cell.shifted(0, columns)]
      if around.all(neighbor => not owners.has(neighbor)) { corners.add(around[0].center()) }
    }
  }

  Ring { owners, corners: corners.keys(), obstacles: proof_only(obstacles) }
}

pub spec fn misses(a: Point, b: Point, obstacle: Obstacle) -> Bool {
  every cell in obstacle.cells { not touches(a, b, cell) }
}

pub spec fn misses_all(a: Point, b: Point, obstacles: [Obstacle]) -> Bool {
  every obstacle in obstacles { misses(a, b, obstacle) }
}

// Whether the straight line from a to b touches no obstacle.
pub fn Ring.is_clear(self, a: Point, b: Point) -> Bool {
  claim result == misses_all(a, b, @obstacles)

  not any_cell_along(a, b, cell => @owners.has(cell))
}

// No obstacle is on the gate, and none but `obstacles[owner]` is between the gate and the entrance.
pub spec fn fully_open(entrance: Entrance, owner: Int, obstacles: [Obstacle]) -> Bool {
  misses_all(entrance.gate, entrance.gate, obstacles) and every at, obstacle in obstacles {
    at == owner or misses(entrance.gate, entrance.point, obstacle)
  }
}

// Whether a dog can stand at the entrance's gate, and pass from there into the obstacle at `at`.
// That's needed of each way in or out that a course uses, and of a bar that's to be a trap.
pub fn Ring.is_fully_open(self, entrance: Entrance, at: Size) -> Bool {
  claim result == fully_open(entrance, at, @obstacles)

  @is_clear(entrance.gate, entrance.gate)
    and not any_cell_along(
      entrance.gate,
      entrance.point,
      cell => @owners.get(cell) is some(owner) and owner != at,
    )
}

// A slanted end is a corner where four cells meet: its own, its gate's and one on each side. This
// is the middle of one of those two. For an end that isn't slanted, it's the gate or its own cell.
spec fn is_side_of(side: Point, end: Entrance) -> Bool {
  side.x == end.gate.x and side.y + end.gate.y == 2 * end.point.y
    or side.y == end.gate.y and side.x + end.gate.x == 2 * end.point.x
}

// Nothing is straight in front of this end of a chain, and at least one of its sides is free.
pub spec fn partly_open(end: Entrance, obstacles: [Obstacle]) -> Bool {
  misses_all(end.gate, end.gate, obstacles)
    and any side: Point { is_side_of(side, end) and misses_all(side, side, obstacles) }
}

// Whether a dog sees a way into this end of a chain, which is enough for it to be a trap. A slanted
// end that's touched on one side is partly open, but not fully.
pub fn Ring.is_partly_open(self, end: Entrance) -> Bool {
  claim result == partly_open(end, @obstacles)

  inside = end.point.minus(end.outward())
  (one_side, other_side) = (Point { ..end.gate, y: inside.y }, Point { ..end.gate, x: inside.x })
  @is_clear(end.gate, end.gate)
    and (@is_clear(one_side, one_side) or @is_clear(other_side, other_side))
}
