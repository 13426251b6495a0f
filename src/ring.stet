// The ground between the obstacles: where a dog can run, and what it can see.
import ./geometry { Cell, Point, any_cell_along }
import ./obstacles { Obstacle, Side }

// An obstacle fills its cells, and `owners` has its position in the course's list for each.
// `corners` are the only places where a shortest way round the obstacles needs to turn. The ring
// has no fence, so some may be off the edge of the map.
pub type Ring { owners: Map<Cell, Size>, pub readonly corners: List<Point> }

pub fn Ring.new(obstacles: [Obstacle]) -> Ring {
  var owners = Map<Cell, Size>(), corners = Set<Point>()
  for at, obstacle in obstacles {
    for cell in obstacle.cells { owners[cell] = at }
  }

  for cell, _ in owners {
    for (rows, columns) in [(-1, -1), (-1, 1), (1, -1), (1, 1)] {
      around = [cell.shifted(rows, columns), cell.shifted(rows, 0), cell.shifted(0, columns)]
      if around.all(neighbor => not owners.has(neighbor)) { corners.add(around[0].center()) }
    }
  }

  Ring { owners, corners: corners.keys() }
}

// Whether the straight line from a to b touches no obstacle.
pub fn Ring.is_clear(self, a: Point, b: Point) -> Bool {
  not any_cell_along(a, b, cell => @owners.has(cell))
}

// Whether a dog can stand at this side's gate, and pass from there into the obstacle.
pub fn Ring.is_open(self, obstacles: [Obstacle], at: Size, side: Side) -> Bool {
  entrance = obstacles[at].entrance(side)
  @is_clear(entrance.gate, entrance.gate)
    and not any_cell_along(
      entrance.gate,
      entrance.point,
      cell => @owners.get(cell) is some(owner) and owner != at,
    )
}
