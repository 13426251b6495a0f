// Finds the wrong entrances that a dog sees straight ahead as it leaves an obstacle.
import ./course { Visit }
import ./geometry { distance_squared, meters }
import ./obstacles { Entrance, Obstacle, Side }
import ./ring { Ring, is_unblocked, misses_all }

// `visit` is the one that the dog would make by mistake.
pub data Trap { visit: Visit, meters: F64 }

const reach = 32  // 8 m

// The entrance is within 8 m and 30° of straight ahead, and it faces the dog.
spec fn lies_ahead(way_out: Entrance, entrance: Entrance) -> Bool {
  (heading_x, heading_y) = (way_out.gate.x - way_out.point.x, way_out.gate.y - way_out.point.y)
  (x, y) = (entrance.point.x - way_out.point.x, entrance.point.y - way_out.point.y)
  (forward, sideways) = (heading_x * x + heading_y * y, heading_x * y - heading_y * x)
  x * x + y * y <= (8 * 4) * (8 * 4)
    and forward > 0
    and 3 * sideways * sideways <= forward * forward
    and (entrance.gate.x - entrance.point.x) * x + (entrance.gate.y - entrance.point.y) * y < 0
}

// This entrance of `obstacles[owner]` lies ahead, nothing shuts it, and no obstacle hides it.
spec fn tempts(entrance: Entrance, owner: Int, obstacles: [Obstacle], way_out: Entrance) -> Bool {
  lies_ahead(way_out, entrance)
    and is_unblocked(entrance, owner, obstacles)
    and misses_all(way_out.gate, entrance.gate, obstacles)
}

// The obstacle is a jump, and `part` would be this side's entrance if its bar were just one of its
// characters.
spec fn is_part(part: Entrance, obstacle: Obstacle, side: Side) -> Bool {
  middle = if side is :front { obstacle.front } else { obstacle.back }
  obstacle.kind is :jump
    and part.gate.x - part.point.x == middle.gate.x - middle.point.x
    and part.gate.y - part.point.y == middle.gate.y - middle.point.y
    and any cell in obstacle.cells {
      part.point.x == 2 * cell.column and part.point.y == 4 * cell.row
    }
}

// The visit is a wrong one, and its entrance tempts the dog, or any part of its bar does. This
// calls none of the code that looks for traps, so that a slip there can't change it too.
pub spec fn is_trap(visit: Visit, obstacles: [Obstacle], way_out: Entrance, next: Visit) -> Bool {
  obstacle = obstacles.get(visit.obstacle) else return false
  middle = if visit.side is :front { obstacle.front } else { obstacle.back }
  visit != next
    and (tempts(middle, visit.obstacle, obstacles, way_out) or any part: Entrance {
      is_part(part, obstacle, visit.side) and tempts(part, visit.obstacle, obstacles, way_out)
    })
}

// Every trap is listed, and nothing else is.
pub spec fn are_the_traps(
  listed: [Trap],
  obstacles: [Obstacle],
  way_out: Entrance,
  next: Visit,
) -> Bool {
  every trap in listed { is_trap(trap.visit, obstacles, way_out, next) } and every visit: Visit {
    if is_trap(visit, obstacles, way_out, next) {
      any trap in listed { trap.visit == visit }
    }
  }
}

fn is_ahead(way_out: Entrance, entrance: Entrance) -> Bool {
  claim result == lies_ahead(way_out, entrance)

  offset = entrance.point.minus(way_out.point)
  if offset.dot(offset) > reach * reach { return false }

  // The square of the tangent of 30° is a third.
  (forward, sideways) = (way_out.outward().dot(offset), way_out.outward().cross(offset))
  forward > 0
    and 3 * sideways * sideways <= forward * forward
    and entrance.outward().dot(offset) < 0
}

fn is_in_sight(ring: Ring, obstacles: [Obstacle], way_out: Entrance, visit: Visit) -> Bool {
  proved require ring.obstacles == obstacles

  ring.is_open(obstacles, visit.obstacle, visit.side)
    and ring.is_clear(way_out.gate, obstacles[visit.obstacle].entrance(visit.side).gate)
}

fn is_tempting(
  ring: Ring,
  obstacles: [Obstacle],
  way_out: Entrance,
  visit: Visit,
  next: Visit,
) -> Bool {
  proved require ring.obstacles == obstacles

  claim result == is_trap(visit, obstacles, way_out, next)

  visit != next
    and is_ahead(way_out, obstacles[visit.obstacle].entrance(visit.side))
    and is_in_sight(ring, obstacles, way_out, visit)
}

// Orders traps as their distances do, in whole numbers.
fn farness(trap: Trap, obstacles: [Obstacle], way_out: Entrance) -> Int {
  distance_squared(way_out.point, obstacles[trap.visit.obstacle].entrance(trap.visit.side).point)
}

// Returns the traps, nearest first. The wrong side of the next obstacle can be one.
pub fn ahead_of(ring: Ring, obstacles: [Obstacle], way_out: Entrance, next: Visit) -> List<Trap> {
  proved require ring.obstacles == obstacles

  // The right entrance is never called a trap, and nor is one that isn't ahead.
  claim every trap in result {
    trap.visit != next
      and trap.visit.obstacle < obstacles.size
      and lies_ahead(way_out, obstacles[trap.visit.obstacle].entrance(trap.visit.side))
  }

  claim are_the_traps(result, obstacles, way_out, next)
  claim every at in 1..result.size {
    farness(result[at - 1], obstacles, way_out) <= farness(result[at], obstacles, way_out)
  }

  var traps = List<Trap>()
  for at in 0..obstacles.size {
    // The list has just the traps among the obstacles that are done.
    invariant every trap in traps { is_trap(trap.visit, obstacles, way_out, next) }
    invariant every visit: Visit {
      if visit.obstacle < at and is_trap(visit, obstacles, way_out, next) {
        any trap in traps { trap.visit == visit }
      }
    }

    for side in [Side.front, Side.back] {
      visit = Visit { obstacle: at, side }
      if is_tempting(ring, obstacles, way_out, visit, next) {
        traps.push(Trap {
          visit,
          meters: meters(way_out.point, obstacles[at].entrance(side).point),
        })
      }
    }
  }

  traps.sorted_by(trap => farness(trap, obstacles, way_out))
}
