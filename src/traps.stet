// Finds the wrong entrances that a dog sees straight ahead as it leaves an obstacle.
import ./geometry { Point, distance_squared, meters }
import ./obstacles { Entrance, Obstacle, Side }
import ./ring { Ring, fully_open, misses_all, partly_open }
import ./visits { Visit }

// `visit` is the one that the dog would make by mistake. `lure` is the place that tempts it, which
// is that visit's entrance or one character of its bar, and `meters` is how far off that is.
pub data Trap { visit: Visit, lure: Entrance, meters: F64 }

const reach = 32  // 8 m

// The square of the distance between two points, in quarter metres.
spec fn squared_gap(a: Point, b: Point) -> Int {
  opaque

  (b.x - a.x) * (b.x - a.x) + (b.y - a.y) * (b.y - a.y)
}

// The entrance is within 8 m and 30° of straight ahead, and it faces the dog.
spec fn lies_ahead(way_out: Entrance, entrance: Entrance) -> Bool {
  (heading_x, heading_y) = (way_out.gate.x - way_out.point.x, way_out.gate.y - way_out.point.y)
  (x, y) = (entrance.point.x - way_out.point.x, entrance.point.y - way_out.point.y)
  (forward, sideways) = (heading_x * x + heading_y * y, heading_x * y - heading_y * x)
  squared_gap(way_out.point, entrance.point) <= (8 * 4) * (8 * 4)
    and forward > 0
    and 3 * sideways * sideways <= forward * forward
    and (entrance.gate.x - entrance.point.x) * x + (entrance.gate.y - entrance.point.y) * y < 0
}

// This entrance of `obstacles[owner]` lies ahead, nothing shuts it, and no obstacle hides it.
spec fn tempts(entrance: Entrance, owner: Int, obstacles: [Obstacle], way_out: Entrance) -> Bool {
  is_end = obstacles.get(owner) is some(obstacle) and obstacle.kind is not :jump | :tyre | :wall
  lies_ahead(way_out, entrance)
    and (if is_end {
      partly_open(entrance, obstacles)
    } else {
      fully_open(entrance, owner, obstacles)
    })
    and misses_all(way_out.gate, entrance.gate, obstacles)
}

// The obstacle is a jump or a wall, and `part` would be this side's entrance if its bar were just
// one of its characters.
spec fn is_part(part: Entrance, obstacle: Obstacle, side: Side) -> Bool {
  middle = if side is :front { obstacle.front } else { obstacle.back }
  obstacle.kind is :jump | :wall
    and part.gate.x - part.point.x == middle.gate.x - middle.point.x
    and part.gate.y - part.point.y == middle.gate.y - middle.point.y
    and any cell in obstacle.cells {
      part.point.x == 2 * cell.column and part.point.y == 4 * cell.row
    }
}

// The visit is a wrong one, and its entrance tempts the dog, or any part of its bar does. A
// seesaw's far end never does. This calls none of the code that looks for traps, so that a slip
// there can't change it too.
pub spec fn is_trap(visit: Visit, obstacles: [Obstacle], way_out: Entrance, next: Visit) -> Bool {
  obstacle = obstacles.get(visit.obstacle) else return false
  middle = if visit.side is :front { obstacle.front } else { obstacle.back }
  visit != next
    and not (obstacle.kind is :seesaw and visit.side is :back)
    and (tempts(middle, visit.obstacle, obstacles, way_out) or any part: Entrance {
      is_part(part, obstacle, visit.side) and tempts(part, visit.obstacle, obstacles, way_out)
    })
}

// a is nearer to the dog than b. If they're equally near, it's no later in reading order.
spec fn comes_first(a: Point, b: Point, dog: Point) -> Bool {
  (to_a, to_b) = (squared_gap(dog, a), squared_gap(dog, b))
  to_a < to_b or to_a == to_b and (a.y < b.y or a.y == b.y and a.x <= b.x)
}

// The lure is the visit's entrance if that tempts the dog, and else the nearest part that does.
spec fn is_lure(lure: Entrance, visit: Visit, obstacles: [Obstacle], way_out: Entrance) -> Bool {
  obstacle = obstacles.get(visit.obstacle) else return false
  middle = if visit.side is :front { obstacle.front } else { obstacle.back }
  if tempts(middle, visit.obstacle, obstacles, way_out) { return lure == middle }
  is_part(lure, obstacle, visit.side)
    and tempts(lure, visit.obstacle, obstacles, way_out)
    and every part: Entrance {
      if is_part(part, obstacle, visit.side) and tempts(part, visit.obstacle, obstacles, way_out) {
        comes_first(lure.point, part.point, way_out.point)
      }
    }
}

// Every trap is listed once, with its lure, and nothing else is.
pub spec fn are_the_traps(
  listed: [Trap],
  obstacles: [Obstacle],
  way_out: Entrance,
  next: Visit,
) -> Bool {
  every trap in listed {
    is_trap(trap.visit, obstacles, way_out, next)
      and is_lure(trap.lure, trap.visit, obstacles, way_out)
  }
    and every visit: Visit {
      listed.count(trap => trap.visit == visit)
        == if is_trap(visit, obstacles, way_out, next) { 1 } else { 0 }
    }
}

// Orders points as their distances from the dog do, in whole numbers.
fn farness(way_out: Entrance, point: Point) -> Int {
  claim result == squared_gap(way_out.point, point)

  distance_squared(way_out.point, point)
}

fn is_near(way_out: Entrance, point: Point) -> Bool {
  claim result == (squared_gap(way_out.point, point) <= reach * reach)

  -reach <= point.y - way_out.point.y <= reach and farness(way_out, point) <= reach * reach
}

// Most obstacles of a large map are far off, and this is the quick way to rule them out.
fn is_out_of_reach(obstacles: [Obstacle], way_out: Entrance, at: Size) -> Bool {
  claim every visit: Visit, next: Visit {
    if result and visit.obstacle == at { not is_trap(visit, obstacles, way_out, next) }
  }

  obstacle = obstacles[at]
  not is_near(way_out, obstacle.front.point)
    and not is_near(way_out, obstacle.back.point)
    and not (obstacle.kind.is_bar and obstacle.cells.any(cell => is_near(way_out, cell.center())))
}

fn is_ahead(way_out: Entrance, entrance: Entrance) -> Bool {
  claim result == lies_ahead(way_out, entrance)

  if not is_near(way_out, entrance.point) { return false }

  // The square of the tangent of 30° is a third.
  offset = entrance.point.minus(way_out.point)
  (forward, sideways) = (way_out.outward().dot(offset), way_out.outward().cross(offset))
  forward > 0
    and 3 * sideways * sideways <= forward * forward
    and entrance.outward().dot(offset) < 0
}

fn is_in_sight(ring: Ring, way_out: Entrance, entrance: Entrance) -> Bool {
  claim result
    == (lies_ahead(way_out, entrance) and misses_all(way_out.gate, entrance.gate, ring.obstacles))

  is_ahead(way_out, entrance) and ring.is_clear(way_out.gate, entrance.gate)
}

fn is_tempting_end(ring: Ring, way_out: Entrance, end: Entrance) -> Bool {
  is_in_sight(ring, way_out, end) and ring.is_partly_open(end)
}

fn is_tempting_bar(ring: Ring, way_out: Entrance, part: Entrance, owner: Size) -> Bool {
  is_in_sight(ring, way_out, part) and ring.is_fully_open(part, owner)
}

// Returns the place that tempts the dog to make this visit, if any does.
fn find_lure(ring: Ring, obstacles: [Obstacle], way_out: Entrance, visit: Visit) -> Entrance? {
  proved require ring.obstacles == obstacles

  claim if result is some(lure) { is_lure(lure, visit, obstacles, way_out) }
  claim every next: Visit {
    is_trap(visit, obstacles, way_out, next) == (visit != next and result is not none)
  }

  obstacle = obstacles[visit.obstacle]

  // A seesaw's far end is up in the air.
  if obstacle.kind is :seesaw and visit.side is :back { return none }
  middle = obstacle.entrance(visit.side)
  if not obstacle.kind.is_bar {
    return if is_tempting_end(ring, way_out, middle) { middle } else { none }
  }

  if is_tempting_bar(ring, way_out, middle, visit.obstacle) { return middle }

  // A tyre tempts the dog only at its `@`, which is the middle.
  if obstacle.kind is :tyre { return none }
  obstacle.cells
    .filter(cell => is_tempting_bar(ring, way_out, middle.moved_to(cell), visit.obstacle))
    .min_by(cell => (farness(way_out, cell.center()), cell))
    .map(cell => middle.moved_to(cell))
}

fn nearest_first(traps: [Trap], way_out: Entrance) -> List<Trap> {
  claim is_permutation(result, traps)
  claim every at in 1..result.size {
    squared_gap(way_out.point, result[at - 1].lure.point)
      <= squared_gap(way_out.point, result[at].lure.point)
  }

  traps.sorted_by(trap => farness(way_out, trap.lure.point))
}

// Returns the traps, nearest first. The wrong side of the next obstacle can be one.
pub fn ahead_of(ring: Ring, obstacles: [Obstacle], way_out: Entrance, next: Visit) -> List<Trap> {
  proved require ring.obstacles == obstacles

  // The right entrance is never called a trap, and nor is a place that isn't ahead. The next claim
  // implies this one today. It stays because it doesn't go through `is_trap`, so it would still
  // catch a wrong rule that was written both there and in the code.
  claim every trap in result {
    trap.visit != next and trap.visit.obstacle < obstacles.size and lies_ahead(way_out, trap.lure)
  }

  claim are_the_traps(result, obstacles, way_out, next)
  claim every at in 1..result.size {
    squared_gap(way_out.point, result[at - 1].lure.point)
      <= squared_gap(way_out.point, result[at].lure.point)
  }

  var traps = List<Trap>()
  for at in 0..obstacles.size {
    // The list has just the traps among the obstacles that are done.
    invariant every trap in traps {
      is_trap(trap.visit, obstacles, way_out, next)
        and is_lure(trap.lure, trap.visit, obstacles, way_out)
    }

    invariant every visit: Visit {
      traps.count(trap => trap.visit == visit)
        == if visit.obstacle < at and is_trap(visit, obstacles, way_out, next) { 1 } else { 0 }
    }

    if is_out_of_reach(obstacles, way_out, at) { continue }
    for side in [Side.front, Side.back] {
      visit = Visit { obstacle: at, side }
      if visit != next and find_lure(ring, obstacles, way_out, visit) is some(lure) {
        traps.push(Trap { visit, lure, meters: meters(way_out.point, lure.point) })
      }
    }
  }

  nearest_first(traps, way_out)
}
