// Finds the shortest way from one obstacle to the next, round whatever is between them.
import ./geometry { Point, distance_squared, line_meters, meters }
import ./obstacles { Entrance, Obstacle }
import ./ring { Ring, misses_all }
import ./turns

// Which of several equally short routes a search prefers, as the dog sees them where they part.
table Lean | sign: Int {
  left     | 1
  right    | -1
}

// Most detours are shorter than this, so the search begins with the corners that allow one.
const first_detour_meters = 4.0

// Two routes whose lengths differ by no more than this are equally long. It's far more than a sum
// of floats is out by, and far less than any bend adds in a ring.
const tie_meters = 1e-9

// The route runs from `start` to `goal`, and no part of it touches an obstacle.
pub spec fn joins(route: [Point], start: Point, goal: Point, obstacles: [Obstacle]) -> Bool {
  route.size > 0
    and route[0] == start
    and route[route.size - 1] == goal
    and every at in 1..route.size { misses_all(route[at - 1], route[at], obstacles) }
}

// Returns the shortest route from gate to gate, as the points where it turns. If it's just as short
// to go left as right there are two, with the left one first. If there's no way, there are none.
//
// Nothing here may depend on the order of the corners, or on which way is east. Otherwise a
// mirrored map could get a different route.
pub fn shortest(ring: Ring, way_out: Entrance, goal: Point) -> List<List<Point>> {
  claim every route in result { joins(route, way_out.gate, goal, ring.obstacles) }

  start = way_out.gate
  if ring.is_clear(start, goal) { return [[start, goal]] }

  var detour = first_detour_meters
  loop {
    // No route within the limit can use a corner that's left out.
    limit = meters(start, goal) + detour
    corners = ring.corners.filter(corner => meters(start, corner) + meters(corner, goal) <= limit)
    has_every_corner = corners.size == ring.corners.size
    if search(ring, way_out, goal, corners, :left) is some(left) {
      if has_every_corner or line_meters(left) + tie_meters < limit {
        right = search(ring, way_out, goal, corners, :right) else panic("a lean only breaks ties")
        return if left == right { [left] } else { [left, right] }
      }
    }

    if has_every_corner { return [] }
    detour *= 2.0
  }
}

// `so_far` is the length of the best route to here that's known, which comes from `previous`.
type Node { point: Point, so_far: F64? = none, previous: Size? = none, is_settled: Bool = false }

// Each node that's been reached is the start, or has a clear line from another that has.
spec fn are_linked(nodes: [Node], start: Point, obstacles: [Obstacle]) -> Bool {
  every node in nodes {
    if node.previous is some(previous) {
      previous < nodes.size
        and nodes[previous].so_far is not none
        and misses_all(nodes[previous].point, node.point, obstacles)
    } else {
      node.so_far is none or node.point == start
    }
  }
}

// An A* search, in which each corner leads to all those that it can see.
fn search(
  ring: Ring,
  way_out: Entrance,
  goal: Point,
  corners: [Point],
  lean: Lean,
) -> List<Point>? {
  claim if result is some(route) { joins(route, way_out.gate, goal, ring.obstacles) }

  start = way_out.gate
  var nodes: List<Node> = [Node { point: start, so_far: 0.0 }, Node { point: goal }]
  for point in corners {
    // A new node hasn't been reached, so it needs no link.
    invariant are_linked(nodes, start, ring.obstacles)

    if point != start and point != goal { nodes.push(Node { point }) }
  }

  loop {
    // So the route back from any node that's been reached is clear.
    invariant are_linked(nodes, start, ring.obstacles)

    (current, so_far) = try most_promising(nodes, goal)
    here = nodes[current].point
    if here == goal { return route_to(nodes, current) }

    nodes[current].is_settled = true
    for at in 0..nodes.size {
      invariant are_linked(nodes, start, ring.obstacles)
      invariant current < nodes.size
        and nodes[current].point == here
        and nodes[current].so_far is not none

      if nodes[at].is_settled { continue }
      there = nodes[at].point
      length = so_far + meters(here, there)
      if nodes[at].so_far is some(best) {
        if length > best + tie_meters { continue }
        if length >= best - tie_meters
            and rank(route_to(nodes, at), way_out, lean)
              <= rank(route_to(nodes, current) + [there], way_out, lean) {
          continue
        }
      }

      if ring.is_clear(here, there) {
        nodes[at].so_far = length
        nodes[at].previous = current
      }
    }
  }
}

// Chooses between routes that are equally long, and the lower rank wins. Each bend counts in turn:
// it's best to turn to the lean's side, soon and sharply, and else to run straight on.
fn rank(route: [Point], way_out: Entrance, lean: Lean) -> List<Int> {
  line = [way_out.point] + route
  var ranks = List<Int>(), last_bend = line[0]
  for at in 1..line.size - 1 {
    bend = turns.turn(line[at].minus(line[at - 1]), line[at + 1].minus(line[at])) else continue
    away = match bend.hand {
      :left => -lean.sign
      :right => lean.sign
      :about => 0
    }

    ranks.extend([away, -away * distance_squared(last_bend, line[at]), away * bend.angle])
    last_bend = line[at]
  }

  ranks + [0]
}

// Returns the position of the node to settle next, and the length of the route to it. The rest of
// the way counts for a little less than it is, so each node of a route promises clearly more than
// the next, and none is settled before all its best routes are known.
fn most_promising(nodes: [Node], goal: Point) -> (Size, F64)? {
  claim if result is some((at, _)) { at < nodes.size and nodes[at].so_far is not none }

  var open = List<(Size, F64)>()
  for at, node in nodes {
    if not node.is_settled and node.so_far is some(so_far) { open.push((at, so_far)) }
  }

  open.min_by(((at, so_far)) => so_far + 0.999_999 * meters(nodes[at].point, goal))
}

fn route_to(nodes: [Node], end: Size) -> List<Point> {
  claim every ring: Ring {
    every start: Point {
      if are_linked(nodes, start, ring.obstacles) and nodes[end].so_far is not none {
        joins(result, start, nodes[end].point, ring.obstacles)
      }
    }
  }

  var route: List<Point> = [nodes[end].point], at = end
  while nodes[at].previous is some(previous) {
    invariant every ring: Ring {
      every start: Point {
        if are_linked(nodes, start, ring.obstacles) and nodes[end].so_far is not none {
          nodes[at].so_far is not none
            and joins(route.reversed(), nodes[at].point, nodes[end].point, ring.obstacles)
        }
      }
    }

    route.push(nodes[previous].point)
    at = previous
  }

  route.reversed()
}
