import random
import ./geometry { Cell }
import ./models
import ./sheet { Symbol }

// Returns the routes from the back of the map's first obstacle.
fn routes(text: Str, x: Int, y: Int) -> List<List<(Int, Int)>> {
  found = obstacles.recognize(sheet.read(text).symbols)
  shortest(Ring(found), found[0].back, Point { x, y })
    .map(route => route.map(point => (point.x, point.y)))
}

test "a clear line is taken straight" { expect routes("|", 20, 8) == [[(2, 0), (20, 8)]] }

test "the dog goes round the nearer end of what's in its way" {
  expect routes("|    #\n     #\n     #", 20, 0) == [[(2, 0), (12, -4), (20, 0)]]
}

test "both ways round are kept if they're equally long" {
  expect routes("---", 2, -4)
    == [[(2, 4), (6, 4), (6, -4), (2, -4)], [(2, 4), (-2, 4), (-2, -4), (2, -4)]]
  expect routes("|", -2, 0).size == 2
}

test "a long detour is found, and a walled-in place isn't reached" {
  expect routes("{" ".repeat(30)}-\n\n{"#".repeat(100)}", 60, 12)
    == [[(60, 4), (-2, 4), (-2, 12), (60, 12)]]
  expect routes("|  ---\n   | |\n   ---", 8, 4) == []
}

const size = 9

// The shortest length from the first point to the second by way of any others, as Bellman and Ford
// would find it.
fn plain_shortest(points: [Point], filled: [Cell]) -> Int? {
  var lengths = Map.of_pairs([(0, 0)]), edges = List<(Int, Int)>()
  for a in 0..points.size {
    for b in 0..points.size {
      if not filled.any(cell => models.touches(points[a], points[b], cell)) { edges.push((a, b)) }
    }
  }

  for _ in points {
    for (a, b) in edges {
      length = (lengths.get(a) else continue) + millimeters(points[a], points[b])
      if length < (lengths.get(b) else Int.max_value()) { lengths[b] = length }
    }
  }

  lengths.get(1)
}

test "among scattered bars, a route is clear and shortest, and is found if there is one" (
  seed: u32,
) {
  var rng = random.new(seed), symbols = Map<Cell, Symbol>()
  bars: List<Symbol> = [:level_bar, :upright_bar, :rising_bar, :falling_bar]
  for _ in 0..=rng.below(35) {
    symbols[Cell { row: rng.below(size), column: rng.below(size) }] = bars[rng.below(4)]
  }

  found = obstacles.recognize(symbols)
  ring = Ring(found)
  filled = symbols.keys()
  open = found
    .flat_map(obstacle => [obstacle.front, obstacle.back])
    .filter(entrance => ring.is_clear(entrance.gate, entrance.gate))
  way_out = rng.choice(open) else return
  goal = open[rng.below(open.size)].gate

  routes = shortest(ring, way_out, goal)
  expect (routes.size > 0) == models.is_reachable(filled, way_out.gate, goal, size)
  for route in routes {
    expect route.first() == way_out.gate and route.last() == goal
    expect line_millimeters(route) == plain_shortest([way_out.gate, goal] + ring.corners, filled)
    for at in 1..route.size {
      expect not filled.any(cell => models.touches(route[at - 1], route[at], cell))
    }
  }
}
