import random
import ./geometry { Cell }
import ./helpers { recognized }
import ./models
import ./problems { BadMap }
import ./shapes
import ./sheet { Symbol }

// Returns the routes from the back of the map's first obstacle.
fn routes(text: Str, x: Int, y: Int) -> List<List<(Int, Int)>> {
  found = recognized(text)
  shortest(Ring(found), found[0].back, Point { x, y })
    .map(route => route.map(point => (point.x, point.y)))
}

test "a clear line is taken straight" { expect routes("|", 20, 8) == [[(2, 0), (20, 8)]] }

test "the dog goes round the nearer end of what's in its way" {
  expect routes("|    #\n     #\n     #", 20, 0) == [[(2, 0), (12, -4), (20, 0)]]
}

test "both ways round are kept if they're equally long" {
  expect routes("---", 2, -4)
    == [[(2, 4), (6, 4), (6, -4), (2, -4)], [(2, 4), (-2, 4), (-2, -4), (2, -4)]]
  expect routes("|", -2, 0).size == 2
}

test "a long detour is found, and a walled-in place isn't reached" {
  expect routes("{" ".repeat(30)}-\n\n{"#".repeat(100)}", 60, 12)
    == [[(60, 4), (-2, 4), (-2, 12), (60, 12)]]
  expect routes("|  ---\n   | |\n   ---", 8, 4) == []
}

test "a bend that adds less than a millimeter doesn't make a second way" {
  expect routes("{" ".repeat(400)}|\n\n\n\n |", 0, 16) == [[(802, 0), (802, 4), (0, 12), (0, 16)]]
}

const size = 9

// The middle of each free cell that's off the corner of a filled one, as NOTES.md has it.
fn plain_corners(filled: [Cell]) -> List<Point> {
  var corners = List<Point>()
  for row in -1..=size {
    for column in -1..=size {
      is_corner = not filled.has(Cell { row, column }) and filled.any(cell => {
        (cell.row - row).abs() == 1
          and (cell.column - column).abs() == 1
          and not filled.has(Cell { row, column: cell.column })
          and not filled.has(Cell { row: cell.row, column })
      })

      if is_corner { corners.push(Point { x: 2 * column, y: 4 * row }) }
    }
  }

  corners
}

// Returns every shortest route that turns only at corners. It finds the lengths as Bellman and Ford
// would, and then follows each edge that's on a shortest way.
fn plain_routes(start: Point, goal: Point, filled: [Cell]) -> List<List<Point>> {
  points = Set.of([start, goal] + plain_corners(filled)).keys()
  var lengths = Map.of_pairs([(start, 0)]), edges = List<(Point, Point, Int)>()
  for a in points {
    for b in points {
      if a != b and not filled.any(cell => models.touches(a, b, cell)) {
        edges.push((a, b, models.length([a, b])))
      }
    }
  }

  for _ in points {
    for (a, b, step) in edges {
      length = (lengths.get(a) else continue) + step
      if length < (lengths.get(b) else Int.max_value()) { lengths[b] = length }
    }
  }

  var found = List<List<Point>>(), pending: List<List<Point>> = [[goal]]
  while pending.pop() is some(route) {
    if route[0] == start { found.push(route) }
    for (a, b, step) in edges {
      if b == route[0] and lengths.get(a) is some(length) and lengths.get(b) == length + step {
        pending.push([a] + route)
      }
    }
  }

  found
}

// Scatters up to `most` bars, and checks the routes between two of their gates.
fn expect_plain_routes(seed: u32, most: Int) {
  var rng = random.new(seed), symbols = Map<Cell, Symbol>()
  bars: List<Symbol> = [:level_bar, :upright_bar, :rising_bar, :falling_bar]
  for _ in 0..=rng.below(most) {
    symbols[Cell { row: rng.below(size), column: rng.below(size) }] = bars[rng.below(4)]
  }

  // Bars that clash are refused, so one of their characters is stood upright. It fills the same
  // cell.
  found = shapes.recognize(symbols) catch BadMap(bad) {
    for problem in bad.problems {
      expect problem.mistake is :clash(_, _)
      symbols[problem.cell else panic("a clash has a place")] = :upright_bar
    }

    shapes.recognize(symbols)
  }

  ring = Ring(found)
  open = found
    .flat_map(obstacle => [obstacle.front, obstacle.back])
    .filter(entrance => ring.is_clear(entrance.gate, entrance.gate))
  way_out = rng.choice(open) else return
  expect_plain_routes_to(open[rng.below(open.size)].gate, way_out, ring, filled: symbols.keys())
}

fn expect_plain_routes_to(goal: Point, way_out: Entrance, ring: Ring, filled: [Cell]) {
  routes = shortest(ring, way_out, goal)
  best = plain_routes(way_out.gate, goal, filled)
  expect (routes.size > 0) == models.is_reachable(filled, way_out.gate, goal, size)
  for route in routes {
    expect route.first() == way_out.gate and route.last() == goal
    expect models.length(route) == models.length(best[0])
    for at in 1..route.size {
      expect not filled.any(cell => models.touches(route[at - 1], route[at], cell))
    }
  }

  // The first route is the leftmost of all that are shortest, and the last is the rightmost.
  bends = routes.map(route => models.steering([way_out.point] + route))
  choices = best.map(route => models.steering([way_out.point] + route))
  expect bends.first() == choices.min() and bends.last() == choices.max()
}

test "among scattered bars, a route is clear and shortest, and is found if there is one" (
  seed: u32,
) {
  expect_plain_routes(seed, most: 35)
}

test "among a few bars, where ties are common, both ways are found" (seed: u32) {
  for offset in 0..20 { expect_plain_routes(seed +% u32(offset), most: 5) }
}

// Somewhere behind a bar, the two ways round it are equally long. Near there, a hair decides.
test "to every point behind a bar, the shorter way round is taken, or both if they're equal" {
  map = sheet.read(each("\n\n    /\n   /\n  /", "\n\n   |\n   |", "\n\n\n  ---"))
  ring = Ring(shapes.recognize(map.symbols))
  gate = Point { x: each(0..8), y: each(0, 1) }
  way_out = Entrance { point: gate.minus(Point { x: 2, y: 0 }), gate }
  for x in 0..2 * size {
    for y in 20..4 * size {
      expect_plain_routes_to(Point { x, y }, way_out, ring, filled: map.symbols.keys())
    }
  }
}

// With this seed both ways begin with two left turns of 90°, and one of them makes its second
// sooner.
test "the way that turns left sooner is the left one" { expect_plain_routes(2636136141, most: 35) }

// With this seed two of the scattered bars clash.
test "bars that clash don't stop the search for routes being tried" {
  expect_plain_routes(3783283122, most: 35)
}
