import random
import ./backwards
import ./helpers { course_of }
import ./maps
import ./models
import ./obstacles { Entrance, Obstacle, Side }
import ./walk { Route }

fn described(text: Str) -> Text {
  numbered = course_of(text)
  describe(numbered, walk.of(numbered))
}

// Returns the line for number 1, with one space between its words.
fn first_row(text: Str) -> Text { described(text).lines()[1].words().list().join(" ") }

test "From is the side where the number is typed" {
  (text, from) = each(
    ("1\n-", "N"),
    ("-\n1", "S"),
    ("1 |", "W"),
    ("| 1", "E"),
    ("1 /", "NW"),
    ("/ 1", "SE"),
    ("1 \\", "SW"),
    ("\\ 1", "NE"),
  )
  expect first_row(text) == "1 jump {from} finish"
}

test "a weave is listed with its length, from either end" {
  expect first_row("1 xxxxxxxxxxxx") == "1 weave 6.0 m W finish"
  expect first_row("xxxxxxxxxxxx 1") == "1 weave 6.0 m E finish"
}

test "an obstacle that's used twice has a From for each visit" {
  expect described(" 1\n---\n 2") == """
    No  Obstacle  From  To next  Turns on the way
     1  jump      N       2.0 m  about 180°
     2  jump      S      finish

    Length: 2.0 m
    Traps: none

    """
}

test "a leg's turns are printed in the order that the dog makes them" {
  expect first_row("1 |       | 2\n          |") == "1 jump W 6.6 m left 14°, right 194°"
  expect first_row("2 |       | 1\n  |") == "1 jump E 6.6 m right 14°, left 194°"
}

test "a bend of less than half a degree isn't worth a word" {
  expect first_row("1 |\n{" ".repeat(230)}2 |") == "1 jump W 115.0 m right 1°, left 1°"
  expect first_row("1 |\n{" ".repeat(232)}2 |") == "1 jump W 116.0 m straight"
}

test "two ways that are equally short are both printed, the left one first" {
  expect first_row("1 |       | 2") == "1 jump W 6.1 m left 14°, right 194° OR right 14°, left 194°"
  expect first_row("1,2 |") == "1 jump W 4.0 m left 360° OR right 360°"
}

test "two equal ways are both printed even if they join up before the next obstacle" {
  expect first_row("      -\n  2|\n       1|")
    == "1 jump W 6.6 m left 196°, right 196° OR right 360°"
}

test "of more than two equal ways, the leftmost and the rightmost are printed" {
  expect first_row("2|\n      1|") == "1 jump W 7.1 m left 194°, right 194° OR right 360°"
}

// The ramp is 8.944 m long, the leg is 5.949 m, and each of the two turns is 75.4998°.
test "a distance or an angle is rounded only once" {
  ramp = List.filled_by(8, row => "{" ".repeat(row + 2)}#").join("\n")
  expect first_row("1{ramp[1..]}") == "1 ramp 8.9 m NW finish"
  expect first_row("     \\   1\n    2      -") == "1 jump N 5.9 m right 243°"
  expect first_row("1 |{"\n".repeat(29)}{" ".repeat(17)}2 |")
    == "1 jump W 31.0 m right 75°, left 75°"
}

test "a way that's only just shorter is the one that's printed" {
  text = """
         2     --
       1  ---
       /
      /
     /
    """
  expect first_row(text) == "1 jump NW 6.2 m left 107°, right 171°"
}

test "two equal ways are both printed, however their lengths are made up" {
  text = """
         / /
        /

      |
      |       \\
      |           | 2
    1
    """
  expect first_row(text) == "1 jump W 8.3 m left 18°, right 198° OR right 18°, left 198°"
}

test "every trap after an obstacle is printed, nearest first" {
  expect described("              ####\n1 |\n          ooo\n2 |").ends_with("""
    Traps:
      after 1: the tunnel at line 3, column 11, 3.9 m ahead
      after 1: the ramp at line 1, column 15, 5.8 m ahead

    """)
}

test "the next jump is a trap only from its wrong side" {
  expect described("1 |       | 2")
    .ends_with("  after 1: the wrong side of the next jump at line 1, column 11, 4.0 m ahead\n")
  expect described("1 |     2 |").ends_with("Traps: none\n")
}

test meters_text {
  0.0    => "0.0 m"
  0.0499 => "0.0 m"
  0.05   => "0.1 m"
  0.25   => "0.3 m"
  9.95   => "10.0 m"
}

// The rest of this file writes a report again from the plain models. It takes the visits and the
// routes' lines from the real walk, and works out everything else for itself.

fn plain_meters(length: Int) -> Text {
  tenths = (10 * length + models.meter / 2) / models.meter
  "{tenths / 10}.{tenths % 10} m"
}

fn plain_turn(hand: Str, angle: Int) -> Text? {
  degrees = (F64(angle.abs()) / F64(models.degree)).round()
  if degrees == 0.0 { none } else { "{hand} {degrees}°" }
}

fn plain_hand(swing: Int) -> Str {
  if swing == 180 * models.degree { "about" } else if swing < 0 { "left" } else { "right" }
}

fn plain_turns(line: [Point]) -> Text {
  runs = models.swings(line).chunks_by(swing => plain_hand(swing)).map(run => copy run)
  var sums = List<(Text, Int)>()
  for run in runs {
    hand = plain_hand(run[0])
    if plain_turn(hand, run.sum()) is none { continue }
    if sums.last()?.0 != hand { sums.push((hand, 0)) }
    sums[sums.size - 1].1 += run.sum()
  }

  words = sums.filter_map(((hand, angle)) => plain_turn(hand, angle))
  if words.is_empty() { "straight" } else { words.join(", ") }
}

// Each stride is about 100 m long. Most head within a degree of the last, and the rest anywhere.
fn wavering_line(seed: u32) -> List<Point> {
  var rng = random.new(seed), stride = Point { x: 400, y: 0 }
  var line: List<Point> = [Point { x: 0, y: 0 }]
  for _ in 0..=rng.below(12) {
    spread = if rng.below(3) == 0 { 400 } else { 4 }
    stride = stride.plus(Point {
      x: rng.below(2 * spread + 1) - spread,
      y: rng.below(2 * spread + 1) - spread,
    })

    line.push(line[line.size - 1].plus(stride))
  }

  line
}

test "a way with slight bends among its turns is printed as the plain one" (seed: u32) {
  line = wavering_line(seed)
  leg = Leg { routes: [Route { line, turns: turns.along(line) }], meters: 0.0, traps: [] }
  expect turns_text(leg) == plain_turns(line)

  hands = turns_text(leg).split_text(", ").map(turn => turn.cut(' ').0)
  expect hands.chunks_by(hand => hand).size == hands.size
}

fn plain_from(way_in: Entrance) -> Str {
  names = [["NW", "N", "NE"], ["W", "", "E"], ["SW", "S", "SE"]]
  names[(way_in.gate.y - way_in.point.y).sign() + 1][(way_in.gate.x - way_in.point.x).sign() + 1]
}

// Returns the way in and the way out.
fn plain_ends(obstacle: Obstacle, side: Side) -> (Entrance, Entrance) {
  if side is :front { (obstacle.front, obstacle.back) } else { (obstacle.back, obstacle.front) }
}

fn plain_through(obstacle: Obstacle, side: Side) -> List<Point> {
  if obstacle.kind is :jump | :tyre | :wall { return [] }
  (way_in, way_out) = plain_ends(obstacle, side)
  cells = if side is :front { obstacle.cells } else { obstacle.cells.reversed() }
  [way_in.point]
    + cells.map(cell => Point { x: 2 * cell.column, y: 4 * cell.row })
    + [way_out.point]
}

fn plain_name(obstacle: Obstacle) -> Text { obstacle.kind.name.replace("_", " ") }

fn plain_obstacle(obstacle: Obstacle, side: Side) -> Text {
  if obstacle.kind is :jump | :tyre | :wall { return plain_name(obstacle) }
  through = plain_through(obstacle, side)
  swing = models.swings(through).sum()
  curve = plain_turn(if swing < 0 { "left" } else { "right" }, swing).map(turn => ", {turn}")
  "{plain_name(obstacle)} {plain_meters(models.length(through))}{curve else ""}"
}

fn plain_traps(all: [Obstacle], way_out: Entrance, next: Visit) -> List<Text> {
  var found = List<(Int, Text)>()
  for at, obstacle in all {
    for side in Side.all {
      if at == next.obstacle and side == next.side { continue }
      entrance = models.lure(all, way_out, at, side) else continue

      // A bar is named by its first character, and anything else by the one at that end.
      cells = obstacle.cells
      cell = if obstacle.kind is :jump | :tyre | :wall {
        cells.sorted()[0]
      } else if side is :front {
        cells[0]
      } else {
        cells[cells.size - 1]
      }

      wrong = if obstacle.kind is :jump | :tyre | :wall {
        "wrong side of the next "
      } else {
        "wrong end of the next "
      }

      name = "{if at == next.obstacle { wrong } else { "" }}{plain_name(obstacle)}"
      gap = models.length([way_out.point, entrance.point])
      place = "line {cell.row + 1}, column {cell.column + 1}"
      found.push((gap, "the {name} at {place}, {plain_meters(gap)} ahead"))
    }
  }

  found.sorted_by(trap => trap.0).map(trap => trap.1)
}

// Returns each typed number with its visit, in the order of the run. Backwards, the dog goes in
// where it would have come out.
fn plain_run(typed: Course, is_backwards: Bool) -> List<(Int, Visit)> {
  var order = List<(Int, Visit)>()
  for at, visit in typed.visits {
    if is_backwards {
      order.insert(
        0,
        (at + 1, Visit { ..visit, side: if visit.side is :front { :back } else { :front } }),
      )
    } else {
      order.push((at + 1, visit))
    }
  }

  order
}

// Returns the report's lines, with one space between their words.
fn plain_report(numbered: Course, steps: [Step], is_backwards: Bool) -> List<Text> {
  order = plain_run(numbered, is_backwards)
  var rows: List<Text> = ["No Obstacle From To next Turns on the way"]
  var traps = List<Text>(), length = 0
  for at, (number, visit) in order {
    obstacle = numbered.obstacles[visit.obstacle]
    (way_in, way_out) = plain_ends(obstacle, visit.side)
    start = "{number} {plain_obstacle(obstacle, visit.side)} {plain_from(way_in)}"
    length += models.length(plain_through(obstacle, visit.side))
    (_, next) = order.get(at + 1) else {
      rows.push("{start} finish")
      break
    }

    leg = steps[at].leg else panic("only the last step has no leg")
    run = models.length(leg.routes[0].line)
    var ways = List<Text>()
    for route in leg.routes {
      expect models.length(route.line) == run
      ways.push_unique(plain_turns(route.line))
    }

    length += run
    rows.push("{start} {plain_meters(run)} {ways.join(" OR ")}")
    for trap in plain_traps(numbered.obstacles, way_out, next) {
      traps.push("after {number}: {trap}")
    }
  }

  rows.extend(["", "Length: {plain_meters(length)}"])
  rows.push(if traps.is_empty() { "Traps: none" } else { "Traps:" })
  rows + traps
}

fn expect_plain_report(text: Str, is_backwards: Bool) {
  numbered = course_of(text)
  walked = if is_backwards { backwards.walk_of(numbered) } else { walk.of(numbered) }
  expect describe(numbered, walked).lines().map(line => line.words().list().join(" "))
    == plain_report(numbered, walked.steps, is_backwards)
}

test "a generated map's report is word for word the plain one" (seed: u32) {
  for text in [
    maps.tidy_map(seed).0,
    maps.cramped_map(seed),
    maps.barred_map(seed),
    maps.mixed_map(seed),
  ] {
    expect_plain_report(text, is_backwards: false)
  }
}

// The plain report measures the backward routes, so this also finds them as long as the forward
// ones.
test "a generated map's backward report is word for word the plain one" (seed: u32) {
  for text in maps.two_way_maps(seed) { expect_plain_report(text, is_backwards: true) }
}
