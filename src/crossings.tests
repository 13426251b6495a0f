import random
import server/scenarios
import ./helpers { expect_mouth, headings, messages, recognized, walked }
import ./main { expect_refused, printed }
import ./problems { BadMap }
import ./shapes { recognize }

// Returns each obstacle's kind, how many characters it has, and how many it runs through.
fn sizes(text: Str) -> List<(obstacles.Kind, Int, Int)> {
  recognized(text)
    .map(obstacle => (obstacle.kind, Int(obstacle.cells.size), Int(obstacle.track.size)))
}

test "a tunnel passes under a ramp across, down or slanted" {
  expect sizes(each(" o\n###\n o", "o\n###\n  o", "  o\n###\no"))
    == [(:tunnel, 2, 3), (:ramp, 3, 3)]
  expect sizes(each(" #\no#o\n #", "#\no#o\n  #", "# o\n #\no #"))
    == [(:ramp, 3, 3), (:tunnel, 2, 3)]
}

test "a mouth may face another character of the ramp than the one that it passes under" {
  expect sizes("o\n o\n####\n o\n o") == [(:tunnel, 4, 5), (:ramp, 4, 4)]
  expect sizes("  o\n o\n####\n   o") == [(:tunnel, 3, 4), (:ramp, 4, 4)]
}

test "a tunnel may pass under more than once" {
  expect sizes(" o  o\n######\n o  o\n  oo") == [(:tunnel, 6, 8), (:ramp, 6, 6)]
  expect sizes(" o\n###\n o\n o\n###\n o") == [(:tunnel, 4, 6), (:ramp, 3, 3), (:ramp, 3, 3)]
}

test "a tunnel and the ramp over it are each run to their own other end" {
  map = """
              1
              o
              o
      ################ 3
              o
               ooo           2 |
    """
  expect printed(map) == """
    1:           1
    2:           o
    3:           o
    4:   ################.3...
    5:           o            .<....
    6:            ooo......>....2.|.

    No  Obstacle                From  To next  Turns on the way
     1  tunnel 5.9 m, left 90°  N       6.8 m  straight
     2  jump                    W       6.8 m  left 180°
     3  ramp 8.0 m              E      finish

    Length: 27.5 m
    Traps: none

    """
}

test "a tunnel can be one character on each side of a ramp" {
  map = """
       1
       o
    ######
       o
    """
  expect printed(map) == """
    1:    1
    2:    o
    3: ######
    4:    o

    No  Obstacle      From  To next  Turns on the way
     1  tunnel 3.0 m  N      finish

    Length: 3.0 m
    Traps: none

    """
}

const not_straight_under = "a tunnel has to run straight under the ramp and out on the other side"

test "each mouth that's left facing a ramp is refused, though its tunnel has no number" {
  (text, places) = each(
    ("o\no\n###\no\no", "2, column 1; 4, column 1"),
    (" o\n o\n####\n oo", "2, column 2"),
    ("  o\n o\n ###\n   o\n   o", "4, column 4"),
    ("##ooo##", "1, column 3; 1, column 5"),
    ("o\n o\n  ###", "2, column 2"),
    (" o\n###\n o\n###", "3, column 2"),
  )
  expect messages(walked, text)
    == places.split_text("; ").map(place => "line {place}: {not_straight_under}")
}

test "every command refuses a tunnel that bends just after a ramp" with scenarios {
  expect_refused("   o\n   o\n######\n   oooooo 1\n", "line 2, column 4: {not_straight_under}")
}

test "a mouth that faces a ramp is reported with the other mistakes in the shapes" {
  expect messages(walked, "x   oo##   S   7") == [
    "line 1, column 1: a weave needs two characters, to show which way it runs",
    "line 1, column 6: {not_straight_under}",
    "line 1, column 12: a seesaw needs two characters, to show which way it runs",
  ]
}

test "a tunnel isn't blamed for a ramp that's badly drawn" {
  expect messages(walked, " o\n o\n###\n o #\n o")
    == ["line 3, column 3: a ramp bends here, but has to be straight"]
}

test "a tunnel is cut in two by a ramp that neither piece faces, and by anything else" {
  text = each("oo\n####\n oo", " o\n o\nxxx\n o\n o", " o\n o\nS==\n o\n o", " o\n o\n---\n o\n o")
  expect sizes(text).filter(found => found.0 is :tunnel) == [(:tunnel, 2, 2), (:tunnel, 2, 2)]
}

test "two tunnels can lie along a ramp, and one can slant under it between its characters" {
  map = """
    1 ooooo
        #########         2
          ooooo            o    #
                            o  #
                             o#
                             #o
                            #  o
                           #    o
    """
  expect printed(map) == """
    1: 1 ooooo.......>
    2:     #########  .......2
    3:       ooooo            o    #
    4:                         o  #
    5:                          o#
    6:                          #o
    7:                         #  o
    8:                        #    o

    No  Obstacle      From  To next  Turns on the way
     1  tunnel 2.5 m  W       8.4 m  right 63°
     2  tunnel 6.7 m  NW     finish

    Length: 17.6 m
    Traps: none

    """
}

test "nothing but a tunnel passes under a ramp" {
  expect sizes(" x\n x\n###\n x\n x") == [(:weave, 2, 2), (:ramp, 3, 3), (:weave, 2, 2)]
}

test "a ramp that isn't straight joins nothing" {
  expect messages(walked, " o\n###\n o #").size == 3
}

test "a character that's in two crossings is refused as a fork" {
  (text, place) = each(
    ("o o\n###\no o", "line 2, column 2"),
    (" o\n o\n#####\n o o", "line 2, column 2"),
    (" o\n###\n o\n###\n o", "line 3, column 2"),
  )
  expect messages(walked, text) == [
    "{place}: a tunnel or a ramp forks here; draw it one character thick, with no character in two crossings",
  ]
}

test "a tunnel that meets itself under a ramp is a closed ring" {
  expect messages(walked, " oo\no  o\no ###\no  o\n oo")
    == ["line 1, column 2: this shape is a closed ring, with no way in"]
}

test "a number that's beside only the character that a tunnel passes under is the ramp's" {
  (numbered, _) = walked("  o  1\n########\n    o")
  expect numbered.obstacles[numbered.visits[0].obstacle].kind is :ramp
}

// Counting only the `o`, this number would be halfway.
test "the characters under ramps count in a number's place along the tunnel" {
  (numbered, _) = walked(" #  #     1\no#oo#oooooooooooooo\n #  #")
  expect numbered.way_in(numbered.visits[0]).gate == Point { x: 38, y: 4 }
}

test "the mouths of a tunnel under a ramp are traps, but the crossing isn't" {
  (_, steps) = walked("          #\n1 |      o#o\n          #\n2 |")
  expect steps[0].leg.map(leg => leg.traps.map(trap => trap.meters)) == [3.25]

  // The dog looks straight at this crossing, and neither mouth faces it.
  (_, beside) = walked("           o\n           o\n1 |       ###\n           o\n           o\n2 |")
  expect beside[0].leg.map(leg => leg.traps.map(trap => trap.meters)) == [3.75]
}

// The rest of this file works out the tunnels again, from the words of the rule.

fn are_touching(a: Cell, b: Cell) -> Bool {
  max((a.row - b.row).abs(), (a.column - b.column).abs()) == 1
}

// Where a tunnel turns a square corner, it doesn't also cut across it.
fn plain_neighbors(cell: Cell, tunnel: [Cell]) -> List<Cell> {
  tunnel.filter(other => {
    are_touching(cell, other)
      and (cell.row == other.row
        or cell.column == other.column
        or not tunnel.has(Cell { ..cell, row: other.row })
          and not tunnel.has(Cell { ..other, row: cell.row }))
  })
}

fn can_be_joined(cell: Cell, tunnel: [Cell], ramp: [Cell]) -> Bool {
  neighbors = plain_neighbors(cell, tunnel)
  neighbors.is_empty()
    or neighbors.size == 1 and ramp.any(faced => is_between(neighbors[0], cell, faced))
}

fn is_between(a: Cell, middle: Cell, b: Cell) -> Bool {
  are_touching(a, middle)
    and a.row + b.row == 2 * middle.row
    and a.column + b.column == 2 * middle.column
}

// Returns every step that a dog can take inside a tunnel, or none if the map has to be refused.
fn plain_steps(tunnel: [Cell], ramps: [List<Cell>]) -> List<(Cell, Cell)>? {
  var steps = List<(Cell, Cell)>(), crossed = List<Cell>()
  for a in tunnel {
    for b in plain_neighbors(a, tunnel) { steps.push((a, b)) }
    for b in tunnel.filter(other => a < other) {
      for ramp in ramps {
        under = ramp.first_where(cell => is_between(a, cell, b)) else continue
        if under == ramp[0] or under == ramp[ramp.size - 1] { continue }
        if can_be_joined(a, tunnel, ramp) and can_be_joined(b, tunnel, ramp) {
          steps.extend([(a, under), (under, a), (b, under), (under, b)])
          crossed.extend([a, under, b])
        }
      }
    }
  }

  if Set.of(crossed).size < crossed.size { return none }
  if tunnel.any(cell => steps.count(step => step.0 == cell) is not 1 | 2) { return none }

  // Only a ring is left after the loose ends have been cut off, again and again.
  var left = steps
  while left.first_where(step => left.count(other => other.0 == step.0) == 1) is some((end, _)) {
    left = left.filter(((a, b)) => a != end and b != end)
  }

  if left.is_empty() { steps.sorted() } else { none }
}

// Returns each end of a tunnel that has a ramp's character straight ahead, in reading order.
fn plain_dead_ends(steps: [(Cell, Cell)], ramps: [List<Cell>]) -> List<Cell> {
  steps
    .filter(((end, _)) => steps.count(step => step.0 == end) == 1)
    .filter(((end, inner)) => ramps.join([]).any(faced => is_between(inner, end, faced)))
    .map(((end, _)) => end)
}

// Returns one or two ramps side by side, and scraps of tunnel that begin on both sides of them.
fn scribble(edit rng: random.Rng) -> (List<Cell>, List<List<Cell>>) {
  (rows, columns) = headings[rng.below(4)]
  gap = 2 + rng.below(3)
  ramps = List.filled_by(1 + rng.below(2), at => {
    start = Cell { row: at * gap * columns, column: -at * gap * rows }
    List.filled_by(2 + rng.below(6), step => start.shifted(step * rows, step * columns))
  })

  var tunnel = Set<Cell>()
  for _ in 0..=rng.below(3) {
    ramp = ramps[rng.below(ramps.size)]
    (under, first) = (ramp[rng.below(ramp.size)], rng.below(4))
    for side in [first, first + 4] {
      var cell = under, heading = side
      for _ in 0..=rng.below(3) {
        cell = cell.shifted(headings[heading].0, headings[heading].1)
        tunnel.add(cell)
        heading = (heading + rng.below(5) - 2).floor_mod(8)
      }
    }
  }

  (tunnel.keys().filter(cell => not ramps.any(ramp => ramp.has(cell))), ramps)
}

fn expect_plain_tunnels(tunnel: [Cell], ramps: [List<Cell>]) {
  var symbols = Map.of(tunnel, cell => (cell, Symbol.tunnel))
  for cell in ramps.join([]) { symbols[cell] = :ramp }
  expected = plain_steps(tunnel, ramps) else {
    expect recognize(symbols) fails BadMap { .. }
    return
  }

  dead_ends = plain_dead_ends(expected, ramps)
  found = recognize(symbols) catch BadMap(bad) {
    expect bad.problems.map(problem => problem.cell) == dead_ends.map(end => some(end))
    return
  }

  expect dead_ends == []
  expect found.map(obstacle => obstacle.top_left()).is_sorted()
  expect found.filter(obstacle => obstacle.kind is :ramp).map(ramp => ramp.track).sorted()
    == ramps.sorted()

  var steps = List<(Cell, Cell)>()
  for obstacle in found {
    track = obstacle.track
    own = if obstacle.kind is :tunnel { Symbol.tunnel } else { Symbol.ramp }
    expect obstacle.cells == track.filter(cell => symbols[cell] == own)

    // It's entered and left only at its own two ends.
    expect symbols[track[0]] == own and symbols[track[track.size - 1]] == own
    expect_mouth(obstacle.front, track[0], inner: track[1])
    expect_mouth(obstacle.back, track[track.size - 1], inner: track[track.size - 2])
    if obstacle.kind is :ramp { continue }
    for at in 1..track.size {
      steps.extend([(track[at - 1], track[at]), (track[at], track[at - 1])])
    }
  }

  expect steps.sorted() == expected
}

test "scraps of tunnel are joined just where the rule says, and keep their own ends" (seed: u32) {
  var rng = random.new(seed)
  for _ in 0..30 {
    (tunnel, ramps) = scribble(edit rng)
    expect_plain_tunnels(tunnel, ramps)
  }
}

test "the scraps often make a sound crossing, and often have to be refused" {
  var rng = random.new(1), joined = 0, cut = 0, refused = 0
  for _ in 0..1000 {
    (tunnel, ramps) = scribble(edit rng)
    match plain_steps(tunnel, ramps) {
      some(steps) if plain_dead_ends(steps, ramps).size > 0 => cut += 1
      some(steps) => if steps.any(step => not tunnel.has(step.0)) { joined += 1 }
      none => refused += 1
    }
  }

  expect joined > 50 and cut > 50 and refused > 50
}
