// Checks the rules in NOTES.md on generated maps, from their text to the walk.
import ./course { Course }
import ./drawing
import ./geometry { Cell }
import ./helpers { mirrored, pairs, walked, walked_back }
import ./maps { barred_map, cramped_map, mixed_map, tidy_map }
import ./models
import ./report
import ./shapes
import ./sheet
import ./turns { Hand, Turn }
import ./obstacles { Obstacle }
import ./walk { Step }

fn swapped(turn: Turn) -> Turn {
  hand: Hand = match turn.hand {
    :left => :right
    :right => :left
    :about => :about
  }

  Turn { ..turn, hand }
}

// Returns each trap's distance, the way that it faces and its obstacle's cells, as the dog sees
// them from its way out. With an `east` of -1, they're as it would see them in a mirror.
fn traps_seen(
  numbered: Course,
  step: Step,
  east: Int,
) -> List<(F64, (Int, Int), List<(Int, Int)>)> {
  dog = numbered.way_out(step.visit).point
  leg = step.leg else return []
  seen = leg.traps.map(trap => {
    outward = numbered.way_in(trap.visit).outward()
    offsets = numbered.obstacles[trap.visit.obstacle].cells.map(cell => cell.center().minus(dog))
    (trap.meters, (east * outward.x, outward.y), offsets.map(at => (east * at.x, at.y)).sorted())
  })

  seen.sorted()
}

fn walked_either_way(text: Str, backwards: Bool) -> (Course, List<Step>) {
  if backwards { walked_back(text) } else { walked(text) }
}

fn expect_mirror_image(text: Str, backwards: Bool = false) {
  (numbered, steps) = walked_either_way(text, backwards)
  (mirror_numbered, mirror_steps) = walked_either_way(mirrored(text), backwards)
  expect mirror_steps.size == steps.size
  for at, step in steps {
    image = mirror_steps[at]
    expect mirror_numbered.obstacles[image.visit.obstacle].kind
      == numbered.obstacles[step.visit.obstacle].kind
    expect image.through_meters == step.through_meters
    expect image.curve == step.curve.map(swapped)
    expect image.leg?.meters == step.leg?.meters
    (some(leg), some(mirror_leg)) = (step.leg, image.leg) else continue
    expect mirror_leg.traps.map(trap => trap.meters) == leg.traps.map(trap => trap.meters)
    expect traps_seen(mirror_numbered, image, east: -1) == traps_seen(numbered, step, east: 1)
    expect mirror_leg.routes.map(route => route.turns)
      == leg.routes.map(route => route.turns.map(swapped)).reversed()
  }
}

// A leg joins its two obstacles, and touches one only as it leaves the first or enters the second.
fn expect_clear_path(text: Str, backwards: Bool = false) {
  (numbered, steps) = walked_either_way(text, backwards)
  for at in 1..steps.size {
    (from, to) = (steps[at - 1].visit, steps[at].visit)
    leg = steps[at - 1].leg else panic("only the last step has no leg")
    for route in leg.routes {
      line = route.line
      expect line.first() == numbered.way_out(from).point
        and line.last() == numbered.way_in(to).point
      for part in 1..line.size {
        for index, obstacle in numbered.obstacles {
          if (part == 1 and index == from.obstacle)
              or (part == line.size - 1 and index == to.obstacle) {
            continue
          }

          expect not obstacle.cells.any(cell => models.touches(line[part - 1], line[part], cell))
        }
      }
    }
  }
}

// As it takes one obstacle, the dog may graze a corner of another. But to get through that, a
// stride has to end on one of its characters, or touch two that follow each other.
fn runs_through(taken: Obstacle, other: Obstacle) -> Bool {
  line = [taken.front.gate] + taken.track.map(cell => cell.center()) + [taken.back.gate]
  body = if other.track.is_empty() { other.cells } else { other.track }
  pairs(line).any(((a, b)) => {
    body.any(cell => models.touches(b, b, cell))
      or pairs(body)
        .any(((cell, next)) => models.touches(a, b, cell) and models.touches(a, b, next))
  })
}

test "the dog never runs through one obstacle while taking another, but for a tunnel and a ramp" (
  seed: u32,
) {
  for text in [barred_map(seed), mixed_map(seed), maps.slanted_map(seed)] {
    (numbered, _) = walked(text)
    for visit in numbered.visits {
      taken = numbered.obstacles[visit.obstacle]
      for other in numbered.obstacles.filter(obstacle => obstacle != taken) {
        expect (taken.kind, other.kind) is (:tunnel, :ramp) | (:ramp, :tunnel)
          or not runs_through(taken, other)
      }
    }
  }
}

test "each number's obstacle is taken in turn, from that number's side" (seed: u32) {
  (text, expected) = tidy_map(seed)
  (numbered, steps) = walked(text)
  expect steps.size == expected.size
  for at, (cell, from) in expected {
    visit = steps[at].visit
    expect numbered.obstacles[visit.obstacle].cells.has(cell)
    outward = numbered.way_in(visit).outward()
    expect (outward.x.sign(), outward.y.sign()) == from
  }
}

test "on a tidy map, the path is clear and mirroring only swaps left and right" (seed: u32) {
  (text, _) = tidy_map(seed)
  expect_clear_path(text)
  expect_mirror_image(text)
}

test "on a cramped map, the path is clear and mirroring only swaps left and right" (seed: u32) {
  text = cramped_map(seed)
  expect_clear_path(text)
  expect_mirror_image(text)

  // The drawing hides no obstacle and no number, and the report has a line for each number.
  (numbered, steps) = walked(text)
  picture = drawing.draw(sheet.read(text), numbered, steps)
  shown = picture.lines().map(line => line.cut(':').1 else "").join("")
  expect shown.bytes.filter(byte => not " .!<>^v".has(byte))
    == text.bytes.filter(byte => not " \n".has(byte))
  expect report.describe(numbered, walk.of(numbered)).lines()[steps.size].contains("finish")
}

test "among long bars, the mirror image has the same traps" (seed: u32) {
  expect_mirror_image(barred_map(seed))
}

test "with every kind of obstacle, the path is clear and mirroring only swaps left and right" (
  seed: u32,
) {
  text = mixed_map(seed)
  expect_clear_path(text)
  expect_mirror_image(text)
}

test "backwards, the path is clear and mirroring only swaps left and right" (seed: u32) {
  for text in maps.two_way_maps(seed) {
    expect_clear_path(text, backwards: true)
    expect_mirror_image(text, backwards: true)
  }
}

// This goes by the characters that were typed, and not by the kind or the side that was found.
fn expect_entered_at_letters(text: Str) {
  (numbered, steps) = walked(text)
  lines = text.lines()
  for step in steps {
    cells = numbered.obstacles[step.visit.obstacle].cells
    (way_in, way_out) = (numbered.way_in(step.visit).point, numbered.way_out(step.visit).point)
    for cell in cells {
      typed = lines[cell.row][cell.column]
      if typed is 'S' | 'L' | '=' {
        expect models.touches(way_in, way_in, cell) == (typed != '=')
        expect typed == '=' or not models.touches(way_out, way_out, cell)
      }
    }
  }
}

test "the dog steps onto a seesaw or a long jump at its letter, in the mirror too" (seed: u32) {
  for text in [tidy_map(seed).0, mixed_map(seed)] {
    expect_entered_at_letters(text)
    expect_entered_at_letters(mirrored(text))
  }
}

test "the mixed maps send the dog over every kind of obstacle, and under a ramp" {
  var kinds = Set<obstacles.Kind>(), has_crossing = false
  for seed in 0..100 {
    (numbered, _) = walked(mixed_map(u32(seed)))
    for visit in numbered.visits {
      obstacle = numbered.obstacles[visit.obstacle]
      kinds.add(obstacle.kind)
      if obstacle.track.size > obstacle.cells.size { has_crossing = true }
    }
  }

  expect kinds == Set.of(obstacles.Kind.all) and has_crossing
}

// Only the letter of an obstacle that has one shows its kind.
fn part_name(obstacle: Obstacle, cell: Cell) -> Text {
  match obstacle.kind {
    :seesaw | :long_jump if cell != obstacle.cells[0] => "plank"
    :tyre | :wall if cell.center() != obstacle.front.point => "jump"
    else => obstacle.kind.name
  }
}

// The proofs about paths and traps start from the obstacles, so they can't see a cell that's left
// out.
test "every symbol on a map is in just one obstacle, of its own kind" (seed: u32) {
  for text in [tidy_map(seed).0, cramped_map(seed), mixed_map(seed)] {
    var typed = List<(Int, Int, Text)>()
    for row, line in text.lines() {
      for column, byte in line.bytes {
        match byte {
          '-' | '|' | '/' | '\\' => typed.push((row, column, "jump"))
          '@' => typed.push((row, column, "tyre"))
          'W' => typed.push((row, column, "wall"))
          'o' => typed.push((row, column, "tunnel"))
          '#' => typed.push((row, column, "ramp"))
          'x' => typed.push((row, column, "weave"))
          'S' => typed.push((row, column, "seesaw"))
          'L' => typed.push((row, column, "long_jump"))
          '=' => typed.push((row, column, "plank"))
          else => {}
        }
      }
    }

    found = walked(text).0.obstacles.flat_map(obstacle => {
      obstacle.cells.map(cell => (cell.row, cell.column, part_name(obstacle, cell)))
    })

    expect found.sorted() == typed
  }
}

test "a map that's its own mirror image has no favorite side" {
  expect_mirror_image(each("1,2\n---", " 1\n---\n\n\n---\n 2", " 1\n---\n\n\n#####\n\n  2\n ---"))
}

// Otherwise `walk --mirror` could list two equally near traps in another order than `walk` does.
test "a mirrored map has the same obstacles, in the same order, as its text" (seed: u32) {
  image = sheet.read(tidy_map(seed).0).mirrored()
  expect shapes.recognize(image.symbols) == shapes.recognize(sheet.read(image.text()).symbols)
}
