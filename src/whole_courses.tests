// Checks the rules in NOTES.md on generated maps, from their text to the walk.
import random
import ./course { Course }
import ./drawing
import ./geometry { Cell }
import ./models
import ./problems { BadMap }
import ./report
import ./sheet
import ./turns { Hand, Turn }
import ./walk { Step }

// `a` and `b` are the places for a number on each side. `from_a` and `from_b` are the directions
// that the dog then comes from, as the signs of x and y.
table Shape | picture: Str                    | from_a: (Int, Int) | from_b: (Int, Int) {
  level     | " a\n---\n  b"                  | (0, -1)            | (0, 1)
  wide      | "a\n----\n   b"                 | (0, -1)            | (0, 1)
  upright   | "a | b"                         | (-1, 0)            | (1, 0)
  rising    | "a  /\n  / b"                   | (-1, -1)           | (1, 1)
  falling   | "  \\ b\na  \\"                 | (-1, 1)            | (1, -1)
  horseshoe | "ooooo\no   o\na   b"           | (0, 1)             | (0, 1)
  hook      | "a ooo\n     o\n     o\n     b" | (-1, 0)            | (0, 1)
  ramp      | "a #### b"                      | (-1, 0)            | (1, 0)
  slanted   | "a #\n   #\n    # b"            | (-1, -1)           | (1, 1)
}

type Canvas { rows: List<List<u8>> }

fn Canvas.new(height: Int, width: Int) -> Canvas {
  Canvas { rows: List.filled(height, List.filled(width, u8(' '))) }
}

fn Canvas.text(self) -> Text { @rows.map(row => row.utf8_lossy()).join("\n") }

// Nine shapes in a loose grid, with up to nine numbers among their 18 sides. Returns the map, and
// for each number a cell of its obstacle and the direction that the dog should come from.
fn tidy_map(seed: u32) -> (Text, List<(Cell, (Int, Int))>) {
  var rng = random.new(seed), canvas = Canvas(24, 48), sides = List<(Cell, Cell, (Int, Int))>()
  for slot in 0..9 {
    shape = Shape.all[rng.below(Shape.all.size)]
    corner = Cell { row: slot / 3 * 8 + rng.below(3), column: slot % 3 * 16 + rng.below(5) }
    var places = Map<u8, Cell>()
    for row, line in shape.picture.lines() {
      for column, byte in line.bytes {
        cell = corner.shifted(row, column)
        if byte is 'a' | 'b' {
          places[byte] = cell
        } else if byte != ' ' {
          canvas.rows[cell.row][cell.column] = byte
          places['*'] = cell
        }
      }
    }

    sides.extend([
      (places['a'], places['*'], shape.from_a),
      (places['b'], places['*'], shape.from_b),
    ])
  }

  rng.shuffle(edit sides)
  sides.truncate(1 + rng.below(9))
  for at, (place, _, _) in sides { canvas.rows[place.row][place.column] = '1' + u8(at) }
  (canvas.text(), sides.map(((_, cell, from)) => (cell, from)))
}

// Scatters scraps over a small map, and keeps each that leaves it valid. This makes tight corners
// and ties, and most of the maps that it tries on the way have mistakes.
fn cramped_map(seed: u32) -> Text {
  var rng = random.new(seed), canvas = Canvas(9, 22), next_number = 2
  canvas.rows[4][10] = '1'
  canvas.rows[4][11] = '|'
  for _ in 0..60 {
    var tried = canvas, row = rng.below(9), column = rng.below(20)
    is_number = rng.below(2) == 0
    if is_number {
      for offset, digit in "{next_number}".bytes { tried.rows[row][column + offset] = digit }
    } else {
      symbol = "-|/\\oo#".bytes[rng.below(7)]
      for _ in 0..=rng.below(4) {
        tried.rows[row][column] = symbol
        row = (row + rng.below(3) - 1).clamp(0, 8)
        column = (column + rng.below(3) - 1).clamp(0, 21)
      }
    }

    (numbered, _) = walked(tried.text()) catch BadMap(_) {
      expect walked(mirrored(tried.text())) fails BadMap { .. }
      continue
    }

    canvas = tried
    next_number = numbered.visits.size + 1
  }

  canvas.text()
}

fn walked(text: Str) -> (Course, List<Step>) {
  numbered = course.read(sheet.read(text))
  (numbered, walk.steps(numbered))
}

fn mirrored(text: Str) -> Text { sheet.read(text).mirrored().text() }

fn swapped(turn: Turn) -> Turn {
  hand: Hand = match turn.hand {
    :left => :right
    :right => :left
    :about => :about
  }

  Turn { ..turn, hand }
}

fn expect_mirror_image(text: Str) {
  (numbered, steps) = walked(text)
  (mirror_numbered, mirror_steps) = walked(mirrored(text))
  expect mirror_steps.size == steps.size
  for at, step in steps {
    image = mirror_steps[at]
    expect mirror_numbered.obstacles[image.visit.obstacle].kind
      == numbered.obstacles[step.visit.obstacle].kind
    expect image.through_millimeters == step.through_millimeters
    expect image.curve == step.curve.map(swapped)
    expect image.leg?.millimeters == step.leg?.millimeters
    (some(leg), some(mirror_leg)) = (step.leg, image.leg) else continue
    expect mirror_leg.traps.map(trap => trap.millimeters) == leg.traps.map(trap => trap.millimeters)
    expect mirror_leg.routes.map(route => route.turns)
      == leg.routes.map(route => route.turns.map(swapped)).reversed()
  }
}

// A leg joins its two obstacles, and touches one only as it leaves the first or enters the second.
fn expect_clear_path(text: Str) {
  (numbered, steps) = walked(text)
  for at in 1..steps.size {
    (from, to) = (steps[at - 1].visit, steps[at].visit)
    leg = steps[at - 1].leg else panic("only the last step has no leg")
    for route in leg.routes {
      line = route.line
      expect line.first() == numbered.way_out(from).point
        and line.last() == numbered.way_in(to).point
      for part in 1..line.size {
        for index, obstacle in numbered.obstacles {
          if (part == 1 and index == from.obstacle)
              or (part == line.size - 1 and index == to.obstacle) {
            continue
          }

          expect not obstacle.cells.any(cell => models.touches(line[part - 1], line[part], cell))
        }
      }
    }
  }
}

test "each number's obstacle is taken in turn, from that number's side" (seed: u32) {
  (text, expected) = tidy_map(seed)
  (numbered, steps) = walked(text)
  expect steps.size == expected.size
  for at, (cell, from) in expected {
    visit = steps[at].visit
    expect numbered.obstacles[visit.obstacle].cells.has(cell)
    outward = numbered.way_in(visit).outward()
    expect (outward.x.sign(), outward.y.sign()) == from
  }
}

test "on a tidy map, the path is clear and mirroring only swaps left and right" (seed: u32) {
  (text, _) = tidy_map(seed)
  expect_clear_path(text)
  expect_mirror_image(text)
}

test "on a cramped map, the path is clear and mirroring only swaps left and right" (seed: u32) {
  text = cramped_map(seed)
  expect_clear_path(text)
  expect_mirror_image(text)

  // The drawing hides no obstacle and no number, and the report has a line for each number.
  (numbered, steps) = walked(text)
  picture = drawing.draw(sheet.read(text), numbered, steps)
  shown = picture.lines().map(line => line.cut(':').1 else "").join("")
  expect shown.bytes.filter(byte => not " .!<>^v".has(byte))
    == text.bytes.filter(byte => not " \n".has(byte))
  expect report.describe(numbered, steps).lines()[steps.size].contains("finish")
}

test "a map that's its own mirror image has no favorite side" {
  expect_mirror_image(each("1,2\n---", " 1\n---\n\n\n---\n 2", " 1\n---\n\n\n#####\n\n  2\n ---"))
}
