// Generates maps for the tests of whole courses.
import random
import ./geometry { Cell }
import ./helpers { walked, walked_in_mirror }
import ./problems { BadMap }

// `a` and `b` are the places for a number on each side. `from_a` and `from_b` are the directions
// that the dog then comes from, as the signs of x and y. A one-way obstacle has no `b`.
table Shape | picture: Str                    | from_a: (Int, Int) | from_b: (Int, Int) {
  level     | " a\n---\n  b"                  | (0, -1)            | (0, 1)
  wide      | "a\n----\n   b"                 | (0, -1)            | (0, 1)
  upright   | "a | b"                         | (-1, 0)            | (1, 0)
  rising    | "a  /\n  / b"                   | (-1, -1)           | (1, 1)
  falling   | "  \\ b\na  \\"                 | (-1, 1)            | (1, -1)
  horseshoe | "ooooo\no   o\na   b"           | (0, 1)             | (0, 1)
  hook      | "a ooo\n     o\n     o\n     b" | (-1, 0)            | (0, 1)
  ramp      | "a #### b"                      | (-1, 0)            | (1, 0)
  slanted   | "a #\n   #\n    # b"            | (-1, -1)           | (1, 1)
  weave     | "a xxxx b"                      | (-1, 0)            | (1, 0)
  seesaw    | "a S==="                        | (-1, 0)            | (1, 0)
  long_jump | "=\nL\na"                       | (0, 1)             | (0, -1)
  tyre      | "a\n--@--\n b"                  | (0, -1)            | (0, 1)
  wall      | "a  /\n  W\n / b"               | (-1, -1)           | (1, 1)
  under     | "  a\n  o\n#####\n  o\n  b"     | (0, -1)            | (0, 1)
  over      | " a\n #\no#o\n #\n b"           | (0, -1)            | (0, 1)
}

type Canvas { rows: List<List<u8>> }

fn Canvas.new(height: Int, width: Int) -> Canvas {
  Canvas { rows: List.filled(height, List.filled(width, u8(' '))) }
}

fn Canvas.text(self) -> Text { @rows.map(row => row.utf8_lossy()).join("\n") }

// Nine shapes in a loose grid, with up to nine numbers among their sides. Returns the map, and
// for each number a cell of its obstacle and the direction that the dog should come from.
pub fn tidy_map(seed: u32) -> (Text, List<(Cell, (Int, Int))>) {
  var rng = random.new(seed), canvas = Canvas(24, 48), sides = List<(Cell, Cell, (Int, Int))>()
  for slot in 0..9 {
    shape = Shape.all[rng.below(Shape.all.size)]
    corner = Cell { row: slot / 3 * 8 + rng.below(3), column: slot % 3 * 16 + rng.below(5) }
    var places = Map<u8, Cell>()
    for row, line in shape.picture.lines() {
      for column, byte in line.bytes {
        cell = corner.shifted(row, column)
        if byte is 'a' | 'b' {
          places[byte] = cell
        } else if byte != ' ' {
          canvas.rows[cell.row][cell.column] = byte
          places['*'] = cell
        }
      }
    }

    sides.push((places['a'], places['*'], shape.from_a))
    if places.get('b') is some(place) { sides.push((place, places['*'], shape.from_b)) }
  }

  rng.shuffle(edit sides)
  sides.truncate(1 + rng.below(9))
  for at, (place, _, _) in sides { canvas.rows[place.row][place.column] = '1' + u8(at) }
  (canvas.text(), sides.map(((_, cell, from)) => (cell, from)))
}

// Draws up to four of one symbol, along a random walk from `start`.
fn add_scrap(edit canvas: Canvas, edit rng: random.Rng, start: Cell) {
  var row = start.row, column = start.column
  symbol = "-|/\\oo#".bytes[rng.below(7)]
  for _ in 0..=rng.below(4) {
    canvas.rows[row][column] = symbol
    row = (row + rng.below(3) - 1).clamp(0, 8)
    column = (column + rng.below(3) - 1).clamp(0, 21)
  }
}

// Draws up to nine characters of a bar. Now and then it's a short ramp, whose side is never a trap.
fn add_bar(edit canvas: Canvas, edit rng: random.Rng, start: Cell) {
  (symbol, rows, columns, longest) =
    [("-", 0, 1, 9), ("|", 1, 0, 6), ("/", 1, -1, 6), ("\\", 1, 1, 6), ("#", 0, 1, 4)][rng.below(5)]
  for at in 0..=rng.below(longest) {
    cell = start.shifted(at * rows, at * columns)
    if cell.row < 9 and 0 <= cell.column < 22 { canvas.rows[cell.row][cell.column] = symbol[0] }
  }
}

// Draws a straight obstacle of any kind, in any direction, or a tunnel with a ramp across it.
fn add_any_kind(edit canvas: Canvas, edit rng: random.Rng, middle: Cell) {
  ways = [("-", 0, 1), ("|", 1, 0), ("/", 1, -1), ("\\", 1, 1)]
  words = ["xxx", "S=", "==S", "L==", "=L", "?@?", "??@??", "?W?", "??W??", "o#o", "oo#oo"]
  (way, word) = (rng.below(4), words[rng.below(words.size)])
  (bar, rows, columns) = ways[way]
  canvas.write(word.replace("?", bar), middle, rows, columns)
  if word.has('#') {
    (_, ramp_rows, ramp_columns) = ways[(way + 1 + rng.below(3)) % 4]
    canvas.write("#####", middle, ramp_rows, ramp_columns)
  }
}

// Draws two slanted obstacles of any kinds in an X, whose arms may or may not reach each other.
fn add_slanted_pair(edit canvas: Canvas, edit rng: random.Rng, middle: Cell) {
  words = ["xxxx", "S===", "===L", "####", "oooo", "????", "??@??", "??W??"]
  canvas.write(words[rng.below(words.size)].replace("?", "\\"), middle, 1, 1)
  other_middle = middle.shifted(rng.below(3) - 1, rng.below(7) - 3)
  canvas.write(words[rng.below(words.size)].replace("?", "/"), other_middle, 1, -1)
}

// Leaves out whatever is off the canvas.
fn Canvas.write(edit self, word: Str, middle: Cell, rows: Int, columns: Int) {
  for at, byte in word.bytes {
    cell = middle.shifted((at - word.size / 2) * rows, (at - word.size / 2) * columns)
    if 0 <= cell.row < @rows.size and 0 <= cell.column < @rows[0].size {
      @rows[cell.row][cell.column] = byte
    }
  }
}

// This has tight corners and ties.
pub fn cramped_map(seed: u32) -> Text { scattered_map(seed, add_scrap) }

// This has long bars, which the dog often sees only a part of.
pub fn barred_map(seed: u32) -> Text { scattered_map(seed, add_bar) }

// This has weaves, seesaws, long jumps, tyres, walls and tunnels under ramps, close together.
pub fn mixed_map(seed: u32) -> Text { scattered_map(seed, add_any_kind) }

// This has slanted obstacles that nearly clash, and tunnels that make an X with a ramp.
pub fn slanted_map(seed: u32) -> Text { scattered_map(seed, add_slanted_pair) }

// Scatters numbers and shapes over a small map, and keeps each that leaves it valid. Most of the
// maps that it tries on the way have mistakes.
fn scattered_map(seed: u32, add_shape: fn(edit Canvas, edit random.Rng, Cell)) -> Text {
  var rng = random.new(seed), canvas = Canvas(9, 22), next_number = 2
  canvas.rows[4][10] = '1'
  canvas.rows[4][11] = '|'
  for _ in 0..60 {
    var tried = canvas
    (row, column) = (rng.below(9), rng.below(20))
    is_number = rng.below(2) == 0
    if is_number {
      for offset, digit in "{next_number}".bytes { tried.rows[row][column + offset] = digit }
    } else {
      add_shape(edit tried, edit rng, Cell { row, column })
    }

    (numbered, _) = walked(tried.text()) catch BadMap(_) {
      expect walked_in_mirror(tried.text()) fails BadMap { .. }
      continue
    }

    canvas = tried
    next_number = numbered.visits.size + 1
  }

  canvas.text()
}

// Whether a number is at an obstacle that has an `S` or an `L` typed in it.
pub fn is_one_way(text: Str) -> Bool {
  (numbered, lines) = (walked(text).0, text.lines())
  numbered.visits.any(visit => {
    numbered.obstacles[visit.obstacle].cells.any(cell => lines[cell.row][cell.column] is 'S' | 'L')
  })
}

// Returns the maps of each sort that can be run backwards. The tidy one always can, since it gets
// weaves for its seesaws and long jumps.
pub fn two_way_maps(seed: u32) -> List<Text> {
  tidy = tidy_map(seed).0.replace("S===", "xxxx").replace("=", "x").replace("L", "x")
  [tidy, cramped_map(seed), barred_map(seed), mixed_map(seed)].filter(text => not is_one_way(text))
}

// With these seeds a scrap lands on the 1 of a 10. That leaves a 0, so the map can't even be read.
test "a scrap may spoil a number" { expect walked(cramped_map(each(524400, 2293779))) succeeds }
