// The letters that give a shape its kind: `@` or `W` in the middle of a bar, and `S` or `L` at an
// end of a line of planks.
import ./geometry { Cell, Point }
import ./obstacles { Entrance, Kind, Obstacle }
import ./problems { Problem }
import ./sheet { Symbol }

// Returns the symbols with each letter replaced by the one that it stands in for, so that a shape
// is made of a single symbol. A letter that's the middle of no bar, or of several, stays as it is.
pub fn strokes_of(symbols: Map<Cell, Symbol>) -> Map<Cell, Symbol> {
  var strokes = copy symbols
  for cell, symbol in symbols {
    match symbol {
      :seesaw | :long_jump => strokes[cell] = :plank
      :tyre | :wall if bars_centered_on(symbols, cell) is [bar] => strokes[cell] = bar
      else => {}
    }
  }

  strokes
}

// Returns the symbol of each bar that runs equally far on both sides of the cell.
fn bars_centered_on(symbols: Map<Cell, Symbol>, cell: Cell) -> List<Symbol> {
  bars: List<(Symbol, Int, Int)> = [
    (:level_bar, 0, 1),
    (:upright_bar, 1, 0),
    (:rising_bar, 1, -1),
    (:falling_bar, 1, 1),
  ]
  bars.filter_map(((bar, rows, columns)) => {
    arm = count_beyond(symbols, cell, bar, rows, columns)
    if arm > 0 and arm == count_beyond(symbols, cell, bar, -rows, -columns) { bar } else { none }
  })
}

// Counts how many times `symbol` follows the cell, in steps of `rows` and `columns`.
fn count_beyond(
  symbols: Map<Cell, Symbol>,
  cell: Cell,
  symbol: Symbol,
  rows: Int,
  columns: Int,
) -> Int {
  var count = 0, next = cell.shifted(rows, columns)
  while symbols.get(next) == symbol {
    count += 1
    next = next.shifted(rows, columns)
  }

  count
}

pub fn kind_of(letter: Symbol) -> Kind {
  match letter {
    :tyre => :tyre
    :wall => :wall
    :seesaw => :seesaw
    :long_jump => :long_jump
    else => panic("only these letters name a kind")
  }
}

// Returns the kind of a bar with these cells and this middle. It's a jump if it has no letter.
pub fn kind_of_bar(symbols: Map<Cell, Symbol>, cells: [Cell], middle: Point) -> Kind {
  var kind = Kind.jump
  for cell in cells.filter(cell => symbols[cell] is :tyre | :wall) {
    // In `-@-W-` each letter has one `-` on either side, but it's all one bar.
    if cell.center() != middle { fail off_middle(symbols, cell) }
    kind = kind_of(symbols[cell])
  }

  kind
}

pub fn off_middle(symbols: Map<Cell, Symbol>, cell: Cell) -> Problem {
  letter = symbols[cell]
  Problem { cell, mistake: :off_middle(kind_of(letter), letter.character) }
}

// Returns the kinds that a shape of planks could be. Only one sort of letter settles it.
pub fn kinds_of_planks(symbols: Map<Cell, Symbol>, cells: [Cell]) -> List<Kind> {
  has_s = cells.any(cell => symbols[cell] is :seesaw)
  has_l = cells.any(cell => symbols[cell] is :long_jump)
  if has_s == has_l { [:seesaw, :long_jump] } else if has_s { [:seesaw] } else { [:long_jump] }
}

// Returns the cells of a seesaw or a long jump, beginning with its letter.
pub fn from_letter(symbols: Map<Cell, Symbol>, cells: [Cell]) -> List<Cell> {
  letter = match cells.filter(cell => symbols[cell] is not :plank) {
    [] => fail Problem { cell: cells[0], mistake: :no_letter }
    [only] => only
    [_, second, ..] => {
      fail Problem { cell: second, mistake: :second_letter(kinds_of_planks(symbols, cells)) }
    }
  }

  onward = if cells[0] == letter { copy cells } else { cells.reversed() }
  if onward[0] != letter {
    fail Problem { cell: letter, mistake: :letter_inside(kind_of(symbols[letter])) }
  }

  onward
}

// The entrance is on the outer edge of `end`, and faces straight away from `inner`.
spec fn is_mouth(entrance: Entrance, end: Cell, inner: Cell) -> Bool {
  (rows, columns) = (end.row - inner.row, end.column - inner.column)
  entrance.point.x == 2 * end.column + columns
    and entrance.point.y == 4 * end.row + 2 * rows
    and entrance.gate.x == 2 * (end.column + columns)
    and entrance.gate.y == 4 * (end.row + rows)
}

// The way in is at the end where a seesaw's `S` or a long jump's `L` is typed, and the way out is
// at the other.
pub spec fn runs_from_letter(
  way_in: Entrance,
  way_out: Entrance,
  obstacle: Obstacle,
  symbols: Map<Cell, Symbol>,
) -> Bool {
  cells = obstacle.cells
  last = cells.size - 1
  last >= 1
    and (if obstacle.kind is :seesaw {
      symbols.get(cells[0]) is some(:seesaw)
    } else {
      symbols.get(cells[0]) is some(:long_jump)
    })
    and is_mouth(way_in, cells[0], cells[1])
    and is_mouth(way_out, cells[last], cells[last - 1])
}

pub spec fn has_letter_in_front(obstacle: Obstacle, symbols: Map<Cell, Symbol>) -> Bool {
  obstacle.kind is not :seesaw | :long_jump
    or runs_from_letter(obstacle.front, obstacle.back, obstacle, symbols)
}
