// A map as it was typed: its symbols, numbers and notes, before any of them has a meaning.
import printf
import ./geometry { Cell }
import ./problems { Problem, fail_if_any }

pub table Symbol | character: Char {
  ground         | '.'
  level_bar      | '-'
  upright_bar    | '|'
  rising_bar     | '/'
  falling_bar    | '\\'
  tunnel         | 'o'
  ramp           | '#'
  weave          | 'x'
  plank          | '='
  seesaw         | 'S'
  long_jump      | 'L'
  tyre           | '@'
  wall           | 'W'
}

pub type Number = Int where it >= 1

// A number such as `12`, or several that share a place, such as `3,7`. `start` is its left end.
pub data Label { start: Cell, text: Text, numbers: List<Number> }

// `notes` holds the lines that begin with a semicolon, by row.
pub data Sheet { symbols: Map<Cell, Symbol>, labels: List<Label>, notes: Map<Int, Text> }

pub fn Label.last_column(self) -> Int { @start.column + @text.size - 1 }

pub fn read(text: Str) -> Sheet {
  var sheet = Sheet { symbols: Map(), labels: [], notes: Map() }, problems = List<Problem>()
  for row, line in text.trim_prefix("\u{FEFF}").lines() {
    if note_in(line) is some(note) {
      sheet.notes[row] = note
    } else {
      sheet.read_row(row, line.char_list(), edit problems)
    }
  }

  fail_if_any(problems)
  sheet
}

// Returns the line as it's safe to print, if it's a note. Someone else may have written it.
fn note_in(line: Str) -> Text? {
  var spaced = copy line
  for blank in ["\t", "\u{B}", "\u{C}", "\r"] { spaced = spaced.replace(blank, " ") }
  safe = printf.replace_control_chars(spaced)
  if safe.replace("\u{A0}", " ").trim_start().starts_with(";") { safe } else { none }
}

fn Sheet.read_row(edit self, row: Int, characters: [Char], edit problems: List<Problem>) {
  var column = 0
  for run in characters.chunks_by(is_in_label) {
    start = Cell { row, column }
    column += run.size

    if is_in_label(run[0]) {
      var text = ""
      for character in run { text.push_char(character) }
      match parse_numbers(text) {
        some(numbers) => @labels.push(Label { start, text, numbers })
        none => problems.push(Problem { cell: start, mistake: :bad_number(text) })
      }

      continue
    }

    for offset, character in run {
      cell = Cell { row, column: start.column + offset }
      if Symbol.all.first_where(symbol => symbol.character == character) is some(symbol) {
        @symbols[cell] = symbol
      } else if not is_blank(character) {
        problems.push(Problem { cell, mistake: :unknown_character(character) })
      }
    }
  }
}

fn is_in_label(character: Char) -> Bool { character is '0'..='9' | ',' }

// Mail and chat programs turn runs of spaces into no-break spaces.
fn is_blank(character: Char) -> Bool { character is ' ' | '\u{A0}' }

fn parse_numbers(text: Str) -> List<Number>? {
  var numbers = List<Number>()
  for digits in text.split(',') {
    number = try digits.to_int()
    numbers.push(try Number.of(number))
  }

  numbers
}

// Returns the character in each cell that holds a symbol or a part of a label.
pub fn Sheet.characters(self) -> Map<Cell, Char> {
  claim every cell, _ in @symbols { result.has(cell) }

  var characters = Map<Cell, Char>()
  for cell, symbol in @symbols { characters[cell] = symbol.character }
  for label in @labels {
    for offset, character in label.text.char_list() {
      characters[Cell { ..label.start, column: label.start.column + offset }] = character
    }
  }

  characters
}

// Lays characters out as lines, by row, with `left` as the first column. Empty rows are left out.
pub fn lay_out(characters: Map<Cell, Char>, left: Int) -> Map<Int, Text> {
  var lines = Map<Int, Text>()
  for cells in characters.keys().sorted().chunks_by(cell => cell.row) {
    var line = "", column = left
    for cell in cells {
      line.add(" ".repeat(cell.column - column))
      line.push_char(characters[cell])
      column = cell.column + 1
    }

    lines[cells[0].row] = line
  }

  lines
}

// Returns text that reads back as this sheet.
pub fn Sheet.text(self) -> Text {
  var lines = lay_out(@characters(), left: 0), text = ""
  for row, note in @notes { lines[row] = note }
  last_row = lines.keys().max() else return ""
  for row in 0..=last_row { text.add("{lines.get(row) else ""}\n") }
  text
}

fn Symbol.mirrored(self) -> Symbol {
  match self {
    :rising_bar => :falling_bar
    :falling_bar => :rising_bar
    :ground | :level_bar | :upright_bar | :tyre | :wall => self
    :tunnel | :ramp | :weave | :plank | :seesaw | :long_jump => self
  }
}

// A label moves as a whole, so that 12 doesn't become 21.
pub fn Label.mirrored(self, column_sum: Int) -> Label {
  claim result.numbers == @numbers and result.text == @text and result.start.row == @start.row
  claim result.start.column + @last_column() == column_sum
  claim result.last_column() + @start.column == column_sum

  Label { ..self, start: Cell { ..@start, column: column_sum - @last_column() } }
}

spec fn are_opposites(symbol: Symbol, image: Symbol) -> Bool {
  if symbol is :rising_bar {
    image is :falling_bar
  } else if symbol is :falling_bar {
    image is :rising_bar
  } else {
    image == symbol
  }
}

// Each of the first map's symbols has its opposite in the second, on the other side of the line.
spec fn has_images(symbols: Map<Cell, Symbol>, images: Map<Cell, Symbol>, column_sum: Int) -> Bool {
  every cell, symbol in symbols {
    any place, image in images {
      place.row == cell.row
        and place.column + cell.column == column_sum
        and are_opposites(symbol, image)
    }
  }
}

spec fn is_flipped(sheet: Sheet, image: Sheet, column_sum: Int) -> Bool {
  has_images(sheet.symbols, image.symbols, column_sum)
    and has_images(image.symbols, sheet.symbols, column_sum)
    and image.labels.size == sheet.labels.size
    and every at, label in sheet.labels {
      image.labels[at].text == label.text
        and image.labels[at].start.row == label.start.row
        and image.labels[at].start.column + label.start.column + label.text.size - 1 == column_sum
    }
}

// Flips the map between its own left and right edges, so flipping twice gives it back.
pub fn Sheet.mirrored(self) -> Sheet {
  // Mirroring keeps every number.
  claim result.labels.size == @labels.size
  claim every at in 0..@labels.size { result.labels[at].numbers == @labels[at].numbers }

  // Every symbol and number is flipped about one upright line, and slanted bars lean the other way.
  claim @symbols.is_empty() or any column_sum: Int { is_flipped(self, result, column_sum) }

  columns = @characters().map((cell, _) => cell.column)
  (some(left), some(right)) = (columns.min(), columns.max()) else return self
  flipped = Sheet {
    symbols: Map.of_pairs(
      @symbols.map((cell, symbol) => (cell.mirrored(left + right), symbol.mirrored()))
    ),
    labels: @labels.map(label => label.mirrored(left + right)),
    notes: @notes,
  }

  prove has_images(@symbols, flipped.symbols, left + right)
  flipped
}
