import ./helpers { messages }
import ./problems { BadMap }

test "symbols, labels and notes keep their places" {
  text = "; Tisdagsträning\n\n 12 |  3,7\n. oo#\n"
  sheet = read(text)
  expect sheet.labels == [
    Label { start: Cell { row: 2, column: 1 }, text: "12", numbers: [12] },
    Label { start: Cell { row: 2, column: 7 }, text: "3,7", numbers: [3, 7] },
  ]
  expect sheet.symbols.get(Cell { row: 2, column: 4 }) == :upright_bar
  expect sheet.symbols.size == 5
  expect sheet.text() == text
}

test "a map survives Windows and e-mail" {
  expect read("\u{FEFF}; å\r\n1\u{A0}| \r\n").text() == "; å\n1 |\n"
}

test "a note may be indented, even after e-mail has changed its spaces" {
  note = "{each(" ", "\u{A0}", "\u{A0} \u{A0}")}; klass 2"
  expect read("{note}\n1 |").text() == "{note}\n1 |\n"
}

test "a note that follows a page break is still a note in the mirrored map" {
  expect read(read("\u{C}; klass 2\n1 |").mirrored().text()).text() == " ; klass 2\n| 1\n"
}

test "every stray character is reported, in columns of characters" {
  expect messages(read, "å\t|\n 1,") == [
    "line 1, column 1: 'å' (U+00E5) isn't a map symbol; a note's line begins with ;",
    "line 1, column 2: a tab has no fixed width, so use spaces",
    "line 2, column 2: '1,' isn't an obstacle's number, such as 3, or a list, such as 3,7",
  ]
}

test "a number is a whole number from 1" {
  expect messages(read, each("0", ",", "1,,2", ",1", "2,0", "99999999999999999999")).size == 1
}

test "mirroring flips the shapes, but not the numbers or the notes" {
  expect read("; 1 /\n  12 /  ooo\n  3,4 \\ #\n").mirrored().text()
    == "; 1 /\n  ooo  \\ 12\n    # / 3,4\n"
  expect read("; only a note\n").mirrored().text() == "; only a note\n"
}

type Piece = symbol(Symbol) | number(u8) | space | line_break

test "mirroring a map twice gives it back" (pieces: List<Piece>) {
  text = pieces
    .map(piece => match piece {
      :symbol(symbol) => "{symbol.character}"
      :number(number) => "{Int(number) + 1} "
      :space => " "
      :line_break => "\n"
    })
    .join("")
  once = read(text).mirrored().text()
  expect read(once).mirrored().text() == read(text).text()
}

test "a note can't send commands to the terminal" {
  expect read(";\tå\u{1B}[2J").text() == "; å\u{FFFD}[2J\n"
}

fn expect_reads_back(text: Str) {
  typed = read(text) catch BadMap(_) { return }
  expect read(typed.text()) == typed
}

test "a map that's accepted reads back as it's printed, whatever character is beside a note" {
  for code in 0..=0xFFFF {
    character = Char.of(u32(code)) else continue
    expect_reads_back("{character}; a\n1 |")
    expect_reads_back("1 |\n;{character}")
  }
}
