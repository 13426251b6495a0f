import ./sheet

fn described(text: Str) -> Text {
  numbered = course.read(sheet.read(text))
  describe(numbered, walk.steps(numbered))
}

// Returns the line for number 1, with one space between its words.
fn first_row(text: Str) -> Text { described(text).lines()[1].words().list().join(" ") }

test "From is the side where the number is typed" {
  (text, from) = each(
    ("1\n-", "N"),
    ("-\n1", "S"),
    ("1 |", "W"),
    ("| 1", "E"),
    ("1 /", "NW"),
    ("/ 1", "SE"),
    ("1 \\", "SW"),
    ("\\ 1", "NE"),
  )
  expect first_row(text) == "1 jump {from} finish"
}

test "an obstacle that's used twice has a From for each visit" {
  expect described(" 1\n---\n 2") == """
    No  Obstacle  From  To next  Turns on the way
     1  jump      N       2.0 m  about 180°
     2  jump      S      finish

    Length: 2.0 m
    Traps: none

    """
}

test "a leg's turns are printed in the order that the dog makes them" {
  expect first_row("1 |       | 2\n          |") == "1 jump W 6.6 m left 14°, right 194°"
  expect first_row("2 |       | 1\n  |") == "1 jump E 6.6 m right 14°, left 194°"
}

test "a bend of less than half a degree isn't worth a word" {
  expect first_row("1 |\n{" ".repeat(230)}2 |") == "1 jump W 115.0 m right 1°, left 1°"
  expect first_row("1 |\n{" ".repeat(232)}2 |") == "1 jump W 116.0 m straight"
}

test "two ways that are equally short are both printed, the left one first" {
  expect first_row("1 |       | 2") == "1 jump W 6.1 m left 14°, right 194° OR right 14°, left 194°"
  expect first_row("1,2 |") == "1 jump W 4.0 m left 360° OR right 360°"
}

test "every trap after an obstacle is printed, nearest first" {
  expect described("              ####\n1 |\n          ooo\n2 |").ends_with("""
    Traps:
      after 1: the tunnel at line 3, column 11, 3.9 m ahead
      after 1: the ramp at line 1, column 15, 5.8 m ahead

    """)
}

test "the next jump is a trap only from its wrong side" {
  expect described("1 |       | 2")
    .ends_with("  after 1: the wrong side of the next jump at line 1, column 11, 4.0 m ahead\n")
  expect described("1 |     2 |").ends_with("Traps: none\n")
}

test meters {
  0    => "0.0 m"
  49   => "0.0 m"
  50   => "0.1 m"
  9950 => "10.0 m"
}
