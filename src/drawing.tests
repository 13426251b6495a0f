fn drawn(text: Str) -> Text {
  map = sheet.read(text)
  numbered = course.read(map)
  draw(map, numbered, walk.steps(numbered))
}

test "the path replaces the ground's dots, and leaves the numbers and notes" {
  expect drawn("; Räka\n1 |       2 |\n. . . . . . .") == "; Räka\n2: 1 |....>..2.|\n"
}

test "both ways round are drawn, even off the edge of the map" {
  expect drawn("1,2\n---") == """
    1: .1,2.
    2: .---.
    3: ^...^

    """
  expect drawn("1,2 |") == """
     :    .<.
    1: 1,2.|.
    2:    .<.

    """
}

test "a trap is marked in front of its entrance" {
  expect drawn("1 |       3|\n\n\n\n      2 |").lines()[0] == "1: 1 |.     !3|"
}
