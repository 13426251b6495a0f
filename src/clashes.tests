import server/scenarios
import ./helpers { messages, recognized }
import ./main { expect_refused }

const slanted_words: List<(Text, Text)> = [
  ("jump", "?????"),
  ("tyre", "??@??"),
  ("wall", "??W??"),
  ("tunnel", "ooooo"),
  ("ramp", "#####"),
  ("weave", "xxxxx"),
  ("seesaw", "S===="),
  ("long jump", "====L"),
]

// Draws two words of five characters in an X. They meet below their `at`th characters.
fn drawn_as_x(falling: Str, rising: Str, at: Int) -> Text {
  var rows = List.filled(5, List.filled(12, u8(' ')))
  for row in 0..5 {
    rows[row][row + 3] = falling.replace("?", "\\")[row]
    rows[row][2 * at + 2 - row] = rising.replace("?", "/")[row]
  }

  rows.map(row => row.utf8_lossy()).join("\n")
}

test "any two obstacles that make an X are refused, but for a tunnel and a ramp" {
  ((first, falling), (second, rising)) = (each(slanted_words), each(slanted_words))
  at = each(1..=4)
  found = messages(recognized, drawn_as_x(falling, rising, at))
  if [first, second].sorted() == ["ramp", "tunnel"] {
    expect found == []
  } else if falling[2] == rising[2] and falling[2] is 'o' | '#' | 'x' | '=' {
    // These touch, so they're one shape.
    expect found.size == 1 and found[0].contains("forks here")
  } else {
    expect found
      == ["line {at}, column {at + 3}: a {first} and a {second} cross here, so move them apart"]
  }
}

test "every command refuses a seesaw that runs through a ramp" with scenarios {
  input = """
    1
     S    #
      =  #
       =#
       #=
      #  =
     #    =
    """
  message = "line 4, column 4: a seesaw and a ramp cross here, so move them apart"
  expect_refused(input, message)
}

test "a tunnel can clash with something else on its way under a ramp" {
  expect messages(recognized, "ox#\nx#\n# o")
    == ["line 1, column 1: a tunnel and a weave cross here, so move them apart"]
  expect messages(recognized, "o #\n #/\n#/o")
    == ["line 2, column 2: a tunnel and a jump cross here, so move them apart"]
}

test "each clash is reported, with the other mistakes in the shapes" {
  expect messages(recognized, "o/   x\n/o\n\\o\no\\") == [
    "line 1, column 1: a tunnel and a jump cross here, so move them apart",
    "line 1, column 6: a weave needs two characters, to show which way it runs",
    "line 3, column 1: a tunnel and a jump cross here, so move them apart",
  ]
}

test "a slanted obstacle may pass between two that only touch its corners" {
  expect recognized("x\\\n\\x").map(obstacle => obstacle.kind) == [:weave, :jump, :jump]
}
