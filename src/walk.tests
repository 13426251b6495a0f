import server/scenarios
import ./helpers { messages, walked }
import ./main { expect_refused }
import ./turns { Hand }

// Returns the turns of each route on the first leg.
fn first_turns(text: Str) -> List<List<(Hand, Int)>> {
  leg = walked(text).1[0].leg else panic("the map has two numbers")
  leg.routes.map(route => route.turns.map(turn => (turn.hand, turn.degrees())))
}

test "distances run from bar to bar, and along tunnels and ramps" {
  expect walked("1 |       2 |   3 ######").1.map(step => (step.through_meters, step.meters()))
    == [(0.0, 5.0), (0.0, 2.75), (3.0, 3.0)]
  expect first_turns("1 |       2 |") == [[]]
}

test "a tunnel curves one way from one mouth, and the other way from the other" {
  [there, back] = walked("ooooo\no   o\n1   2").1 else panic("the map has two numbers")
  expect there.through_meters == 5.0 and back.through_meters == 5.0
  expect there.curve == Turn { hand: :right, angle: 180_000_000_000 }
  expect back.curve == Turn { hand: :left, angle: 180_000_000_000 }
}

test "a number on the far side sends the dog round the wing" {
  expect first_turns("1 |       | 2\n          |") == [[(:left, 14), (:right, 194)]]
  expect first_turns("1 |       | 2").size == 2
}

test "a jump that's taken twice the same way needs a full circle" {
  expect first_turns("1,2 |") == [[(:left, 360)], [(:right, 360)]]
}

test "a course that can't be run is refused" {
  expect messages(walked, "1 ooooo|")
    == ["line 1, column 3: another obstacle blocks the way out of number 1"]
  expect messages(walked, "   1\n|ooooooo")
    == ["line 2, column 2: another obstacle blocks the way into number 1"]
  expect messages(walked, """
    1 |   ---------
          |       |
          |  2 |  |
          |       |
          ---------
    """)
    == ["line 3, column 12: the dog can't get from number 1 to number 2"]
}

test "every command refuses a course that can't be run, in the same words" with scenarios {
  walled_off = """
    1 |   ---------
          |       |
          |  2 |  |
          |       |
          ---------
    """
  (input, message) = each(
    ("1 ooooo|", "line 1, column 3: another obstacle blocks the way out of number 1"),
    ("1 |##\n\n\n2 |\n", "line 1, column 3: another obstacle blocks the way out of number 1"),
    ("1 S==|", "line 1, column 3: another obstacle blocks the way out of number 1"),
    ("   1\n|ooooooo", "line 2, column 2: another obstacle blocks the way into number 1"),
    (walled_off, "line 3, column 12: the dog can't get from number 1 to number 2"),
  )
  expect_refused(input, message)
}
