import server/scenarios
import ./helpers { course_of, entries, messages }
import ./main { expect_refused }

test "a number beside two obstacles is reported, even if one is nearer" {
  expect messages(course_of, "|1 ooo") == [
    "line 1, column 2: 1 could belong to the jump at line 1, column 1 or the tunnel at line 1, column 4",
  ]
  expect messages(course_of, "|1  ooo") == []
}

test "an ambiguous number is all that's printed, at the place where it was typed" with scenarios {
  message = "line 1, column 3: 1 could belong to the jump at line 1, column 1 or the ramp at line 1, column 5"
  expect_refused("| 1 #####", message)
}

test "a number that shows no obstacle or no side is reported" {
  expect messages(course_of, "1  |") == ["line 1, column 1: 1 isn't beside an obstacle"]
  expect messages(course_of, "1\n\n-") == ["line 1, column 1: 1 isn't beside an obstacle"]
  expect messages(course_of, each("1 ---", "1\n|", "  1\nooooo", "1,2\n |"))[0]
    .contains("doesn't show which side")
}

test "a seesaw or a long jump is entered at its letter" {
  letter = each("S", "L")
  expect entries("1 {letter}===") == [(0, 2, 0)]
  expect entries("==={letter} 1,2") == [(0, 8, 0), (0, 8, 0)]
}

test "every command refuses a number at the wrong end of a seesaw" with scenarios {
  message = "line 1, column 22: 2 is at the wrong end of the seesaw at line 1, column 13"
  expect_refused("1 |         S======= 2\n", message)
}

test "a number at the wrong end is reported with the other misplaced numbers" {
  expect messages(course_of, "1 S=== 2     3     4,5 ==L\n\n\n  6\nS====") == [
    "line 1, column 8: 2 is at the wrong end of the seesaw at line 1, column 3",
    "line 1, column 14: 3 isn't beside an obstacle",
    "line 1, column 20: 4,5 is at the wrong end of the long jump at line 1, column 24",
    "line 4, column 3: 6 doesn't show which side of the seesaw at line 5, column 1 to enter from",
  ]
}
