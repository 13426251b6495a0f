import server/scenarios
import ./helpers { messages }
import ./main { expect_refused, printed }

// Describes each visit by its obstacle's position, and the gate where it begins.
fn entries(text: Str) -> List<(Int, Int, Int)> {
  course = read(sheet.read(text))
  course.visits.map(
    visit => (Int(visit.obstacle), course.way_in(visit).gate.x, course.way_in(visit).gate.y)
  )
}

test "the numbers give the order, and their places give the sides" {
  expect entries("| 2    1 |") == [(1, 16, 0), (0, 2, 0)]
  expect entries("   1\n---") == [(0, 2, 0)]
  expect entries("---\n1") == [(0, 2, 4)]
  expect entries("1 /") == [(0, 2, -1)]
  expect entries("\\\n1") == [(0, -2, 1)]
  expect entries("#### 1") == [(0, 8, 0)]
  expect entries(" ooo\no   o\no   o\n    1") == [(0, 8, 12)]
}

test "an obstacle that's used more than once has a side for each visit" {
  expect entries("1,3 | 2") == [(0, 6, 0), (0, 10, 0), (0, 6, 0)]
  expect entries("2 ooooo 1") == [(0, 14, 0), (0, 2, 0)]
}

test "a number beside two obstacles is reported, even if one is nearer" {
  expect messages(entries, "|1 ooo") == [
    "line 1, column 2: 1 could belong to the jump at line 1, column 1 or the tunnel at line 1, column 4",
  ]
  expect messages(entries, "|1  ooo") == []
}

test "an ambiguous number is all that's printed, at the place where it was typed" with scenarios {
  message = "line 1, column 3: 1 could belong to the jump at line 1, column 1 or the ramp at line 1, column 5"
  expect_refused("| 1 #####", message)
}

test "a number that shows no obstacle or no side is reported" {
  expect messages(entries, "1  |") == ["line 1, column 1: 1 isn't beside an obstacle"]
  expect messages(entries, "1\n\n-") == ["line 1, column 1: 1 isn't beside an obstacle"]
  expect messages(entries, each("1 ---", "1\n|", "  1\nooooo", "1,2\n |"))[0]
    .contains("doesn't show which side")
}

// In both maps the other mouth is nearer as the crow flies.
test "a number beside one arm of a curved tunnel doesn't send the dog into the other" {
  hook = """
     ooo
     o o
     o
    1o
     o
     o
    """
  curl = """
     ooo
    o  o
    o o
    o
    1o
    """
  (text, place) = each((hook, "line 4, column 1"), (curl, "line 5, column 1"))
  expect messages(entries, text)
    == ["{place}: 1 doesn't show which side of the tunnel at line 1, column 2 to enter from"]
}

test "a number halfway along a curved tunnel is reported, though one mouth is nearer" {
  expect messages(entries, "    1\nooooooo\n      o\n      o") == [
    "line 1, column 5: 1 doesn't show which side of the tunnel at line 2, column 1 to enter from",
  ]
}

test "a number at a mouth is clear, even if it's beside the tunnel's other arm too" {
  expect entries("ooo\no o\no 1\no") == [(0, 4, 8)]
  expect entries("ooo\no o\no\no\n1") == [(0, 0, 16)]
}

// The two maps are mirror images. In each, only one end of the number is nearer to the way out.
test "either end of a number that's beside both mouths can make it unclear" {
  (text, place) = each(("o 1,2\noo", "line 1, column 3"), ("1,2 o\n   oo", "line 1, column 1"))
  expect messages(entries, text)[0]
    .starts_with("{place}: 1,2 doesn't show which side of the tunnel")
}

test "every command refuses a number that would send the dog in at the farther mouth"
    with scenarios {
  (input, place, tunnel) = each(
    ("  1o      2 |\no  o\no  o\n oo\n", "line 1, column 3", "line 1, column 4"),
    (" ooo\no   o\no oo\no1\n", "line 4, column 2", "line 1, column 2"),
  )
  message = "{place}: 1 doesn't show which side of the tunnel at {tunnel} to enter from"
  expect_refused(input, message)
}

test "a number that's equally near both mouths goes by where the dog lines up" {
  map = """
    1 o       2 |
    o o
    o o
     o
    """
  expect printed(map) == """
     :   ....>
    1: 1 o    ...2.|
    2: o o
    3: o o
    4:  o

    No  Obstacle                 From  To next  Turns on the way
     1  tunnel 6.2 m, left 180°  N       5.6 m  right 103°, left 13°
     2  jump                     W      finish

    Length: 11.8 m
    Traps: none

    """
}

test "a number that's short of halfway along a ramp is clear" {
  expect entries("    1\n##########") == [(0, -2, 4)]
  expect entries("     1\n##########") == [(0, 20, 4)]
}

test "a seesaw or a long jump is entered at its letter" {
  letter = each("S", "L")
  expect entries("1 {letter}===") == [(0, 2, 0)]
  expect entries("==={letter} 1,2") == [(0, 8, 0), (0, 8, 0)]
}

test "every command refuses a number at the wrong end of a seesaw" with scenarios {
  message = "line 1, column 22: 2 is at the wrong end of the seesaw at line 1, column 13"
  expect_refused("1 |         S======= 2\n", message)
}

test "a number at the wrong end is reported with the other misplaced numbers" {
  expect messages(entries, "1 S=== 2     3     4,5 ==L\n\n\n  6\nS====") == [
    "line 1, column 8: 2 is at the wrong end of the seesaw at line 1, column 3",
    "line 1, column 14: 3 isn't beside an obstacle",
    "line 1, column 20: 4,5 is at the wrong end of the long jump at line 1, column 24",
    "line 4, column 3: 6 doesn't show which side of the seesaw at line 5, column 1 to enter from",
  ]
}
