import server/scenarios
import ./helpers { course_of, entries, messages }
import ./main { expect_refused, printed }

// In both maps the other mouth is nearer as the crow flies.
test "a number beside one arm of a curved tunnel doesn't send the dog into the other" {
  hook = """
     ooo
     o o
     o
    1o
     o
     o
    """
  curl = """
     ooo
    o  o
    o o
    o
    1o
    """
  (text, place) = each((hook, "line 4, column 1"), (curl, "line 5, column 1"))
  expect messages(course_of, text)
    == ["{place}: 1 doesn't show which side of the tunnel at line 1, column 2 to enter from"]
}

test "a number halfway along a curved tunnel is reported, though one mouth is nearer" {
  expect messages(course_of, "    1\nooooooo\n      o\n      o") == [
    "line 1, column 5: 1 doesn't show which side of the tunnel at line 2, column 1 to enter from",
  ]
}

test "a number that's short of halfway along a ramp is clear" {
  expect entries("    1\n##########") == [(0, -2, 4)]
  expect entries("     1\n##########") == [(0, 20, 4)]
}

test "a number at a mouth is clear, even if it's beside the tunnel's other arm too" {
  expect entries("ooo\no o\no 1\no") == [(0, 4, 8)]
  expect entries("ooo\no o\no\no\n1") == [(0, 0, 16)]
}

// The two maps are mirror images. In each, only one end of the number is nearer to the way out.
test "either end of a number that's beside both mouths can make it unclear" {
  (text, place) = each(("o 1,2\noo", "line 1, column 3"), ("1,2 o\n   oo", "line 1, column 1"))
  expect messages(course_of, text)[0]
    .starts_with("{place}: 1,2 doesn't show which side of the tunnel")
}

test "every command refuses a number that would send the dog in at the farther mouth"
    with scenarios {
  (input, place, tunnel) = each(
    ("  1o      2 |\no  o\no  o\n oo\n", "line 1, column 3", "line 1, column 4"),
    (" ooo\no   o\no oo\no1\n", "line 4, column 2", "line 1, column 2"),
  )
  message = "{place}: 1 doesn't show which side of the tunnel at {tunnel} to enter from"
  expect_refused(input, message)
}

test "a number that's equally near both mouths goes by where the dog lines up" {
  map = """
    1 o       2 |
    o o
    o o
     o
    """
  expect printed(map) == """
     :   ....>
    1: 1 o    ...2.|
    2: o o
    3: o o
    4:  o

    No  Obstacle                 From  To next  Turns on the way
     1  tunnel 6.2 m, left 180°  N       5.6 m  right 103°, left 13°
     2  jump                     W      finish

    Length: 11.8 m
    Traps: none

    """
}
