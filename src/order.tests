import ./helpers { course_of, messages }

test "the numbers count up from 1, with none left out or repeated" {
  expect messages(course_of, "|") == ["the map has no numbers"]
  expect messages(course_of, "1 | 1") == ["line 1, column 5: 1 is already at line 1, column 1"]
  expect messages(course_of, "2 | 9223372036854775807") == [
    "line 1, column 1: 1 is missing before this number",
    "line 1, column 5: 3 to 9223372036854775806 are missing before this number",
  ]
}
