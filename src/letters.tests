import server/scenarios { CommandResult, run_command }
import ./helpers { cells, messages, recognized }
import ./main { with_tool }

test "a tyre or a wall is taken just as a jump with the same bar is" {
  (letter, kind) = each(("@", Kind.tyre), ("W", Kind.wall))
  (picture, bar) =
    each(("--?--", "-"), ("|\n?\n|", "|"), ("  /\n ?\n/", "/"), ("\\\n ?\n  \\", "\\"))
  expect recognized(picture.replace("?", letter))
    == [Obstacle { ..recognized(picture.replace("?", bar))[0], kind }]
}

test "a letter that isn't the very middle of exactly one bar is reported" {
  (text, place) = each(
    ("?", "line 1, column 1"),
    ("?--", "line 1, column 1"),
    ("-?--", "line 1, column 2"),
    ("--?-", "line 1, column 3"),
    ("|?|", "line 1, column 2"),
    ("-?|", "line 1, column 2"),
    ("-?-?-", "line 1, column 2"),
    ("-?-?-?-", "line 1, column 2"),
    (" |\n-?-\n |", "line 2, column 2"),
    ("\\ /\n ?\n/ \\", "line 2, column 2"),
  )
  expect messages(recognized, text.replace("?", "@"))
    == ["{place}: a tyre's @ has to be the very middle of exactly one bar, as in -@-"]
  expect messages(recognized, text.replace("?", "W"))
    == ["{place}: a wall's W has to be the very middle of exactly one bar, as in -W-"]
}

test "a tyre that's off the middle of its bar isn't mirrored" with scenarios {
  stderr = "agility: line 2, column 2: a tyre's @ has to be the very middle of exactly one bar, as in -@-\n"
  with_tool(() => {
    expect run_command("mirror", input: " 1\n-@--\n") == CommandResult { exit_code: 1, stderr }
  })
}

test "a bar has room for only one letter" {
  expect messages(recognized, "-@-W-").size == 1
  expect messages(recognized, "-@W-").size == 2
}

test "a letter cuts a bar that it isn't the middle of" {
  expect recognized(" |\n-@-").map(obstacle => obstacle.kind) == [:jump, :tyre]
  expect recognized(" |\n-W--\n |").map(obstacle => obstacle.kind) == [:wall, :jump, :jump]
}

test "a seesaw or a long jump has its front at its letter, whichever way it runs" {
  (letter, kind) = each(("S", Kind.seesaw), ("L", Kind.long_jump))
  (picture, from_letter) = each(
    ("?==", [(0, 0), (0, 1), (0, 2)]),
    ("==?", [(0, 2), (0, 1), (0, 0)]),
    ("=\n=\n?", [(2, 0), (1, 0), (0, 0)]),
    ("?\n =\n  =", [(0, 0), (1, 1), (2, 2)]),
    ("  =\n =\n?", [(2, 0), (1, 1), (0, 2)]),
  )
  expect recognized(picture.replace("?", letter)).map(obstacle => (obstacle.kind, obstacle.cells))
    == [(kind, cells(from_letter))]
}

test "planks and letters that touch are one shape, which needs just one letter, at an end" {
  expect messages(recognized, "===   =S=   S==S   L==S   L==\n                             =L") == [
    "line 1, column 1: a seesaw or long jump needs an S or an L, at the end where the dog enters",
    "line 1, column 8: a seesaw needs its letter at an end, where the dog enters",
    "line 1, column 16: a seesaw has a second letter here, but needs just one, at an end",
    "line 1, column 23: a seesaw or long jump has a second letter here, but needs just one, at an end",
    "line 2, column 31: a long jump has a second letter here, but needs just one, at an end",
  ]
}
