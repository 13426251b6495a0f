#!/bin/sh
# Tests the output and exit codes of the built program, $PROGRAM. It runs in an empty folder.
set -eu

# Runs a command, saves what it prints in the files out and err, and checks its exit code.
expect_exit() {
  expected_code=$1
  shift
  code=0
  "$@" > out 2> err || code=$?
  if [ "$code" != "$expected_code" ]; then
    echo "$*: expected exit code $expected_code, but got $code: $(cat err)"
    exit 1
  fi
}

expect_text() {
  grep -qF -- "$2" "$1" || { echo "expected '$2' in $1, but got: $(cat "$1")"; exit 1; }
}

cat > course <<'MAP'
; Tisdagsträning
1 |       2 oooo
               o
    4 | 3    ooo
MAP
expect_exit 0 "$PROGRAM" walk course
expect_text out 'tunnel 5.0 m, right 180°'

# Walking the printed mirror image is the same as --mirror, and mirroring it again undoes it.
"$PROGRAM" mirror course > mirrored
"$PROGRAM" walk < mirrored > expected
expect_exit 0 "$PROGRAM" walk --mirror course
expect_text out 'tunnel 5.0 m, left 180°'
diff expected out
"$PROGRAM" mirror mirrored | diff course -

echo '| 1 |' > ambiguous
expect_exit 1 "$PROGRAM" walk ambiguous
expect_text err 'could belong to'
test ! -s out

expect_exit 2 "$PROGRAM" walk missing
expect_text err 'no such file or folder'

expect_exit 0 "$PROGRAM" --help
expect_text out usage

if [ -w /dev/full ]; then
  expect_exit 3 sh -c '"$PROGRAM" walk course > /dev/full'
  expect_text err 'the output is incomplete'
  expect_exit 3 sh -c '"$PROGRAM" --help > /dev/full'
  expect_text err 'the output is incomplete'
fi
