#!/bin/sh
# Tests the output and exit codes of the built program, $PROGRAM. It runs in an empty folder.
set -eu

# Runs a command, saves what it prints in the files out and err, and checks its exit code.
expect_exit() {
  expected_code=$1
  shift
  code=0
  "$@" > out 2> err || code=$?
  if [ "$code" != "$expected_code" ]; then
    echo "$*: expected exit code $expected_code, but got $code: $(cat err)"
    exit 1
  fi
}

expect_text() {
  grep -qF -- "$2" "$1" || { echo "expected '$2' in $1, but got: $(cat "$1")"; exit 1; }
}

cat > course <<'MAP'
; Tisdagsträning
1 |       2 oooo
               o
    4 | 3    ooo
MAP
expect_exit 0 "$PROGRAM" walk course
expect_text out 'tunnel 5.0 m, right 180°'

# Walking the printed mirror image is the same as --mirror, and mirroring it again undoes it.
"$PROGRAM" mirror course > mirrored
"$PROGRAM" walk < mirrored > expected
expect_exit 0 "$PROGRAM" walk --mirror course
expect_text out 'tunnel 5.0 m, left 180°'
diff expected out
"$PROGRAM" mirror mirrored | diff course -

echo '| 1 |' > ambiguous
expect_exit 1 "$PROGRAM" walk ambiguous
expect_text err 'could belong to'
test ! -s out

expect_exit 2 "$PROGRAM" walk missing
expect_text err 'no such file or folder'

expect_exit 0 "$PROGRAM" --help
expect_text out usage

# Any command line of up to three of these words exits with 3 on a full disk if it prints anything,
# even if the message is lost too. If it prints nothing, it exits as it always does.
check_full_disk() {
  usual_code=0
  "$PROGRAM" "$@" < course > usual 2> /dev/null || usual_code=$?
  if [ -s usual ]; then
    expect_exit 3 sh -c '"$PROGRAM" "$@" < course > /dev/full' sh "$@"
    expect_text err 'the output is incomplete'
    expect_exit 3 sh -c '"$PROGRAM" "$@" < course > /dev/full 2>&1' sh "$@"
  else
    expect_exit "$usual_code" sh -c '"$PROGRAM" "$@" < course > /dev/full' sh "$@"
  fi
}

if [ -w /dev/full ]; then
  words='walk mirror help --help -h --mirror --version course ambiguous'
  for first in $words; do
    for second in '' $words; do
      for third in '' ${second:+$words}; do check_full_disk $first $second $third; done
    done
  done
fi
