#!/bin/sh
# Runs the built program, $PROGRAM, on maps far larger than any ring.
set -eu

# 10,000 jumps in 100 rows, numbered back and forth.
awk 'BEGIN {
  for (row = 0; row < 100; row++) {
    for (at = 1; at <= 100; at++) printf "%12d |", row * 100 + (row % 2 ? 101 - at : at)
    printf "\n\n\n\n"
  }
}' > jumps
"$PROGRAM" walk jumps > out
grep -q '^10000  jump  *W  *finish$' out
"$PROGRAM" walk --reverse jumps > back
grep -q '^    1  jump  *E  *finish$' back
test "$(grep '^Length' back)" = "$(grep '^Length' out)"

# 900 jumps in 30 rows, all numbered from the left, so 29 legs thread 200 m back between the rows.
awk 'BEGIN { for (n = 1; n <= 900; n++) printf "%12d |%s", n, n % 30 ? "" : "\n\n\n\n" }' > jumps
"$PROGRAM" walk jumps > out
grep -q '^900  jump  *W  *finish$' out
"$PROGRAM" walk --reverse jumps > back
test "$(grep '^Length' back)" = "$(grep '^Length' out)"

awk 'BEGIN { printf "1 "; for (n = 0; n < 200000; n++) printf "o"; print "" }' > tunnel
"$PROGRAM" walk tunnel > out
grep -q '^Length: 100000.0 m$' out
"$PROGRAM" walk --reverse --mirror tunnel > out
grep -q '^ 1  tunnel 100000.0 m  W  *finish$' out

# Only the first few characters of this bar are in reach.
awk 'BEGIN { printf " 1\n---\n\n "; for (n = 0; n < 200000; n++) printf "-"; print "\n\n\n| 2" }' > bar
"$PROGRAM" walk bar > out
grep -q '^  after 1: the jump at line 4, column 2, 2.0 m ahead$' out

awk 'BEGIN { for (n = 1; n < 200000; n++) printf "="; print "S 1" }' > seesaw
"$PROGRAM" walk --mirror seesaw > out
grep -q '^ 1  seesaw 100000.0 m  W  *finish$' out

awk 'BEGIN { print "1"; for (n = -100000; n <= 100000; n++) printf n ? "-" : "W"; print "" }' > wall
"$PROGRAM" walk wall > out
grep -q '^ 1  wall  *N  *finish$' out

# One tunnel under 50,000 ramps, and then 50,000 tunnels under one ramp.
awk 'BEGIN {
  for (row = 0; row < 3; row++) {
    printf row == 1 ? "1 oo" : "    "
    for (n = 0; n < 50000; n++) printf row == 1 ? "#oo" : "#  "
    print ""
  }
}' > crossings
"$PROGRAM" walk crossings > out
grep -q '^ 1  tunnel 75001.0 m  W  *finish$' out

awk 'BEGIN {
  for (row = 0; row < 3; row++) {
    printf row == 1 ? "1 ##" : "    "
    for (n = 0; n < 50000; n++) printf row == 1 ? "###" : "o  "
    print ""
  }
}' > crossings
"$PROGRAM" walk crossings > out
grep -q '^ 1  ramp 75001.0 m  W  *finish$' out

# Mirroring draws no path, so the empty ground between two far corners costs nothing.
awk 'BEGIN { print "1 |"; for (n = 0; n < 100000; n++) print ""; for (n = 0; n < 100000; n++) printf " "; print "2 |" }' > sparse
"$PROGRAM" mirror sparse > out
test "$(tail -n 1 out)" = '| 2'

# A zigzag tunnel of 100,000 characters on its own, and then one that clashes with 50,000 jumps.
awk 'BEGIN { printf "1 "; for (n = 0; n < 50000; n++) printf "o "; printf "\n  "; for (n = 0; n < 50000; n++) printf " o"; print "" }' > zigzag
"$PROGRAM" walk zigzag > out
grep -q '^ 1  tunnel 111803.4 m  NW  *finish$' out

awk 'BEGIN { for (n = 0; n < 50000; n++) printf "o/"; print ""; for (n = 0; n < 50000; n++) printf "/o"; print "" }' > zigzag
status=0
"$PROGRAM" walk zigzag 2> mistakes || status=$?
test "$status" = 1
test "$(grep -c 'a tunnel and a jump cross here' mistakes)" = 50000
