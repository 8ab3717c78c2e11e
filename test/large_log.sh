#!/bin/sh
# Runs the built program on a whole day of very short speeches, far more than a plenary holds.
set -eu

# Each speech takes four seconds: the chair interrupts its second, and the relay breaks in its last.
# Nobody but the chair ever switches a microphone off.
awk 'function row(at, rest) {
  printf "2027-01-07 %02d:%02d:%02d,%s\n", at / 3600, at / 60 % 60, at % 60, rest
}
BEGIN {
  print "time,event,who,source,language"
  row(0, "chair,Tom,,")
  row(0, "speaks,Tom,,sme")
  row(0, "console_on,booth 2,nob,sma")
  for (n = 0; n < 20000; n++) {
    at = n * 4
    row(at, "speaks,member " n ",,sme")
    row(at, "speech,member " n ",,")
    row(at, "mic_on,member " n ",,")
    row(at, "console_on,booth 1,floor,nob")
    row(at + 1, "mic_on,Tom,,")
    row(at + 2, "mic_off,Tom,,")
    row(at + 3, "console_off,booth 1,,")
  }
  row(n * 4, "adjourn,,,")
}' > day.csv

"$PROGRAM" --languages sme,nob,sma day.csv > index.txt

expect_lines() {
  found=$(grep -cE -- "$2" index.txt || true)
  [ "$found" = "$1" ] || { echo "expected $1 lines like '$2', but found $found"; exit 1; }
}

expect_lines 20000 '0:03  speech .* nob 0:01, sma 0:01$'
expect_lines 20000 '0:01  interruption in .* nob, sma via nob  *-$'
expect_lines 20000 '0:01  nob .* no interpreter was on$'
expect_lines 20000 '0:01  sma .* relay from nob'
expect_lines 20000 'microphone on without the floor'
expect_lines 1 '^  Tom .* 5:33:20$'
