#!/bin/sh
# Runs the built program on a whole day of very short speeches in a hall that logs by seat.
set -eu

# Each speech takes four seconds. It begins at a lectern that's on all day, the chair interrupts its
# second, and it ends from a seat. That seat is then left on, and its member moves away.
awk 'function row(at, rest) {
  printf "2027-01-07 %02d:%02d:%02d,%s\n", at / 3600, at / 60 % 60, at % 60, rest
}
BEGIN {
  print "time,event,who,mic"
  row(0, "chair,Tom,")
  row(0, "seat,Tom,podium")
  row(0, "lectern,,L")
  row(0, "mic_on,,L")
  for (n = 0; n < 20000; n++) {
    at = n * 4
    row(0, "seat,member " n "," n)
    row(at, "speech,member " n ",")
    row(at + 1, "mic_on,,podium")
    row(at + 2, "mic_off,,podium")
    row(at + 3, "mic_on,," n)
    row(at + 4, "seat,member " n ",spare")
  }
  row(n * 4, "adjourn,,")
  row(n * 4 + 10, "mic_off,,L")
}' > day.csv

"$PROGRAM" --languages sme day.csv > index.txt

expect_lines() {
  found=$(grep -cE -- "$2" index.txt || true)
  [ "$found" = "$1" ] || { echo "expected $1 lines like '$2', but found $found"; exit 1; }
}

expect_lines 20000 '0:03  speech '
expect_lines 20000 '0:01  interruption in '
expect_lines 20000 "22:13:30  mic [0-9]+ +on, but nobody's"
expect_lines 1 "22:13:20  22:13:30  mic L +on, but nobody's"
expect_lines 1 '^  Tom .* 5:33:20$'
