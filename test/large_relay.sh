#!/bin/sh
# Runs the built program on a whole day of very short speeches, through a long chain of consoles.
set -eu

# Each speech takes four seconds, and north is off in the last. North turns round for every speech.
# South hears it through 20 other consoles, which are each logged once, the furthest first.
awk 'function row(at, rest) {
  printf "2027-01-07 %02d:%02d:%02d,%s\n", at / 3600, at / 60 % 60, at % 60, rest
}
BEGIN {
  print "time,event,who,source,relay,language"
  row(0, "console_on,south,,booth 20,sma")
  for (n = 20; n > 0; n--) {
    row(0, "console_on,booth " n ",," (n > 1 ? "booth " (n - 1) : "north") "," (n > 1 ? "x" n : "smj"))
  }
  for (n = 0; n < 20000; n++) {
    at = n * 4
    row(at, "speaks,member " n ",,," (n % 2 ? "nob" : "sme"))
    row(at, "speech,member " n ",,,")
    row(at, "mic_on,member " n ",,,")
    row(at, "console_on,north,floor,," (n % 2 ? "sme" : "nob"))
    row(at + 3, "console_off,north,,,")
    row(at + 4, "mic_off,member " n ",,,")
  }
}' > day.csv

"$PROGRAM" --languages smj,sma day.csv > index.txt

expect_lines() {
  found=$(grep -cE -- "$2" index.txt || true)
  [ "$found" = "$1" ] || { echo "expected $1 lines like '$2', but found $found"; exit 1; }
}

expect_lines 10000 '0:04  speech .* sme  *smj via nob \(part\), sma via x20 \(part\)  smj 0:01, sma 0:01$'
expect_lines 10000 '0:04  speech .* nob  *smj via sme \(part\), sma via x20 \(part\)  smj 0:01, sma 0:01$'
expect_lines 20000 '0:01  smj .* relay from north,'
expect_lines 20000 '0:01  sma .* relay from booth 20,'
