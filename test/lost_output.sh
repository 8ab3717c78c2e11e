#!/bin/sh
# An index that couldn't be written out in full mustn't pass for a finished one.
set -eu

[ -c /dev/full ] || { echo "there's no /dev/full" > "$SKIP_FILE"; exit 0; }

printf 'time,event\n2027-01-07 09:00:00,adjourn\n' > day.csv
status=0
"$PROGRAM" --languages sme day.csv > /dev/full 2> errors.txt || status=$?
[ "$status" = 3 ] || { echo "expected exit code 3, but got $status"; exit 1; }
grep -q '^speeches: the index is incomplete: ' errors.txt
