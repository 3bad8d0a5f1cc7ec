#!/bin/sh
# Runs the built program, $PROGRAM, on the sample. It starts in an empty folder.
set -eu
sample=$(dirname "$0")/../sample

"$PROGRAM" "$sample/terms.json" "$sample/events.csv" > report.txt
diff "$sample/report.txt" report.txt

code=0
"$PROGRAM" "$sample/terms.json" missing 2> errors || code=$?
test "$code" = 2
grep -q 'no such file or folder' errors

# The old counter looks for the midnight after the ship sails, which Python's dates don't reach.
sed 's/2026-04-18 12:30,sailed/9999-12-31 12:30,sailed/' "$sample/events.csv" > late.csv
code=0
"$PROGRAM" "$sample/terms.json" late.csv > report.txt 2> errors || code=$?
test "$code" = 4
test ! -s report.txt
grep -q '^waiting-clock: the old counter failed: OverflowError' errors
