#!/bin/sh
# Runs the built program, $PROGRAM, on the sample. It starts in an empty folder.
set -eu
sample=$(dirname "$0")/../sample

"$PROGRAM" "$sample/terms.json" "$sample/events.csv" > report.txt
diff "$sample/report.txt" report.txt

code=0
"$PROGRAM" "$sample/terms.json" missing 2> errors || code=$?
test "$code" = 2
grep -q 'no such file or folder' errors
