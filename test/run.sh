#!/bin/sh
# Tries the built program, $PROGRAM, from an empty folder.
set -eu
example=$(dirname "$0")/../example

"$PROGRAM" "$example/roster.csv" "$example"/recordings/*.csv > report
diff "$example/report.txt" report

"$PROGRAM" --help | grep -q usage

code=0
"$PROGRAM" missing.csv missing.csv 2> err || code=$?
test "$code" = 2
grep -q 'no such file or folder' err

code=0
"$PROGRAM" "$example/roster.csv" "$example/recordings/Ann.csv" > /dev/full 2> err || code=$?
test "$code" = 3
