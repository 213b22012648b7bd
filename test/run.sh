#!/bin/sh
# Tries the built program, $PROGRAM, from an empty folder.
set -eu
example=$(dirname "$0")/../example

"$PROGRAM" "$example/roster.csv" "$example"/recordings/*.csv > report
diff "$example/report.txt" report

# These are README.md's other two examples.
"$PROGRAM" --guest Cy "$example/roster.csv" "$example"/recordings/*.csv > page
test "$(grep ' dives, ' page)" = "Cy: 2 dives, 1 h 46 min"

"$PROGRAM" --corrections "$example/corrections.csv" \
  "$example/roster.csv" "$example"/recordings/*.csv > corrected
test "$(grep -c 'sat out$' corrected)" = 2

"$PROGRAM" --help | grep -q usage

code=0
"$PROGRAM" missing.csv missing.csv 2> err || code=$?
test "$code" = 2
grep -q 'no such file or folder' err

code=0
"$PROGRAM" "$example/roster.csv" "$example/recordings/Ann.csv" > /dev/full 2> err || code=$?
test "$code" = 3
