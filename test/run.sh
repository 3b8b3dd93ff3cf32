#!/bin/sh
# Runs the built program, $PROGRAM, on real files. It starts in an empty folder.
set -eu

example=$(dirname "$0")/../example
"$PROGRAM" "$example" --date 2027-01-08 > out
diff "$example/report.txt" out

# Today is the local day, and these two zones never share one.
east=$(TZ=EAST-14 "$PROGRAM" "$example" | sed -n 1p)
west=$(TZ=WEST+12 "$PROGRAM" "$example" | sed -n 1p)
test "$east" != "$west"

code=0
"$PROGRAM" missing 2> err || code=$?
test "$code" = 2
grep -q 'no such file or folder' err

# A report that couldn't be written doesn't pass for one that was.
if [ -w /dev/full ]; then
  code=0
  "$PROGRAM" "$example" > /dev/full 2> err || code=$?
  test "$code" = 3
  grep -q 'the report is incomplete' err
fi
