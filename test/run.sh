#!/bin/sh
# Runs the built program, $PROGRAM, on real files. It starts in an empty folder.
set -eu

example=$(dirname "$0")/../example
"$PROGRAM" "$example" --date 2027-01-08 > out
diff "$example/report.txt" out

# Today is the local day, and these two zones never share one.
east=$(TZ=EAST-14 "$PROGRAM" "$example" | sed -n 1p)
west=$(TZ=WEST+12 "$PROGRAM" "$example" | sed -n 1p)
test "$east" != "$west"

code=0
"$PROGRAM" missing 2> err || code=$?
test "$code" = 2
grep -q 'no such file or folder' err

"$PROGRAM" "$example" --date 2027-01-08 --pack 230 > out
diff "$example/order.txt" out

# The stock can be saved in the depot's own folder, but only once, and not in one that's missing.
mkdir depot
cp "$example"/*.csv depot
for attempt in 0:depot/new.csv 2:depot/new.csv 3:missing/new.csv; do
  code=0
  "$PROGRAM" depot --date 2027-01-08 --pack 230 --save "${attempt#*:}" > out 2> err || code=$?
  test "$code" = "${attempt%:*}"
  if [ "$code" = 0 ]; then diff "$example/order.txt" out; else test ! -s out; fi
done
test "$(ls -A depot | wc -l)" -eq 5

# A link to nothing doesn't pass for a file that the depot doesn't have.
for name in packs.csv substitutes.csv; do
  mv "depot/$name" depot/moved
  ln -s gone "depot/$name"
  code=0
  "$PROGRAM" depot --date 2027-01-08 > out 2> err || code=$?
  test "$code" = 2
  test ! -s out
  grep -q "$name is a link to nothing" err

  mv depot/moved depot/gone
  "$PROGRAM" depot --date 2027-01-08 | diff "$example/report.txt" -
  mv depot/gone "depot/$name"
done

# A report that couldn't be written doesn't pass for one that was.
if [ -w /dev/full ]; then
  code=0
  "$PROGRAM" "$example" > /dev/full 2> err || code=$?
  test "$code" = 3
  grep -q 'the report is incomplete' err

  code=0
  "$PROGRAM" "$example" --date 2027-01-08 --pack 1 --save kept.csv > /dev/full 2> err || code=$?
  test "$code" = 3
  grep -q 'the order is incomplete, though the stock was saved' err
fi
