#!/bin/sh
# Runs the built program on 40 kit items and 200,000 lots. It starts in an empty folder.
set -eu

mkdir depot
cd depot

# Each household needs 1 lb of each item. Every item has 5,000 lots of 2 lb, of which half expire in
# June, except that item0's lots each have 1 lb reserved. Item1 stands in for item0 at 3 for 2.
awk 'BEGIN {
  print "item,quantity,unit" > "kit.csv"
  for (item = 0; item < 40; item++) print "item" item ",16,oz" > "kit.csv"

  print "lot,item,quantity,unit,expires,reserved,damaged" > "stock.csv"
  for (lot = 0; lot < 5000; lot++)
    for (item = 0; item < 40; item++)
      print lot ",item" item ",2,lb," (lot % 2 ? "2027-06-20" : "never") "," (item ? 0 : 1) "," > "stock.csv"
}'
cat > substitutes.csv <<END
item,quantity,unit,substitute,substitute_quantity,substitute_unit
item0,2,lb,item1,3,lb
END

# For n households, n + 1.5 * (n - 5,000) lb of item1 are needed, and there are 10,000.
"$PROGRAM" . --date 2027-01-08 > ../out
grep -q 'can fully supply 7,000 households' ../out
grep -q '^Limited by: item0, item1$' ../out
grep -q '2027-06-08  *3,500 ' ../out
grep -q '10,000  *+3,000  *item0  *80,000  *oz' ../out

# An order for 6,999 empties nearly all of item0's and item1's lots, and most of the others'.
mkdir ../after
cp kit.csv substitutes.csv ../after
"$PROGRAM" . --date 2027-01-08 --pack 6999 --save ../after/stock.csv > ../out
grep -q '^  item0  *5,001-6,999  *item1 24 oz$' ../out
grep -q '^Afterwards the depot can fully supply 1 household.$' ../out
"$PROGRAM" ../after --date 2027-01-08 --months 0 > ../out
grep -q 'can fully supply 1 household' ../out
grep -q '^  item0  *oz  *0  *80,000 ' ../out

# The count needs all of both items, and has 2,000 households whose item0 is item1.
"$PROGRAM" . --date 2027-01-08 --pack 3000 --prefer item1 > ../out
grep -q '^  item0  *1,001-3,000  *item1 24 oz$' ../out
grep -q '^Afterwards the depot can fully supply 4,000 households.$' ../out
