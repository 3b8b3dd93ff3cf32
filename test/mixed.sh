#!/bin/sh
# Runs the built program on an ordinary depot, on a line with too many mixes to be sure, and on a small
# tangled depot. It starts in an empty folder.
set -eu

mkdir ordinary many
stock_header=lot,item,quantity,unit,expires,reserved,damaged
substitutes_header=item,quantity,unit,substitute,substitute_quantity,substitute_unit

cat > ordinary/kit.csv <<END
item,quantity,unit
Rice,10,lb
Beans,2000,g
Oil,1,l
Tuna,5,each
Water,20,l
Soap,4,each
Blanket,2,each
Milk,800,g
Sugar,1,kg
Salt,500,g
Pasta,1,kg
Diapers,30,each
Tablets,50,each
Sardines,3,each
END
cat > ordinary/substitutes.csv <<END
$substitutes_header
Rice,1,lb,Pasta,1.25,lb
Rice,350,g,Meal,1,each
Beans,400,g,Can,1,each
Beans,250,g,Pork,1,each
Beans,300,g,Meal,1,each
Oil,750,ml,Flask,1,each
Tuna,2,each,Pork,1,each
Tuna,2,each,Sardines,3,each
Water,600,ml,Bottle,1,each
Water,1.5,l,Magnum,1,each
Water,1,gal,Jug,1,each
Soap,1,each,Hotel soap,4,each
Soap,1,each,Liquid soap,200,ml
Blanket,1,each,Sheet,3,each
Milk,130,g,Carton,1,each
END

# There are 24 lots of each of 25 items, of about these sizes. Half of them expire within the year.
awk -v header="$stock_header" 'BEGIN {
  print header
  items = split("Rice,190,lb;Beans,9000,g;Oil,9,l;Tuna,40,each;Water,90,l;Soap,70,each;" \
    "Blanket,45,each;Milk,7000,g;Sugar,60,kg;Salt,30000,g;Pasta,70,kg;Diapers,1900,each;" \
    "Tablets,3000,each;Sardines,130,each;Meal,90,each;Can,60,each;Pork,70,each;Flask,40,each;" \
    "Bottle,300,each;Magnum,170,each;Jug,70,each;Hotel soap,190,each;Liquid soap,5000,ml;" \
    "Sheet,80,each;Carton,190,each", lots, ";")
  for (lot = 0; lot < 600; lot++) {
    split(lots[lot % items + 1], cells, ",")
    expires = lot % 2 ? "never" : sprintf("2027-%02d-15", lot % 11 + 2)
    print lot "," cells[1] "," cells[2] + lot % 7 "," cells[3] "," expires ",,"
  }
}' > ordinary/stock.csv

# It takes under a fifth of a second. The limit leaves room for a slow or busy machine.
timeout 3 "$PROGRAM" ordinary --date 2027-01-08 > out
grep -q 'can fully supply [1-9]' out
test "$(grep -c -e 'at least' -e tangled out)" = 0

# An order for any part of that count is as quick, and leaves just the rest.
count_in() { tr -d , < "$1" | sed -n 's/.*can fully supply \([0-9]*\) household.*/\1/p'; }
whole=$(count_in out)
for households in 1 $((whole / 2)) $((whole - 1)) "$whole"; do
  cp -R ordinary after
  rm after/stock.csv
  timeout 3 "$PROGRAM" ordinary --date 2027-01-08 --pack "$households" --save after/stock.csv > order
  "$PROGRAM" after --date 2027-01-08 --months 0 > out
  test "$(count_in order)" = $((whole - households))
  test "$(count_in out)" = $((whole - households))
  rm -r after
done

# So is one that prefers any of the substitutes.
sed 1d ordinary/substitutes.csv | cut -d , -f 4 | sort -u > names
while read -r name; do
  for households in 1 $((whole / 2)) "$whole"; do
    timeout 3 "$PROGRAM" ordinary --date 2027-01-08 --pack "$households" --prefer "$name" > order
    test "$(count_in order)" = $((whole - households))
  done
done < names

# Every size is even and the need is odd, so each household gets a surplus, but that's hard to see.
printf 'item,quantity,unit\nFlour,100003,g\n' > many/kit.csv
echo "$stock_header" > many/stock.csv
echo "$substitutes_header" > many/substitutes.csv
unmixed=0
grams=0
for size in 614 838 1126 1454 1766 2078 2386 2734 3062 3338; do
  echo "Flour,$size,g,Bag$size,1,each" >> many/substitutes.csv
  echo "A,Bag$size,10000000,each,never,," >> many/stock.csv
  unmixed=$((unmixed + 10000000 / (100003 / size + 1)))
  grams=$((grams + 10000000 * size))
done

"$PROGRAM" many --date 2027-01-08 --months 0 --target 1 | tr -d , > out
count=$(sed -n 's/.*can fully supply at least \([0-9]*\) households.*/\1/p' out)
test "$count" -gt "$unmixed"
test "$count" -le $((grams / 100004))
grep -q "^  Flour .* at least $count\$" out

# A small depot, whose branching gives up, still gets a certain report. It takes a quarter of a second.
mkdir small
printf 'item,quantity,unit\nLentils,4,lb\nTuna,5,each\nSardines,4,each\n' > small/kit.csv
cat > small/stock.csv <<END
$stock_header
A,Lentils,1137,lb,never,,
A,Tuna,1534,each,never,,
A,Sardines,4297,each,never,,
A,Beans,2718,lb,never,,
A,Canned beans,3790,each,never,,
A,Canned pork,1769,each,never,,
END
cat > small/substitutes.csv <<END
$substitutes_header
Lentils,1,lb,Beans,1,lb
Lentils,1,lb,Canned beans,3,each
Tuna,2,each,Sardines,3,each
Tuna,2,each,Canned pork,1,each
Sardines,3,each,Canned pork,1,each
Sardines,1,each,Canned beans,2,each
END
timeout 5 "$PROGRAM" small --date 2027-01-08 > out
grep -q 'can fully supply 1,118 households' out
test "$(grep -c -e 'at least' -e tangled out)" = 0
