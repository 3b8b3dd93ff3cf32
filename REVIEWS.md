# Reviews

## 2027-01-07, after `--prefer`
I found two bugs, both minor. I saw no wrong count, lost stock or panic.

### Bugs
Both were run with `--date 2027-01-08`. The rows below leave out their files' headers.

**1. An order pulls an item, and tells the packers to put 0 of it in each kit.** With `--pack 1000`:

    kit.csv          Beans,1,lb
    substitutes.csv  Beans,450,g,Canned beans,1,each
    stock.csv        B1,Beans,8,lb,never,,
                     C1,Canned beans,1000,each,never,,

Each kit needs a can and 3.59 g of beans, and the order should say so. The count depends on those
beans, and is 500 without them. Rule 10 of NOTES.md says that what's pulled is exactly what goes into
the kits, and that every kit is whole. But the order pulls 7.91 lb of beans, and then says:

    Beans  1-1,000  Beans 0 lb + Canned beans 1 each

So every kit is packed short, and 7.91 lb that went into no kit comes off the saved stock. NOTES.md lets
rounding hide a hundredth of a share, but a packer can't follow "0 lb". About one in seven of 6,300 drawn
depots had such a part in its order.

**2. A very small depot is called too tangled.** With `--months 0`:

    kit.csv          Sardines,3,each
                     Tuna,5,each
    substitutes.csv  Sardines,2,each,Pork,1,each
                     Sardines,1,each,Sausage,4,each
                     Tuna,5,each,Mackerel,4,each
                     Tuna,4,each,Ham,1,each
                     Tuna,4,each,Pork,2,each
                     Tuna,1,each,Sardines,1,each
    stock.csv        A,Sardines,269,each,never,,
                     A,Tuna,2925,each,never,,
                     A,Pork,2807,each,never,,
                     A,Sausage,71,each,never,,
                     A,Mackerel,6335,each,never,,
                     A,Ham,91,each,never,,

NOTES.md promises a certain answer for 14 kit items, 15 substitute rows and 600 lots, and this has 2, 6
and 6. Yet the report says "The substitutes are too tangled to be sure of the limiting items. Each
purchase list is enough, but a smaller one might do." The limiting item isn't in doubt: with
`--target 3418` added, it names Sardines with no warning. This is rare. It hit 13 of 72,000 small counted
depots, and 4 of 14,600 ordinary ones. In the 13, I found no list with a piece to spare. One of them, with
3 kit items and 7 rows, also took 2.8 s, where NOTES.md says about a second.

### For the owner to decide
1. **May a kit be packed a little short?** Printed amounts are rounded down, as NOTES.md says. With
   `Rice,1.5,lb` and 1.25 lb of pasta for each lb, `--pack 1000 --prefer pasta` pulls 1,875 lb, but gives
   each kit "Pasta 1.87 lb". The ticket says "at my ratio, and every kit is whole". Each part of a mix
   can lose up to 1% of the line, and I saw a mix that was 2.9% short.
2. **Should an order say when `--prefer` fills fewer kits than were asked for?** It's silent, even if it
   fills none. 400 lb of beans that expire in `2027-02` are too near their date, so `--prefer beans` gives
   out only lentils. It's just as silent when it holds the substitute back to keep the count, which is the
   open question in NOTES.md. README.md says that it may also give up on one more kit, but I couldn't
   make it do that.
3. **Should a damaged file that's still valid CSV be refused?** README.md says that it isn't. If
   `R,Rice,400,lb,never,,300` is the last row, and is cut off after the `3`, 397 lb count and not 100. A
   lone `"` as a note on two rows of kit.csv hid the second, Tuna, and the report counted 40 households
   with no tuna in stock.
4. **Should a depot's file be allowed to be a link to another folder,** as when depots share one? A linked
   substitutes.csv is refused with exit 2. That's safe, but the message is for a programmer, and tells
   the coordinator to edit package.stet.

### What I tried
- 3,400 small drawn depots. Those that supply up to 12 households went against a separate brute force,
  for the count, the limiting items, how many kits `--prefer` fills on each line, own items for the other
  kits, and the saved file's count. All agreed, except where the program warned of a rounded save.
- 14,600 depots of up to 14 kit items and 15 substitute rows, in assorted units and packs. I compared the
  printed kits with the saved stock, and the preferred kits of orders of different sizes. No run took
  over 2.2 s. An order from 200,000 lots, with `--prefer` and `--save`, took 1.5 s.
- Saving files with CRLF, a BOM, blank rows, no last newline, cells of several lines, reordered columns
  and lot names that clash. Repeated lots, other encodings, and odd dates, numbers and names.
- `--save` onto links, folders and a missing folder, printing to a full disk, and the options' limits.

## 2027-01-07, a second look
I looked where the review above didn't: at the months, the purchase lists, one order after another, and
goods in sealed bags or bottles of many sizes. I found two bugs, both in depots of that last kind. I saw
no count that was too high, no lost stock and no panic. The two bugs above are still open.

### Bugs
Both were run with `--date 2027-01-08`, and the rows leave out their files' headers.

**1. An order promises a count that its saved stock doesn't give, with no warning.** kit.csv is
`Rice,25,kg`, and the other two files are:

    substitutes.csv                    stock.csv
    Rice,12,oz,Bag 12 oz,1,each        A,Bag 12 oz,6714,each,never,,
    Rice,400,g,Bag 400 g,1,each        A,Bag 400 g,1338,each,never,,
    Rice,500,g,Bag 500 g,1,each        A,Bag 500 g,6530,each,never,,
    Rice,1,lb,Bag 1 lb,1,each          A,Bag 1 lb,7794,each,never,,
    Rice,2,kg,Bag 2 kg,1,each          A,Bag 2 kg,2040,each,never,,
    Rice,2.27,kg,Bag 2.27 kg,1,each    A,Bag 2.27 kg,69,each,never,,
    Rice,900,g,Bag 900 g,1,each        A,Bag 900 g,4066,each,never,,
    Rice,1,kg,Bag 1 kg,1,each          A,Bag 1 kg,2983,each,never,,
    Rice,5,lb,Bag 5 lb,1,each          A,Bag 5 lb,1136,each,never,,
    Rice,2,lb,Bag 2 lb,1,each          A,Bag 2 lb,910,each,never,,

The count is a certain 956. `--pack 500 --save FILE` ends "Afterwards the depot can fully supply 456
households", and warns of nothing. Rule 9 of NOTES.md says that the count falls by just 500, and "if the
saved file can't show that, I'm warned". So the saved file should give 456. But with it as stock.csv:
- The report says "at least 453 households".
- `--pack 456` is refused with exit 2, so three households that were promised a kit get no order.
- `--target 456` says to buy rice, though none is needed.
- If its one 1 lb bag is dated `2027-03-01`, the count rises when that bag stops counting, from "at least
  453" in January to 455 in February.

In this depot, 283 of the 955 possible order sizes lose from 1 to 4 households that way. Across depots
it's rare: 9 of about 35,000 drawn ones. README.md allows "at least", but not this break of rule 9.

**2. An ordinary depot with sealed goods of several sizes doesn't get a certain count.** kit.csv is
`Water,45,l`, and the other two files are:

    substitutes.csv                    stock.csv
    Water,2.5,gal,Jug,1,each           A,Jug,3010,each,never,,
    Water,500,ml,Bottle 500,1,each     A,Bottle 500,44900,each,never,,
    Water,355,ml,Bottle 355,1,each     A,Bottle 355,87360,each,never,,
    Water,591,ml,Bottle 591,1,each     A,Bottle 591,21430,each,never,,
    Water,330,ml,Bottle 330,1,each     A,Bottle 330,112430,each,never,,

NOTES.md promises a certain answer for 14 kit items, 15 substitute rows and 600 lots, and this has 1, 5
and 5. The report says "at least 2,926 households", and that the substitutes are too tangled. The total
volume allows no more than 2,927, so little is lost here, but bug 1's saved stock is 3 short. This is the
promise of the earlier bug 2, broken for the count itself, and with no item shared between lines.

It isn't rare at the promised size. I drew 600 depots of 14 kit items, up to 15 substitute rows and about
600 lots, with rice or water in sealed packs of usual sizes. Of those, 90 said "too tangled" somewhere,
and 25 did so for the day's count. Twelve took over 2 s, and the slowest 3.4 s when run alone, where
NOTES.md says about a second at most.

### For the owner to decide
1. **Should an order list the stock that it ignored, as the report does?** Say the kit has `Atún,6,each`,
   with 600 of `Atun` that expire in April and 600 of `Atún` that keep until 2029. `--pack 100` pulls the
   2029 lot and says that 0 households are left. It never mentions the older lot. NOTES.md says that such
   a row "is listed by name", but only the report does that.
2. **Should a substitutes.csv that's nearly there be refused?** If it's a link to a missing file, or is
   named `Substitutes.csv` on a disk where case matters, the depot is taken to have no substitutes. The
   example's count falls from 237 to 212. The only hint is the report's last line, and an order has none.

### What I tried
- 11,700 drawn reports, each against other runs of the program. I bought every listed purchase, ranked or
  for `--target`, and then one pack less of each item. I compared a month with a run on that date, "With
  substitutes" with a kit of that one line, and the count and limiting items with shuffled rows. All
  agreed wherever the answer was certain, and every list reached its count.
- 22,700 depots through up to five saved orders in a row, some with `--prefer`, and 12,200 with one line
  in 3 to 13 sealed sizes. Only the bugs above showed. The example, packed and saved one household at a
  time, counted down from 237 to 0.
- Eight runs saving to one file at once (one saved, and seven were refused), saving to standard output, a
  linked folder, a stock.csv that's a pipe, empty or pasted twice, CR line ends, and nine time zone settings.
