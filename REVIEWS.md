# Reviews

## 2027-01-07, after `--prefer`
I found two bugs, both minor. I saw no wrong count, lost stock or panic.

### Bugs
Both were run with `--date 2027-01-08`. The rows below leave out their files' headers.

**1. An order pulls an item, and tells the packers to put 0 of it in each kit.** With `--pack 1000`:

    kit.csv          Beans,1,lb
    substitutes.csv  Beans,450,g,Canned beans,1,each
    stock.csv        B1,Beans,8,lb,never,,
                     C1,Canned beans,1000,each,never,,

Each kit needs a can and 3.59 g of beans, and the order should say so. The count depends on those
beans, and is 500 without them. Rule 10 of NOTES.md says that what's pulled is exactly what goes into
the kits, and that every kit is whole. But the order pulls 7.91 lb of beans, and then says:

    Beans  1-1,000  Beans 0 lb + Canned beans 1 each

So every kit is packed short, and 7.91 lb that went into no kit comes off the saved stock. NOTES.md lets
rounding hide a hundredth of a share, but a packer can't follow "0 lb". About one in seven of 6,300 drawn
depots had such a part in its order.

**2. A very small depot is called too tangled.** With `--months 0`:

    kit.csv          Sardines,3,each
                     Tuna,5,each
    substitutes.csv  Sardines,2,each,Pork,1,each
                     Sardines,1,each,Sausage,4,each
                     Tuna,5,each,Mackerel,4,each
                     Tuna,4,each,Ham,1,each
                     Tuna,4,each,Pork,2,each
                     Tuna,1,each,Sardines,1,each
    stock.csv        A,Sardines,269,each,never,,
                     A,Tuna,2925,each,never,,
                     A,Pork,2807,each,never,,
                     A,Sausage,71,each,never,,
                     A,Mackerel,6335,each,never,,
                     A,Ham,91,each,never,,

NOTES.md promises a certain answer for 14 kit items, 15 substitute rows and 600 lots, and this has 2, 6
and 6. Yet the report says "The substitutes are too tangled to be sure of the limiting items. Each
purchase list is enough, but a smaller one might do." The limiting item isn't in doubt: with
`--target 3418` added, it names Sardines with no warning. This is rare. It hit 13 of 72,000 small counted
depots, and 4 of 14,600 ordinary ones. In the 13, I found no list with a piece to spare. One of them, with
3 kit items and 7 rows, also took 2.8 s, where NOTES.md says about a second.

### For the owner to decide
1. **May a kit be packed a little short?** Printed amounts are rounded down, as NOTES.md says. With
   `Rice,1.5,lb` and 1.25 lb of pasta for each lb, `--pack 1000 --prefer pasta` pulls 1,875 lb, but gives
   each kit "Pasta 1.87 lb". The ticket says "at my ratio, and every kit is whole". Each part of a mix
   can lose up to 1% of the line, and I saw a mix that was 2.9% short.
2. **Should an order say when `--prefer` fills fewer kits than were asked for?** It's silent, even if it
   fills none. 400 lb of beans that expire in `2027-02` are too near their date, so `--prefer beans` gives
   out only lentils. It's just as silent when it holds the substitute back to keep the count, which is the
   open question in NOTES.md. README.md says that it may also give up on one more kit, but I couldn't
   make it do that.
3. **Should a damaged file that's still valid CSV be refused?** README.md says that it isn't. If
   `R,Rice,400,lb,never,,300` is the last row, and is cut off after the `3`, 397 lb count and not 100. A
   lone `"` as a note on two rows of kit.csv hid the second, Tuna, and the report counted 40 households
   with no tuna in stock.
4. **Should a depot's file be allowed to be a link to another folder,** as when depots share one? A linked
   substitutes.csv is refused with exit 2. That's safe, but the message is for a programmer, and tells
   the coordinator to edit package.stet.

### What I tried
- 3,400 small drawn depots. Those that supply up to 12 households went against a separate brute force,
  for the count, the limiting items, how many kits `--prefer` fills on each line, own items for the other
  kits, and the saved file's count. All agreed, except where the program warned of a rounded save.
- 14,600 depots of up to 14 kit items and 15 substitute rows, in assorted units and packs. I compared the
  printed kits with the saved stock, and the preferred kits of orders of different sizes. No run took
  over 2.2 s. An order from 200,000 lots, with `--prefer` and `--save`, took 1.5 s.
- Saving files with CRLF, a BOM, blank rows, no last newline, cells of several lines, reordered columns
  and lot names that clash. Repeated lots, other encodings, and odd dates, numbers and names.
- `--save` onto links, folders and a missing folder, printing to a full disk, and the options' limits.
