# Notes

## Rules that must always hold
1. No unit of stock serves two kit requirements, or two households.
2. Every household that I'm told about, in a report or an order, can be handed a whole kit, with no piece
   shared. Packed as printed, it's short by at most a thousandth of any line, and no part of it shows as 0.
3. Reserved, damaged or too nearly expired stock never counts as available. Stock counts as never expiring
   only where I wrote `never`.
4. A substitute, preferred or not, counts only in the lines, direction and ratio that I allowed.
5. Unless it says "at least", no way of packing the stock supplies more households. If it does, the
   count is no lower than it would be without mixing. It's also short by no more households than there
   are counted items that may fill any one line, unless there are too many mixes to try.
6. If I buy what the report lists, I reach the count that it promised.
7. A row that the program can't understand stops the report. It's never guessed at.
8. Packing N households lowers a certain count by just N.
9. What's pulled is exactly what goes into the kits, and no lot gives more than its usable stock.
10. The saved stock plus what's pulled is the stock that I had, but for the rounding of an opened unit.
    What was reserved, damaged or too near its date stays so.
11. A saved file gives at least the order's count, or else it's saved with a warning that gives its own.
    That blames rounding if the file's count is certain, and otherwise says that the substitutes are too
    tangled.
12. The program can always read the stock that it saved, and it never replaces a file. A run that's
    refused, or can't save, prints no order and saves nothing.

## Other rules

### The files
- An optional file is refused, with exit 2, if it's a link to nothing. So is one that's missing, if the folder
  has its name in other capitals or can't be listed. Any file that's a link to another folder is refused.
- Numbers have a decimal point, up to 6 places and no thousands separator.
- An item is weighed, measured by volume or counted, and never converted from one to another.
- A month alone, as an expiry date, means its first day. One expiry margin holds for all items.
- A lot's reserved and damaged packs are taken to be different ones, as far as the lot goes. Either
  may be as large as the lot, but not larger.
- These are refused as likely mistakes: the same lot of the same item on two rows, an item that's in
  the kit twice, a repeated pack or substitute, a substitute for an item that isn't in the kit, part
  of a counted piece in a kit or a lot, and a row with more or fewer cells than the header.
- A stock row is ignored if its item is neither in the kit nor a substitute, even if the name differs only in
  its accents or inner spaces. The rest of that row isn't read.

### Mixed lines
- A mixed line is complete when what that household gets, each at its row's ratio, adds up to at least the
  need. What a piece gives beyond that helps nobody else. This holds for the count, the months, the limiting
  items, the purchases and the column "With substitutes".
- Without mixing, a counted substitute fills a household's whole line, rounded up to whole pieces,
  unless a whole number of its pieces replaces one piece (3 sheets for a blanket).
- The plan leans toward each line's own item, and toward not mixing. So it may use more substitutes
  than it strictly has to.

### Printed amounts
- What's in stock, pulled or given is rounded down to 2 places, with no trailing zeros. It's in the unit that
  kit.csv gives its item, or else that of its first row in substitutes.csv. Two exceptions apply in turn:
  - In the table of substitutes or an order, if that would hide a hundredth of a piece or of one household's
    share, it's in pieces or a metric unit instead: 9 l, and not 0 pallets. If an item is pulled for several
    lines, the smallest of their shares decides.
  - In an order, if it would hide over a thousandth of a weight or volume, it gets a third place. If that
    still would, it's in g or ml, with the fewest places, from 2 up, that will do. In "Take", the thousandth
    is of all that's taken from the lot.
- If a lot's unit is in packs.csv, "Take" gives whole packs, and then the rest in the item's unit,
  leaving out a part that shows as zero. Otherwise, as with a dozen, it's all in the item's unit.

### The report
- The projection expects no stock to arrive or leave. It uses the same day of each month, or the last day of
  a shorter one.
- Items that compete for the same stock are named as limiting together: every item is named that's
  in a set which can't all be supplied to one more household, but could without any one of them.
- Up to five purchase lists are shown, ranked by households gained. If every item runs out at once, the
  list is for one more household. Each stands alone, has only the kit's own items, in whole `buy_in` units
  (or the kit's units), and takes them to be fresh on the report's day.
- If the search gives up on the limiting items or on a purchase list, the report may name an item that
  doesn't limit, miss one that does, or list more than is needed. The items that it doesn't name can still
  be supplied.
- "With substitutes" says "at least" if its own search gives up, and is then no lower than without mixing.
- The table of substitutes has one row for each substitute and line, with its total for all
  households. "In place of" leaves out any surplus. The line's own item counts in full, and a
  household's surplus comes off the last of its substitutes in substitutes.csv.

### The packing order
- Apart from the kits that `--prefer` fills, an order has no substitute if the kit's own items can fill all of
  it and leave enough for the rest of the count, unless the search gives up on that question. Otherwise
  each line in turn gets as many kits of just its own item as a short search allows. Its other kits get the
  mixes with most of it, and any of it that's spare.
- Each lot is emptied of usable stock before the next is touched. Lots that never expire go last, and ties go
  in stock.csv's order. Items are in the Stock table's order.
- Each different mix of a line has one row. It names the line's own item, and then substitutes in
  substitutes.csv's order. The mix with most of the own item is first, and each substitute in turn
  settles ties.
- If the count says "at least", an order for more is still refused. What's left is then counted afresh,
  and that count is never below the old one less the order.

### A preferred substitute
- As many kits as possible get their whole line from it alone, so long as the rest of the order and of the
  count can still be supplied. The other kits and lines are filled as usual, and so what's too little for a
  whole line is used only as it would be without the option.
- The lines that it stands in for take it in kit.csv's order. If it's also a kit item, its own line comes
  after those, and may then get a substitute.
- There's no message if it fills fewer kits than were asked for. If it can fill none, as when it has no
  usable stock, the order is the same as without the option.
- If `--prefer` is given twice, the last one counts, as with the other options.

### The saved stock
- Each lot's quantity falls by what's pulled, and a row that the order brings to zero is dropped. The
  rest of the file stays as it was written.
- If what's left can't be written exactly in the row's unit, the row keeps what's reserved or damaged. It
  keeps its whole usable units too, unless they would split a counted piece, as packs of 1.5 can. The usable
  rest moves to a new row just above, which copies the other cells, but has nothing reserved or damaged.
- The new row is named like `T1 open`. If the saved file has another lot of that item by that name, it's
  `T1 open 2`, and so on.
- The new row is in each, g or ml, rounded down to 6 places. A rest that rounds down to nothing gets no row,
  and one that's too large for a cell can't be saved.
- If that rounding would cost a household, and oz, mg or gal can avoid it, the rows that would be rounded
  are in the first of those that's exact. If no unit can, the order spares a millionth of a gram or a
  milliliter of those items, where the count and the kits that `--prefer` fills can do without it. The order is
  the same with or without `--save`.
- The file is saved before the order is printed. If printing then fails, the file stays.
