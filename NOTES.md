# Notes

## Open questions
None.

## Rules that must always hold
1. No unit of stock serves two kit requirements, or two households.
2. Every household that I'm told about can be handed a whole kit, with no piece shared.
3. Reserved, damaged or too nearly expired stock never counts as available.
4. A substitute counts only in the direction and ratio that I allowed.
5. Unless it says "at least", no way of packing the stock supplies more households. If it does, the
   count is no lower than it would be without mixing. It's also short by no more households than there
   are counted items that may fill any one line, unless there are too many mixes to try.
6. If I buy what the report lists, I reach the count that it promised.
7. A row that the program can't understand stops the report. It's never guessed at.
8. Stock counts as never expiring only where I wrote `never`.
9. Packing N households lowers a certain count by just N. The saved file gives at least the order's
   count, or I'm warned.
10. What's pulled is exactly what goes into the kits. Every kit is whole, and no lot gives more than its
    usable stock.
11. The saved stock plus what's pulled is the stock that I had, but for the rounding of an opened unit.
    What was reserved, damaged or too near its date stays so.
12. The program can always read the stock that it saved, and it never replaces a file. A run that's
    refused, or can't save, prints no order and saves nothing.
13. A preferred substitute goes only into the lines that I allowed, at my ratio, and every kit is whole.
14. A kit that's packed as printed is short by at most a thousandth of any line, and no part of it shows
    as 0.

## Other rules
- A household's line may be filled by any mix of its own item and its allowed substitutes. It's
  complete when what that household gets, each at its row's ratio, adds up to at least the need.
- A counted piece goes whole to one line of one household. What it gives beyond the need helps nobody
  else.
- Those two rules hold for the count, the months, the limiting items, the purchases and the column
  "With substitutes". That column says "at least" if its own search gives up, and is then no lower than
  without mixing.
- Without mixing, a counted substitute fills a household's whole line, rounded up to whole pieces,
  unless a whole number of its pieces replaces one piece (3 sheets for a blanket).
- An ordinary depot, of 14 kit items, 15 substitute rows and 600 lots, gets an answer in about a second.
  No size of depot is promised a certain one. README.md says where a doubt remains, and what takes longer.
- One expiry margin holds for all items.
- What's weighed or measured may be repacked in any amount, and what's counted stays in whole pieces.
  A sealed can or bottle that mustn't be opened has to be counted.
- A file that's valid CSV is read as it stands, even if it was cut short or has lone quotes.
- If packs.csv or substitutes.csv is missing, the folder has to be one that can be listed, to look for that
  name in other capitals. If the right name is there, other files don't matter.
- A depot's file that's a link to another folder is refused.
- A month alone, as an expiry date, means its first day.
- A lot's reserved and damaged packs are taken to be different ones, as far as the lot goes. Either
  may be as large as the lot, but not larger.
- These are refused as likely mistakes: the same lot of the same item on two rows, an item that's in
  the kit twice, a repeated pack or substitute, a substitute for an item that isn't in the kit, part
  of a counted piece in a kit or a lot, and a row with more or fewer cells than the header.
- An item is weighed, measured by volume or counted, and never converted from one to another. It's
  reported in the unit that kit.csv gives it, or else its first row in substitutes.csv.
- Numbers have a decimal point, up to 6 places and no thousands separator. Stock is shown rounded
  down to 2 places.
- The table of substitutes has one row for each substitute and line, with its total for all
  households. "In place of" leaves out any surplus. The line's own item counts in full, and a
  household's surplus comes off the last of its substitutes in substitutes.csv.
- The substitutes to give are rounded down to 2 places too. If that would hide a hundredth of a
  piece, or of one household's share, the amount is shown in pieces or a metric unit instead: 9 l,
  and not 0 pallets.
- A stock row whose item is neither in the kit nor a substitute is listed by name, at the end of the
  report or the order, and the rest of that row isn't read. That includes a name that differs only in its
  accents or inner spaces.
- The projection expects no stock to arrive or leave, so only expiry changes the count.
- The projection uses the same day of each month, or the last day of a shorter one.
- Items that compete for the same stock are named as limiting together: every item is named that's
  in a set which can't all be supplied to one more household, but could without any one of them.
- If the search gives up on the limiting items or on a purchase list, the report says that the
  substitutes are too tangled to be sure. It may then name an item that doesn't limit, miss one that
  does, or list more than is needed. The items that it doesn't name can still be supplied, and each
  list is still enough.
- The plan leans toward each line's own item, and toward not mixing. So it may use more substitutes
  than it strictly has to.
- Purchases are ranked by households gained. Only the kit's own items are bought, and never one
  that's only a substitute.
- Up to five purchase lists are shown. Each stands alone, is in whole `buy_in` units (or the kit's
  units), and is for the report's day: it takes what's bought to be fresh. If every item runs out at
  once, the list is for one more household.

### The packing order
- What's left must still supply the rest of the count. Within that, and apart from the kits that
  `--prefer` fills, an order has no substitute if the kit's own items can fill all of it, unless the
  search gives up on that question.
- Otherwise it leans toward them. Each line in turn gets as many kits of just its own item as a short
  search allows. Its other kits get the mixes with most of it, and any of it that's spare.
- If rounding the saved stock would cost a household, the order spares a millionth of a gram or a
  milliliter of those items, where the count and the kits that `--prefer` fills can do without it. It's
  the same with or without `--save`.
- An item's usable lots go soonest to expire first, with `never` last, and ties in stock.csv's order.
  Each is emptied of usable stock before the next is touched. Items are in the Stock table's order.
- If a lot's unit is in packs.csv, "Take" gives whole packs, and then the rest in the item's unit,
  leaving out a part that shows as zero. Otherwise, as with a dozen, it's all in the item's unit.
- Each different mix of a line has one row. It names the line's own item, and then substitutes in
  substitutes.csv's order. The mix with most of the own item is first, and each substitute in turn
  settles ties.
- Amounts are rounded, and change unit, as in the table of substitutes. If an item is pulled for several
  lines, the smallest of their shares decides its unit.
- If that would hide over a thousandth of a weight or volume, it gets a third place. If that still would,
  it's in g or ml, with the fewest places, from 2 up, that will do. In "Take", the thousandth is of all
  that's taken from the lot. Trailing zeros are dropped.
- If the count says "at least", an order for more is still refused. What's left is then counted afresh,
  and that count is never below the old one less the order.
- An ordinary depot's order takes about a second at most, with or without `--prefer`.

### A preferred substitute
- As many kits as possible get their whole line from it alone, at the row's ratio, so long as the rest
  of the order and of the count can still be supplied. So it never costs a household. If a search gives
  up, it may be fewer. The order doesn't say when it fills fewer kits than were asked for.
- A counted one is rounded up to whole pieces for each kit. What's too little for a whole line is used
  only as it would be without the option.
- The lines that it stands in for take it in kit.csv's order. If it's also a kit item, its own line comes
  after those, and may then get a substitute.
- If no kit can have it that way, the order is just as it would be without the option, with no message.
  That includes a substitute that has no usable stock.
- If `--prefer` is given twice, the last one counts, as with the other options.

### The saved stock
- Each lot's quantity falls by what's pulled, and a row that the order brings to zero is dropped. The
  rest of the file stays as it was written.
- If what's left can't be written exactly in the row's unit, the row keeps its whole usable units and
  what's reserved or damaged. The usable rest moves to a new row just above, in each, g or ml, rounded
  down to 6 places. That copies the other cells, but has nothing reserved or damaged.
- If that rounding would cost a household, and oz, mg or gal can avoid it, the rows that would be
  rounded are in the first of those that's exact.
- If no unit can avoid it, the file is rounded and saved.
- A file that gives fewer than the order says, for any reason, is still saved. The order gives the shelf's
  count, and a warning gives the file's. That blames rounding if the file's count is certain, and
  otherwise says that the substitutes are too tangled.
- If those whole units would split a counted piece, as packs of 1.5 can, they move to the new row too.
- The new row is named like `T1 open`. If the saved file has another lot of that item by that name, it's
  `T1 open 2`, and so on. A rest that rounds down to nothing gets no row, and one that's too large for a
  cell can't be saved.
- The file is saved before the order is printed. If printing then fails, the file stays.
