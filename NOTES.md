# Notes

## Open questions
- **May one household get part of a line as a substitute?** Yes, if the substitute is weighed or
  measured, or if a whole number of its pieces replaces one piece (3 sheets for a blanket). Any other
  counted substitute (3 cans for 2, or a can for 400 g) fills a household's whole line, rounded up to
  whole pieces, so that no piece is shared. **That can undercount by a lot, with no warning.** If a kit
  has 1 lb of beans and a can may replace 400 g, then 100 cans and 12 lb count as 62 households, and
  the report says to buy 38 lb to reach 100. Giving each a can and 54 g would supply all 100. Should
  such mixed lines count? They'd be more work to pack.

## Rules that must always hold
1. No unit of stock serves two kit requirements, or two households.
2. Every household that I'm told about gets a whole kit.
3. Reserved, damaged or too nearly expired stock never counts as available.
4. A substitute counts only in the direction and ratio that I allowed.
5. Unless it says "at least", the count is the most that the stock can supply by these rules. If it
   does, it's short by no more households than there are counted items that may fill any one line.
6. If I buy what the report lists, I reach the count that it promised.
7. A row that the program can't understand stops the report. It's never guessed at.
8. Stock counts as never expiring only where I wrote `never`.

## Other rules
- One expiry margin holds for all items.
- What's weighed or measured may be repacked in any amount, and what's counted stays in whole pieces.
  A sealed can or bottle that mustn't be opened has to be counted.
- A file that's valid CSV is read as it stands, even if it was cut short or has lone quotes.
- A month alone, as an expiry date, means its first day.
- A lot's reserved and damaged packs are taken to be different ones, as far as the lot goes. Either
  may be as large as the lot, but not larger.
- These are refused as likely mistakes: the same lot of the same item on two rows, an item that's in
  the kit twice, a repeated pack or substitute, a substitute for an item that isn't in the kit, part
  of a counted piece in a kit or a lot, and a row with more or fewer cells than the header.
- An item is weighed, measured by volume or counted, and never converted from one to another. It's
  reported in the unit that kit.csv gives it, or else its first row in substitutes.csv.
- Numbers have a decimal point, up to 6 places and no thousands separator. Stock is shown rounded
  down to 2 places.
- The substitutes to give are rounded down to 2 places too. If that would hide a hundredth of a
  piece, or of one household's share, the amount is shown in pieces or a metric unit instead: 9 l,
  and not 0 pallets.
- A stock row whose item is neither in the kit nor a substitute is listed by name, and the rest of
  that row isn't read. That includes a name that differs only in its accents or inner spaces.
- The projection expects no stock to arrive or leave, so only expiry changes the count.
- The projection uses the same day of each month, or the last day of a shorter one.
- Items that compete for the same stock are named as limiting together: every item is named that's
  in a set which can't all be supplied to one more household, but could without any one of them.
- If the search gives up on the limiting items or on a purchase list, the report says that the
  substitutes are too tangled to be sure. It may then name an item that doesn't limit, miss one that
  does, or list more than is needed. The items that it doesn't name can still be supplied, and each
  list is still enough.
- The plan leans toward each line's own item, but may use more substitutes than it strictly has to.
- Purchases are ranked by households gained. Only the kit's own items are bought, and never one
  that's only a substitute.
- Up to five purchase lists are shown. Each stands alone, is in whole `buy_in` units (or the kit's
  units), and is for the report's day: it takes what's bought to be fresh. If every item runs out at
  once, the list is for one more household.
