# Notes

## Open questions
SPEC.md is a short brief. These are the choices that the coordinator should confirm.

- **How near is "too nearly expired"?** A lot needs 30 days left, whatever the item. `--min-days`
  changes that for the whole depot.
- **May packs be opened?** Yes. What's weighed or measured can be repacked in any amount, and what's
  counted stays in whole pieces. A sealed can or bottle that mustn't be opened has to be counted.
- **May one household get part of a line as a substitute?** Yes, unless a piece of the substitute
  would then have to be shared, as when one large jerrycan replaces two small ones. A household that
  gets such a substitute gets its whole line from it, rounded up to whole pieces. The count can then
  be lower than a cleverer mix would reach, but never higher.
- **Does the projection expect any stock to arrive or leave?** No. Each month shows how many
  households could be supplied if the emergency came on that day, so only expiry changes the count.
- **"Raise it most" for how much money?** The brief gives no prices, so purchases are ranked by
  households gained. Only the kit's own items are bought, and never one that's only a substitute.

## Rules that must always hold
1. No unit of stock serves two kit requirements, or two households.
2. Every household that I'm told about gets a whole kit.
3. Reserved, damaged or too nearly expired stock never counts as available.
4. A substitute counts only in the direction and ratio that I allowed.
5. I'm never told that a count is the most I can supply when the stock could supply more.
6. If I buy what the report lists, I reach the count that it promised.
7. A row that the program can't understand stops the report. It's never guessed at.
