// Names the kit lines that keep the count from being higher.
import ./allocation { Search }
import ./fraction { Fraction }
import ./kit { ItemId, Line }

// A line is limiting if it's one of a set of lines that can't all be filled for `households`,
// though they could be without it. Usually that's a line by itself, but lines that compete for an
// item limit the count together.
//
// Trying every set would take too long, so a line that limits only in an unusual combination may be
// missed. But the lines that aren't named can always be filled, even if the search gives up.
pub fn limiting(
  lines: [Line],
  stock: [Fraction],
  households: Int,
  edit search: Search,
) -> List<ItemId> {
  var named = Set<ItemId>()
  for group in allocation.groups(lines) {
    if search.can_fill(group, stock, households) { continue }

    // Each line has a turn at going last, when the others have taken all that they can.
    for at, last in group {
      if named.has(last.item) { continue }
      var admitted = List<Line>()
      admit(
        group[at + 1..] + group[..at + 1],
        stock,
        households,
        edit search,
        edit admitted,
        edit named,
      )
    }
  }

  named.keys().sorted()
}

// Admits each candidate in order, unless it can't be filled beside those before it. Most can be, so
// this tries many at once.
fn admit(
  candidates: [Line],
  stock: [Fraction],
  households: Int,
  edit search: Search,
  edit admitted: List<Line>,
  edit refused: Set<ItemId>,
) {
  if search.can_fill(admitted + candidates, stock, households) {
    admitted.extend(candidates)
  } else if candidates.size == 1 {
    refused.add(candidates[0].item)
  } else {
    half = candidates.size / 2
    admit(candidates[..half], stock, households, edit search, edit admitted, edit refused)
    admit(candidates[half..], stock, households, edit search, edit admitted, edit refused)
  }
}
