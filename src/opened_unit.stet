// A pull may open a unit, such as a case, whose rest stock.csv can hold only to 6 places. That's
// rounded down. Where rounding would cost a household, there are two remedies:
// - `least_costly` saves it in another unit that holds it exactly.
// - If no unit can, `with_room_to_round` chooses the order so that nobody needs what's lost.
import time
import ./allocation
import ./depot { Depot, Holding }
import ./fraction { Fraction }
import ./kit { ItemId, Line, Measure }
import ./lots { Days, Quantity, value_of }
import ./plan { Plan, same_demand }
import ./planner { Effort }
import ./pulls
import ./sheet
import ./split { Split }
import ./units { Unit }

// Rounding takes less than this from an item.
pub fn crumb() -> Fraction { Fraction(1, 1_000_000) }

// What to do if 6 places of a gram or a milliliter can't hold what's left of an opened unit. Where
// it's avoided, another unit that can is used.
pub type Rounding = allowed | avoided

// A lot's row keeps `quantity` of its own unit. `opened` is in the item's common unit.
pub data Remains { quantity: Quantity, opened: Fraction }

pub fn remains(holding: Holding, taken: Fraction) -> Remains {
  // The row falls by just what's taken and what moves to the opened unit's row.
  claim result.opened.value()
    .plus(taken.value())
    .equals(value_of(holding.lot.quantity - result.quantity).times(holding.unit.size.value()))

  // What's reserved or damaged stays in the row.
  claim result.quantity >= holding.lot.reserved + holding.lot.damaged

  set_apart = holding.lot.reserved + holding.lot.damaged
  free = sheet.exactly(holding.lot.quantity - set_apart).minus(taken.over(holding.unit.size))
  quantity = set_apart + kept_in_row(free, holding.unit)
  gone = holding.amount(holding.lot.quantity - quantity)
  Remains { quantity, opened: gone.minus(taken) }
}

// How much of a lot's `free` units its own row can give exactly, and without part of a counted
// piece.
fn kept_in_row(free: Fraction, unit: Unit) -> Quantity {
  for kept in [free, free.floor()] {
    written = sheet.rounded_down(kept) else panic("a pull leaves between none and all of a lot")
    is_split = unit.measure.is_counted and not kept.times(unit.size).is_whole()
    if sheet.exactly(written) == kept and not is_split { return written }
  }

  0
}

// The quantity and unit for the opened unit's row. Returns none if it's too large for a cell.
pub fn as_written(opened: Fraction, measure: Measure, rounding: Rounding) -> (Quantity, Unit)? {
  unit = unit_for(opened, measure, rounding)
  (try sheet.rounded_down(opened.over(unit.size)), unit)
}

fn unit_for(opened: Fraction, measure: Measure, rounding: Rounding) -> Unit {
  if rounding is :allowed { return units.common(measure) }
  units.for_opened(measure).first_where(unit => fits_a_cell(opened.over(unit.size)))
    else units.common(measure)
}

fn fits_a_cell(amount: Fraction) -> Bool {
  sheet.rounded_down(amount) is some(written) and sheet.exactly(written) == amount
}

// Makes a file by `write`, with rounding unless that loses households and another unit loses fewer.
pub fn least_costly<T, E>(write: fn(Rounding) -> T fails E, households_lost: fn(T) -> Int) -> T {
  rounded = write(:allowed)
  if households_lost(rounded) == 0 { return rounded }
  exact = write(:avoided)
  if households_lost(exact) < households_lost(rounded) { exact } else { rounded }
}

// An order can leave the rest just what it needs of an item, to a third of a gram that stock.csv
// can't hold. Then it's chosen again, with a crumb of that item to spare. That's done whether or
// not the stock is saved, so that the order is the same either way.
pub fn with_room_to_round(
  first: Split,
  depot: Depot,
  stock: [Fraction],
  day: time.Date,
  min_days: Days,
  effort: Effort,
  preferred: ItemId?,
) -> Split {
  proved require first.keeps_the_rules(depot.lines, stock)
  claim result.keeps_the_rules(depot.lines, stock)
  claim result.packed.households == first.packed.households
  claim result.rest.households == first.rest.households

  var chosen = copy first, spared = List.filled(stock.size, Fraction(0))
  var search = allocation.Search(effort)
  loop {
    lost = pulls.for_kits(chosen.packed, depot, day, min_days).map(drawn => {
      is_rounded = drawn.last() is some(pull) and must_round(depot.holdings[pull.at], pull.amount)
      if is_rounded { crumb() } else { Fraction(0) }
    })

    more = List.filled_by(stock.size, item => spared[item].max(lost[item]))
    if more == spared { return chosen }
    if search.can_fill(depot.lines, without(chosen.left, lost), chosen.rest.households) {
      return chosen
    }

    spared = more
    chosen = sparing(chosen, spared, depot.lines, stock, effort, preferred) else return chosen
  }
}

// Whether what this pull leaves of its lot can't be saved exactly in any unit.
fn must_round(holding: Holding, taken: Fraction) -> Bool {
  opened = remains(holding, taken).opened
  not fits_a_cell(opened.over(unit_for(opened, holding.unit.measure, :avoided).size))
}

// Chooses an order of the same size again, so that neither it nor the rest needs what's `spared` of
// each item. Returns none if no plan is found for the count without that, or if it would cost a
// kit its `preferred` substitute.
fn sparing(
  chosen: Split,
  spared: [Fraction],
  lines: [Line],
  stock: [Fraction],
  effort: Effort,
  preferred: ItemId?,
) -> Split? {
  claim if result is some(other) {
    other.keeps_the_rules(lines, stock)
      and other.packed.households == chosen.packed.households
      and other.rest.households == chosen.rest.households
  }

  households = chosen.packed.households + chosen.rest.households
  less = without(stock, spared)
  :filled(batches) =
    planner.propose(lines, less, same_demand(lines, households), effort) else return none
  other = split.choose(
    lines,
    less,
    Plan { households, batches },
    chosen.packed.households,
    effort,
    preferred,
  )
  if preferred is some(item) and other.kits_of(item, lines) < chosen.kits_of(item, lines) {
    return none
  }

  split.checked(lines, stock, other.packed, other.rest)
}

fn without(stock: [Fraction], amounts: [Fraction]) -> List<Fraction> {
  List.filled_by(stock.size, item => stock[item].minus(amounts[item]).max(Fraction(0)))
}
