// Rewrites stock.csv as it will stand after an order.
import unicode
import ./depot { Holding }
import ./fraction { Fraction }
import ./kit { Measure }
import ./lots { Quantity, value_of }
import ./pulls { Pull }
import ./sheet { Cells }
import ./units { Unit }

// What's left of an opened unit of that lot is more than a cell can hold.
pub data TooLarge { lot: Text }

// Rounding takes less than this from an item.
pub fn crumb() -> Fraction { Fraction(1, 1_000_000) }

// What to do if 6 places of a gram or a milliliter can't hold what's left of an opened unit. Where
// it's avoided, another unit that can is used.
pub type Rounding = allowed | avoided

// A lot's row keeps `quantity` of its own unit. `opened` is in the item's common unit.
data Remains { quantity: Quantity, opened: Fraction }

fn remains(holding: Holding, taken: Fraction) -> Remains {
  // The row falls by just what's taken and what moves to the opened unit's row.
  claim result.opened.value()
    .plus(taken.value())
    .equals(value_of(holding.lot.quantity - result.quantity).times(holding.unit.size.value()))

  // What's reserved or damaged stays in the row.
  claim result.quantity >= holding.lot.reserved + holding.lot.damaged

  set_apart = holding.lot.reserved + holding.lot.damaged
  free = sheet.exactly(holding.lot.quantity - set_apart).minus(taken.over(holding.unit.size))
  quantity = set_apart + kept_in_row(free, holding.unit)
  gone = holding.amount(holding.lot.quantity - quantity)
  Remains { quantity, opened: gone.minus(taken) }
}

// How much of a lot's `free` units its own row can give exactly, and without part of a counted
// piece.
fn kept_in_row(free: Fraction, unit: Unit) -> Quantity {
  for kept in [free, free.floor()] {
    written = sheet.rounded_down(kept) else panic("a pull leaves between none and all of a lot")
    is_split = unit.measure.is_counted and not kept.times(unit.size).is_whole()
    if sheet.exactly(written) == kept and not is_split { return written }
  }

  0
}

// `holdings` were read from `stock`. `drawn` has the pulls of each item, in the order they're
// taken.
pub fn stock_file(
  stock: Str,
  holdings: [Holding],
  drawn: [List<Pull>],
  rounding: Rounding,
) -> Text {
  var replacements = Map<Int, List<Cells>>()
  for pull in drawn.flat_map(item_pulls => item_pulls) {
    holding = holdings[pull.at]
    Remains { quantity, opened } = remains(holding, pull.amount)
    unit = unit_for(opened, holding.unit.measure, rounding)
    loose = sheet.rounded_down(opened.over(unit.size)) else fail TooLarge { lot: holding.name }

    var rows = List<Cells>()
    if loose > 0 {
      // Only an item's last pull can open a unit, so the lots that are dropped are known by now.
      staying = holdings.filter(other => {
        other.item == holding.item and replacements.get(other.line)?.size != 0
      })

      rows.push([
        ("lot", open_name(holding.name, staying)),
        ("quantity", quantity_text(loose)),
        ("unit", unit.name),
        ("reserved", ""),
        ("damaged", ""),
      ])
    }

    if quantity > 0 { rows.push([("quantity", quantity_text(quantity))]) }
    replacements[holding.line] = rows
  }

  sheet.replace_rows("stock.csv", stock, replacements)
}

// Whether what this pull leaves of its lot can't be saved exactly in any unit.
pub fn must_round(holding: Holding, taken: Fraction) -> Bool {
  opened = remains(holding, taken).opened
  not fits_a_cell(opened.over(unit_for(opened, holding.unit.measure, :avoided).size))
}

fn unit_for(opened: Fraction, measure: Measure, rounding: Rounding) -> Unit {
  if rounding is :allowed { return units.common(measure) }
  units.for_opened(measure).first_where(unit => fits_a_cell(opened.over(unit.size)))
    else units.common(measure)
}

fn fits_a_cell(amount: Fraction) -> Bool {
  sheet.rounded_down(amount) is some(written) and sheet.exactly(written) == amount
}

fn quantity_text(quantity: Quantity) -> Text { quantity.text().without_trailing_zeros() }

fn open_name(lot: Str, others: [Holding]) -> Text {
  taken = Set.of(others.map(other => unicode.name_key(other.name)))
  var name = "{lot} open", number = 1
  while taken.has(unicode.name_key(name)) {
    number += 1
    name = "{lot} open {number}"
  }

  name
}
