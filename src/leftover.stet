// Rewrites stock.csv as it will stand after an order.
import unicode
import ./depot { Holding }
import ./fraction { Fraction }
import ./lots { Quantity }
import ./opened_unit { Remains, Rounding }
import ./pulls { Pull }
import ./sheet { Cells }

// What's left of an opened unit of that lot is more than a cell can hold.
pub data TooLarge { lot: Text }

// `holdings` were read from `stock`. `drawn` has the pulls of each item, in the order they're
// taken.
pub fn stock_file(
  stock: Str,
  holdings: [Holding],
  drawn: [List<Pull>],
  rounding: Rounding,
) -> Text {
  var replacements = Map<Int, List<Cells>>()
  for pull in drawn.flat_map(item_pulls => item_pulls) {
    holding = holdings[pull.at]
    Remains { quantity, opened } = opened_unit.remains(holding, pull.amount)
    var rows = List<Cells>()
    if not opened.is_zero() {
      // Only an item's last pull can open a unit, so the lots that are dropped are known by now.
      staying = holdings.filter(other => {
        other.item == holding.item and replacements.get(other.line)?.size != 0
      })

      if opened_row(holding, opened, staying, rounding) is some(row) { rows.push(row) }
    }

    if quantity > 0 { rows.push([("quantity", quantity_text(quantity))]) }
    replacements[holding.line] = rows
  }

  sheet.replace_rows("stock.csv", stock, replacements)
}

// Returns none if what's `opened` rounds down to nothing. `staying` has the item's saved lots.
fn opened_row(
  holding: Holding,
  opened: Fraction,
  staying: [Holding],
  rounding: Rounding,
) -> Cells? {
  (loose, unit) = opened_unit.as_written(opened, holding.unit.measure, rounding)
    else fail TooLarge { lot: holding.name }
  if loose == 0 { return none }
  [
    ("lot", open_name(holding.name, staying)),
    ("quantity", quantity_text(loose)),
    ("unit", unit.name),
    ("reserved", ""),
    ("damaged", ""),
  ]
}

fn quantity_text(quantity: Quantity) -> Text { quantity.text().without_trailing_zeros() }

fn open_name(lot: Str, others: [Holding]) -> Text {
  taken = Set.of(others.map(other => unicode.name_key(other.name)))
  var name = "{lot} open", number = 1
  while taken.has(unicode.name_key(name)) {
    number += 1
    name = "{lot} open {number}"
  }

  name
}
