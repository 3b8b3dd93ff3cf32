// Writes a packing order for the packers.
import time
import ./depot { Depot, Holding, Item }
import ./fraction { Fraction }
import ./kit { ItemId, Line }
import ./layout { cells, households_text, order_precision, section, supply_text }
import ./order { Order }
import ./plan { Plan }

pub fn write(order: Order, depot: Depot, day: time.Date) -> Text {
  sections: List<Text> = [
    "Packing order for {households_text(order.split.packed.households)} on {day}\n",
    pull_section(order, depot),
    kits_section(depot, order.split.packed),
    "Afterwards the depot can fully supply {supply_text(order.afterwards)}.\n",
  ]

  layout.page(sections, depot)
}

fn pull_section(order: Order, depot: Depot) -> Text {
  var rows = List<List<Text>>()
  for id, item in depot.items {
    share = smallest_share(depot.lines, order.split.packed, id) else continue
    for pull in order.pulls[id] {
      holding = depot.holdings[pull.at]
      expires = if holding.lot.expires is some(date) { "{date}" } else { "never" }
      rows.push(cells([
        item.name,
        holding.name,
        expires,
        take_text(item, holding, pull.amount, share),
      ]))
    }
  }

  section("Pull from stock", ["Item", "Lot", "Expires", "Take"], [], rows)
}

// The least of the item that would fill one of the lines that it's packed for, if there are any.
fn smallest_share(lines: [Line], packed: Plan, item: ItemId) -> Fraction? {
  var smallest: Fraction? = none
  for batch in packed.batches {
    portion = batch.portions.first_where(portion => portion.source.item == item) else continue
    share = lines[batch.line].full_share(portion.source)
    smallest = share.min(smallest else share)
  }

  smallest
}

// Gives any whole packs, and then the rest.
fn take_text(item: Item, holding: Holding, amount: Fraction, share: Fraction) -> Text {
  if not holding.unit.is_pack or amount.is_below(holding.unit.size) {
    return order_precision(item, amount, share, part_of: amount).text(amount)
  }

  packs = amount.over(holding.unit.size).floor()
  packs_text = "{packs.rounded_down(0)} {holding.unit.name}"
  rest = amount.minus(packs.times(holding.unit.size))
  precision = order_precision(item, rest, share, part_of: amount)
  if precision.shows_as_zero(rest) { packs_text } else { "{packs_text} + {precision.text(rest)}" }
}

fn kits_section(depot: Depot, packed: Plan) -> Text {
  var rows = List<List<Text>>()
  for line in depot.lines {
    var numbered = 0
    for batch in packed.batches.filter(batch => batch.line == line.item) {
      given = batch.portions.map(portion => {
        item = depot.items[portion.source.item]
        share = line.full_share(portion.source)
        precision = order_precision(item, portion.amount, share, part_of: portion.amount)
        "{item.name} {precision.text(portion.amount)}"
      })

      kits = range_text(numbered + 1, numbered + batch.households)
      rows.push(cells([depot.items[line.item].name, kits, given.join(" + ")]))
      numbered += batch.households
    }
  }

  section("Put in each kit", ["For", "Kits", "Give"], [], rows)
}

fn range_text(first: Int, last: Int) -> Text {
  if first == last { first.with_commas() } else { "{first.with_commas()}-{last.with_commas()}" }
}
