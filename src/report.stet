// Writes the report, a section at a time.
import time
import ./allocation { Count, Search }
import ./bottlenecks
import ./depot { Depot, Item }
import ./fraction { Fraction }
import ./kit { Line }
import ./layout { amount_text, cells, count_text, households_text, name_list, section, supply_text }
import ./lots { Days }
import ./plan { Plan }
import ./plan_unmixed
import ./planner { Effort, full_effort }
import ./purchases { Offer, Purchase }

const steps_shown = 5

pub type Months = Int where it >= 0
pub type Target = Int where it >= 1

pub data Request {
  day: time.Date,
  min_days: Days,
  months: Months,
  target: Target? = none,
  effort: Effort = full_effort,
}

pub type PastTheCalendar {}

// The plan keeps the rules, with nothing but the stock that's good on that day.
spec fn is_backed(plan: Plan, depot: Depot, day: time.Date, min_days: Days) -> Bool {
  any stock: List<Fraction> {
    depot.is_good_stock(stock, day, min_days) and plan.keeps_the_rules(depot.lines, stock)
  }
}

pub fn write(depot: Depot, request: Request) -> Text {
  claim before headline(day, shown) {
    day == request.day and is_backed(shown.plan, depot, day, request.min_days)
  }

  claim before purchases.shopping_list(lines, held, _, _, _) {
    lines == depot.lines and depot.is_good_stock(held, request.day, request.min_days)
  }

  // The ranked lists start from the count that the report gave, and from the same stock.
  claim before purchases.steps(lines, held, _, current, _, _) {
    lines == depot.lines
      and depot.is_good_stock(held, request.day, request.min_days)
      and any shown: Count {
        headline(count: shown) called and shown.plan.households == current
      }
  }

  stock = depot.usable(request.day, request.min_days)
  count = allocation.count(depot.lines, stock, request.effort)
  var search = Search(request.effort)
  sections: List<Text> = [
    headline(request.day, count)
      + "Limited by: {limiting_text(depot, stock, count, edit search)}\n",
    projection_section(depot, request, edit search),
    if request.target is some(target) {
      target_section(depot, stock, count, target, edit search)
    } else {
      steps_section(depot, stock, count, edit search)
    },
    doubt_section(search),
    kit_section(depot, stock, request.effort),
    substitutes_section(depot, count),
    stock_section(depot, request),
  ]

  layout.page(sections, depot)
}

fn headline(day: time.Date, count: Count) -> Text {
  supply = "On {day} the depot can fully supply {supply_text(count)}.\n"
  if count.is_most { return supply }
  supply + "The substitutes are too tangled to rule out a higher count.\n"
}

fn limiting_text(depot: Depot, stock: [Fraction], count: Count, edit search: Search) -> Text {
  items = bottlenecks.limiting(depot.lines, stock, count.plan.households + 1, edit search)
  name_list(items.map(item => depot.items[item].name))
}

fn projection_section(depot: Depot, request: Request, edit search: Search) -> Text {
  claim before month_cells(day, shown) { is_backed(shown.plan, depot, day, request.min_days) }

  if request.months == 0 { return "" }
  if request.day.plus_months(request.months) is none { fail PastTheCalendar {} }

  var rows = List<List<Text>>(), previous = List<Fraction>(), limits = ""
  var count = Count { plan: Plan { households: 0, batches: [] }, is_most: true }
  for month in 0..=request.months {
    invariant month == 0 or count.plan.keeps_the_rules(depot.lines, previous)

    // Counting from the first day keeps the 31st from drifting to the 28th after February.
    day = request.day.plus_months(month) else panic("the last month is in the calendar")
    stock = depot.usable(day, request.min_days)
    if month == 0 or stock != previous {
      count = allocation.count(depot.lines, stock, request.effort)
      limits = limiting_text(depot, stock, count, edit search)
    }

    var lost = List<Text>()
    for id, before in previous {
      if stock[id].is_below(before) { lost.push(depot.items[id].name) }
    }

    rows.push(month_cells(day, count) + [limits, name_list(lost)])
    previous = stock
  }

  section(
    "Month by month, if no stock arrives or leaves",
    ["Date", "Households", "Limited by", "Lots newly too near expiry"],
    [:left, :right, :left, :left],
    rows,
  )
}

fn month_cells(day: time.Date, count: Count) -> List<Text> { ["{day}", count_text(count)] }

fn offers(depot: Depot) -> List<Offer> {
  depot.lines.map(line => Offer { item: line.item, pack_size: depot.buying_units[line.item].size })
}

fn steps_section(depot: Depot, stock: [Fraction], count: Count, edit search: Search) -> Text {
  current = count.plan.households
  steps = purchases.steps(depot.lines, stock, offers(depot), current, steps_shown, edit search)
  hint = "For any other number of households, use --target.\n"

  // If every item runs out at once, no purchase stands out.
  if steps.is_empty() {
    return target_section(depot, stock, count, current + 1, edit search) + hint
  }

  var rows = List<List<Text>>()
  for step in steps {
    var goal =
      cells([step.households.with_commas(), "+{(step.households - current).with_commas()}"])
    for purchase in step.list {
      rows.push(goal + purchase_cells(depot, purchase))
      goal = ["", ""]
    }
  }

  section(
    "Purchases that raise the count most (pick one list; each goes until the next item runs out)",
    ["Households", "Gain", "Buy", "Amount", "Unit"],
    [:right, :right, :left, :right, :left],
    rows,
  ) + hint
}

fn target_section(
  depot: Depot,
  stock: [Fraction],
  count: Count,
  target: Target,
  edit search: Search,
) -> Text {
  goal = households_text(target)
  nothing = "Nothing has to be bought to supply {goal}.\n"

  // A search for fewer households than were counted can still give up.
  if target <= count.plan.households { return nothing }

  list = purchases.shopping_list(depot.lines, stock, offers(depot), target, edit search)
  if list.is_empty() { return nothing }
  section(
    "Purchases to supply {goal}",
    ["Buy", "Amount", "Unit"],
    [:left, :right, :left],
    list.map(purchase => purchase_cells(depot, purchase)),
  )
}

fn purchase_cells(depot: Depot, purchase: Purchase) -> List<Text> {
  item = purchase.offer.item
  [depot.items[item].name, purchase.packs.rounded_down(0), depot.buying_units[item].name]
}

fn doubt_section(search: Search) -> Text {
  if not search.has_given_up { return "" }
  "The substitutes are too tangled to be sure of the limiting items.\n"
    + "Each purchase list is enough, but a smaller one might do.\n"
}

fn kit_section(depot: Depot, stock: [Fraction], effort: Effort) -> Text {
  rows = depot.lines.map(line => {
    item = depot.items[line.item]
    cells([
      item.name,
      line.need.over(item.unit.size).rounded_down(6),
      item.unit.name,
      stock[line.item].over(line.need).rounded_down(0),
      alone_text(line, stock, effort),
    ])
  })

  section(
    "Households that each kit item could serve, taken alone",
    ["Item", "Per kit", "Unit", "Own stock", "With substitutes"],
    [:left, :right, :left, :right, :right],
    rows,
  )
}

// One line may have stock for more households than an Int holds, though the whole kit doesn't.
fn alone_text(line: Line, stock: [Fraction], effort: Effort) -> Text {
  reach = plan_unmixed.reach(line, stock)
  if reach == line.ceiling(stock) { return reach.rounded_down(0) }
  unmixed_text = "at least {reach.rounded_down(0)}"
  count = allocation.count([line], stock, effort) catch allocation.TooManyHouseholds(_) {
    return unmixed_text
  }

  if Fraction(count.plan.households).is_below(reach) { unmixed_text } else { count_text(count) }
}

fn substitutes_section(depot: Depot, count: Count) -> Text {
  // Lines that share stock are listed together.
  var rows = List<List<Text>>()
  for line in planner.groups(depot.lines).flat_map(group => group) {
    for source in line.sources[1..] {
      total = count.plan.total(line.item, source)
      if total.amount.is_zero() { continue }
      rows.push(
        handout_cells(depot.items[source.item], total.amount, line.full_share(source))
          + handout_cells(depot.items[line.item], total.fills, line.need)
      )
    }
  }

  section(
    "Substitutes that the count relies on",
    ["Give", "Amount", "Unit", "In place of", "Amount", "Unit"],
    [:left, :right, :left, :left, :right, :left],
    rows,
  )
}

fn handout_cells(item: Item, amount: Fraction, share: Fraction) -> List<Text> {
  unit = layout.handout_unit(item, amount, share)
  [item.name, amount_text(amount, unit), unit.name]
}

fn stock_section(depot: Depot, request: Request) -> Text {
  Request { day, min_days, months: _, target: _, effort: _ } = request
  columns = [
    depot.usable(day, min_days),
    depot.totals(day, min_days, lot => lot.reserved),
    depot.totals(day, min_days, lot => lot.damaged),
    depot.totals(day, min_days, lot => lot.expiring),
  ]

  rows = List.filled_by(depot.items.size, id => {
    item = depot.items[id]
    cells([item.name, item.unit.name]) + columns.map(totals => amount_text(totals[id], item.unit))
  })

  section(
    "Stock (Expiring means expired, or with under {min_days.with_noun("day", "days")} left)",
    ["Item", "Unit", "Usable", "Reserved", "Damaged", "Expiring"],
    [:left, :left, :right, :right, :right, :right],
    rows,
  )
}
