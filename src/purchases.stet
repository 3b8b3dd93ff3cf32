// Works out what to buy.
import ./allocation { Search }
import ./bottlenecks
import ./fraction { Fraction }
import ./kit { ItemId, Line }
import ./plan { can_supply }
import ./planner
import ./rational { Rational }

// A kit item that may be bought, in whole packs.
pub data Offer { item: ItemId, pack_size: Fraction }

pub type Purchase { pub readonly offer: Offer, pub readonly packs: Fraction }
  // The report prints no decimals here, so part of a pack would go unbought.
  claim @packs.value().is_whole()

// Buying the list lets these households be supplied.
pub spec fn is_enough(list: [Purchase], lines: [Line], stock: [Fraction], households: Int) -> Bool {
  (every purchase in list { purchase.packs.top() > 0 }) and any after: List<Fraction> {
    is_stock_after(after, list, stock) and can_supply(lines, after, households)
  }
}

pub spec fn is_stock_after(after: [Fraction], list: [Purchase], stock: [Fraction]) -> Bool {
  after.size == stock.size
    and every item, held in stock { after[item].value().equals(amount_after(list, item, held)) }
}

pub spec fn amount_after(list: [Purchase], item: Int, held: Fraction) -> Rational {
  last = list.last() else return held.value()
  before = amount_after(list[..list.size - 1], item, held)
  if last.offer.item != item { return before }
  before.plus(last.packs.value().times(last.offer.pack_size.value()))
}

fn stock_after(list: [Purchase], stock: [Fraction]) -> List<Fraction> {
  claim is_stock_after(result, list, stock)

  var after = copy stock
  for at, Purchase { offer, packs } in list {
    // The purchases so far have been added.
    invariant is_stock_after(after, list[..at], stock)

    bought = packs.times(offer.pack_size)
    total = after[offer.item].plus(bought)
    proof rational.total_stays_right(
      after[offer.item].value(),
      bought.value(),
      total.value(),
      amount_after(list[..at], offer.item, stock[offer.item]),
      packs.value().times(offer.pack_size.value()),
    )
    after[offer.item] = total
  }

  after
}

// Lists purchases that complete `households` kits, with no pack to spare unless the search gives
// up. The lines that aren't on offer have to be fillable as they are.
pub fn shopping_list(
  lines: [Line],
  stock: [Fraction],
  offers: [Offer],
  households: Int,
  edit search: Search,
) -> List<Purchase> {
  claim is_enough(result, lines, stock, households)

  var list = List<Purchase>()
  for group in planner.groups(lines) {
    if not search.can_fill(group, stock, households) {
      list.extend(list_for_group(group, stock, offers, households, edit search))
    }
  }

  list.sort_by(purchase => purchase.offer.item)
  if not search.can_fill(lines, stock_after(list, stock), households) {
    panic("the list is enough")
  }

  list
}

// Starts by buying each line outright, and then cuts back.
fn list_for_group(
  lines: [Line],
  stock: [Fraction],
  offers: [Offer],
  households: Int,
  edit search: Search,
) -> List<Purchase> {
  claim every purchase in result { purchase.packs.top() > 0 }

  var list = outright(lines, offers, households)

  // Cutting straight to nothing would buy extra pasta to stand in for rice, where rice would do.
  for line in lines {
    at = list.find_where(purchase => purchase.offer.item == line.item) else continue
    missing = line.need_for(households).minus(stock[line.item])
    shortfall = if missing.is_positive() {
      missing.over(list[at].offer.pack_size).ceil()
    } else {
      Fraction(0)
    }

    cut_back(edit list, at, shortfall, lines, stock, households, edit search)
  }

  for at in 0..list.size {
    cut_back(edit list, at, Fraction(0), lines, stock, households, edit search)
  }

  list.filter(purchase => purchase.packs.is_positive())
}

// Buys the whole need of each line that's on offer.
fn outright(lines: [Line], offers: [Offer], households: Int) -> List<Purchase> {
  lines.filter_map(line => {
    offer = try offers.first_where(offer => offer.item == line.item)
    Purchase { offer, packs: line.need_for(households).over(offer.pack_size).ceil() }
  })
}

// Lowers list[at] to the fewest packs that are enough, but not below `least`.
fn cut_back(
  edit list: [Purchase],
  at: Int,
  least: Fraction,
  lines: [Line],
  stock: [Fraction],
  households: Int,
  edit search: Search,
) {
  proved require least.value().is_whole()

  var enough = list[at].packs, too_few = least.minus(Fraction(1)), attempt = copy least
  while too_few.is_below(attempt) and attempt.is_below(enough) {
    list[at].packs = attempt
    if search.can_fill(lines, stock_after(list, stock), households) {
      enough = attempt
    } else {
      too_few = attempt
    }

    attempt = too_few.plus(enough).over(Fraction(2)).floor()
  }

  list[at].packs = enough
}

// Each step's list is complete, and doesn't add to the one before it.
pub data Step { households: Int, list: List<Purchase> }

// Buying one item only helps until another runs out. So each step buys the items that limit the
// step before it, up to the count at which the next one runs out. The steps end when every item
// would have to be bought. `offers` has every line's item, and `current` is the count as it is.
pub fn steps(
  lines: [Line],
  stock: [Fraction],
  offers: [Offer],
  current: Int,
  max_steps: Int,
  edit search: Search,
) -> List<Step> {
  claim if succeeds {
    every step in result {
      step.households > current and is_enough(step.list, lines, stock, step.households)
    }
  }

  var found = List<Step>(), unbought = copy lines, households = current
  while found.size < max_steps {
    unbought = planner.groups(unbought)
      .flat_map(group => fillable_part(group, stock, households + 1, edit search))
    if unbought.is_empty() { break }

    // The count is only the lower of the two if its search gave up.
    households = max(search.most(unbought, stock), households + 1)

    // If the solver can't confirm that the limiting items are enough, any item may be bought.
    var chosen = offers.filter(offer => not unbought.any(line => line.item == offer.item))
    restocked = stock_after(outright(lines, chosen, households), stock)
    if not search.can_fill(lines, restocked, households) { chosen = copy offers }

    list = shopping_list(lines, stock, chosen, households, edit search)
    found.push(Step { households, list })
  }

  found
}

// Leaves out lines until the rest can be filled. Only a line that's short of its own item is a
// candidate, or the advice could be to buy pasta so that the donated pasta can stand in for rice.
// It picks the one that lets the rest go furthest, or else a limiting one with the least stock.
fn fillable_part(
  lines: [Line],
  stock: [Fraction],
  households: Int,
  edit search: Search,
) -> List<Line> {
  var rest = copy lines
  while not search.can_fill(rest, stock, households) {
    if rest.size == 1 { return [] }
    limiting = bottlenecks.limiting(rest, stock, households, edit search)
    var candidates = rest.filter(line => stock[line.item].is_below(line.need_for(households)))
    candidates.sort_with((a, b) => stock[a.item].over(a.need).is_below(stock[b.item].over(b.need)))
    candidates.sort_by(line => not limiting.has(line.item))

    var best = candidates[0].item, furthest = households - 1
    for candidate in candidates {
      others = rest.filter(line => line.item != candidate.item)
      if not search.can_fill(others, stock, furthest + 1) { continue }
      best = candidate.item
      furthest = search.most(others, stock)
    }

    rest.retain(line => line.item != best)
  }

  rest
}
