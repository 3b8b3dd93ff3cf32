// Decides which lots an order is taken from.
import time
import ./depot { Depot, Holding }
import ./fraction { Fraction }
import ./kit { ItemId }
import ./lots { Days }
import ./plan { Plan, total_taken }
import ./rational { Rational, whole }

// `amount` is taken from the lot at this position among the depot's holdings.
pub data Pull { at: Size, amount: Fraction }

// Each pull is from a different lot of the item, and takes no more than is neither reserved,
// damaged nor too near its date.
pub spec fn are_from_good_stock(
  pulls: [Pull],
  holdings: [Holding],
  item: ItemId,
  day: time.Date,
  min_days: Days,
) -> Bool {
  every index, pull in pulls {
    pull.at < holdings.size
      and holdings[pull.at].item == item
      and pull.amount.top() > 0
      and pull.amount.value().is_at_most(holdings[pull.at].good_amount(day, min_days))
      and every earlier in 0..index { pulls[earlier].at != pull.at }
  }
}

pub spec fn pulled(pulls: [Pull]) -> Rational {
  last = pulls.last() else return whole(0)
  pulled(pulls[..pulls.size - 1]).plus(last.amount.value())
}

// What's pulled of each item is exactly what goes into the kits.
pub spec fn supply_the_kits(
  drawn: [List<Pull>],
  packed: Plan,
  depot: Depot,
  day: time.Date,
  min_days: Days,
) -> Bool {
  drawn.size == depot.items.size and every item, item_pulls in drawn {
    pulled(item_pulls).equals(total_taken(packed.batches, item))
      and are_from_good_stock(item_pulls, depot.holdings, item, day, min_days)
  }
}

// Returns a list for each item.
pub fn for_kits(packed: Plan, depot: Depot, day: time.Date, min_days: Days) -> List<List<Pull>> {
  claim supply_the_kits(result, packed, depot, day, min_days)

  List.filled_by(depot.items.size, item => {
    draw(depot.holdings, item, packed.taken(item), day, min_days)
  })
}

// Takes `wanted` of the item, which the usable stock has to cover. The lots that expire soonest are
// emptied first.
pub fn draw(
  holdings: [Holding],
  item: ItemId,
  wanted: Fraction,
  day: time.Date,
  min_days: Days,
) -> List<Pull> {
  claim pulled(result).equals(wanted.value())
  claim are_from_good_stock(result, holdings, item, day, min_days)

  var pulls = List<Pull>(), missing = copy wanted
  positions = in_order_of_use(holdings, item, day)
  for index, at in positions {
    // What's been pulled and what's missing always make up what's wanted.
    invariant pulled(pulls).plus(missing.value()).equals(wanted.value())
    invariant every pull in pulls { positions[..index].has(pull.at) }

    if missing.is_zero() { break }
    usable = holdings[at].usable(day, min_days)
    amount = usable.min(missing)
    if not amount.is_positive() { continue }
    proof rational.bound_carries_over(
      amount.value(),
      usable.value(),
      holdings[at].good_amount(day, min_days),
    )
    still_missing = missing.minus(amount)
    proof rational.moving_loses_nothing(
      pulled(pulls),
      missing.value(),
      amount.value(),
      still_missing.value(),
      wanted.value(),
    )
    pulls.push(Pull { at, amount })
    missing = still_missing
  }

  if not missing.is_zero() { panic("the item's lots cover what's wanted") }
  pulls
}

// The sort is stable, so a tie keeps stock.csv's order.
fn in_order_of_use(holdings: [Holding], item: ItemId, day: time.Date) -> List<Size> {
  claim every at in result {
    at < holdings.size and holdings[at].item == item and result.count(other => other == at) == 1
  }

  var positions = List<Size>()
  for at, holding in holdings {
    if holding.item == item { positions.push(at) }
  }

  positions.sorted_by(at => (holdings[at].lot.expires is none, holdings[at].lot.expires else day))
}
