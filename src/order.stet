// Works out a packing order for a depot: its kits, the lots to pull, and the count afterwards.
import time
import ./allocation { Count }
import ./depot { Depot }
import ./fraction { Fraction }
import ./kit { ItemId }
import ./leftover
import ./lots { Days }
import ./plan { Plan, total_taken }
import ./planner { Effort, full_effort }
import ./pulls { Pull }
import ./split { Split }

pub type Households = Int where it >= 1

pub data Request {
  day: time.Date,
  min_days: Days,
  households: Households,
  preferred: ItemId? = none,  // a substitute to use up first
  effort: Effort = full_effort,
}

// The count is below the order's households.
pub data TooFew { count: Count }

// `pulls` has a list for each item. `afterwards` is the count of what's left.
pub data Order { split: Split, pulls: List<List<Pull>>, afterwards: Count }

// What's pulled of each item is exactly what goes into the kits.
spec fn supply_the_kits(drawn: [List<Pull>], packed: Plan, depot: Depot, request: Request) -> Bool {
  drawn.size == depot.items.size and every item, item_pulls in drawn {
    pulls.pulled(item_pulls).equals(total_taken(packed.batches, item))
      and pulls.are_from_good_stock(item_pulls, depot.holdings, item, request.day, request.min_days)
  }
}

pub fn prepare(depot: Depot, request: Request) -> Order {
  claim if succeeds {
    result.split.packed.households == request.households and any stock: List<Fraction> {
      depot.is_good_stock(stock, request.day, request.min_days)
        and result.split.keeps_the_rules(depot.lines, stock)
    }
  }

  claim if succeeds {
    supply_the_kits(result.pulls, result.split.packed, depot, request)
  }

  // The count for afterwards can be packed from what's left, and is no lower than the rest.
  claim if succeeds {
    result.afterwards.plan.keeps_the_rules(depot.lines, result.split.left)
      and result.afterwards.plan.households >= result.split.rest.households
  }

  claim if succeeds {
    any count: Count {
      allocation.count returned count
        and result.split.rest.households == count.plan.households - request.households
    }
  }

  Request { day, min_days, households, preferred, effort } = request
  stock = depot.usable(day, min_days)
  count = allocation.count(depot.lines, stock, effort)
  if count.plan.households < households { fail TooFew { count } }

  first = split.choose(depot.lines, stock, count.plan, households, effort, preferred)
  chosen = with_room_to_round(first, depot, stock, request)

  // If what's left could supply more than the rest, the whole stock could have beaten the count.
  var afterwards = Count { plan: chosen.rest, is_most: count.is_most }
  if not count.is_most {
    fresh = allocation.count(depot.lines, chosen.left, effort)
    if fresh.plan.households >= chosen.rest.households { afterwards = fresh }
  }

  Order { split: chosen, pulls: pulls_for(chosen.packed, depot, request), afterwards }
}

fn pulls_for(packed: Plan, depot: Depot, request: Request) -> List<List<Pull>> {
  claim supply_the_kits(result, packed, depot, request)

  List.filled_by(depot.items.size, item => {
    pulls.draw(depot.holdings, item, packed.taken(item), request.day, request.min_days)
  })
}

// Leaning can leave the rest just what it needs of an item, to a third of a gram that stock.csv
// can't hold. Then the order is chosen again, with a crumb of that item to spare. That's done
// whether or not the stock is saved, so that the order is the same either way.
fn with_room_to_round(first: Split, depot: Depot, stock: [Fraction], request: Request) -> Split {
  proved require first.keeps_the_rules(depot.lines, stock)
  claim result.keeps_the_rules(depot.lines, stock)
  claim result.packed.households == first.packed.households
  claim result.rest.households == first.rest.households

  var chosen = copy first, spared = List.filled(stock.size, Fraction(0))
  var search = allocation.Search(request.effort)
  loop {
    lost = pulls_for(chosen.packed, depot, request).map(drawn => {
      is_rounded =
        drawn.last() is some(pull) and leftover.must_round(depot.holdings[pull.at], pull.amount)
      if is_rounded { leftover.crumb() } else { Fraction(0) }
    })

    more = List.filled_by(stock.size, item => spared[item].max(lost[item]))
    if more == spared { return chosen }
    if search.can_fill(depot.lines, split.without(chosen.left, lost), chosen.rest.households) {
      return chosen
    }

    spared = more
    chosen = chosen.sparing(spared, depot.lines, stock, request.effort, request.preferred)
      else return chosen
  }
}
