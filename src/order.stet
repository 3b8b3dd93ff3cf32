// Works out a packing order for a depot: its kits, the lots to pull, and the count afterwards.
import time
import ./allocation { Count }
import ./depot { Depot }
import ./fraction { Fraction }
import ./kit { ItemId }
import ./lots { Days }
import ./opened_unit
import ./planner { Effort, full_effort }
import ./pulls { Pull }
import ./split { Split }

pub type Households = Int where it >= 1

pub data Request {
  day: time.Date,
  min_days: Days,
  households: Households,
  preferred: ItemId? = none,  // a substitute to use up first
  effort: Effort = full_effort,
}

// The count is below the order's households.
pub data TooFew { count: Count }

// `pulls` has a list for each item. `afterwards` is the count of what's left.
pub data Order { split: Split, pulls: List<List<Pull>>, afterwards: Count }

pub fn prepare(depot: Depot, request: Request) -> Order {
  claim if succeeds {
    result.split.packed.households == request.households and any stock: List<Fraction> {
      depot.is_good_stock(stock, request.day, request.min_days)
        and result.split.keeps_the_rules(depot.lines, stock)
    }
  }

  claim if succeeds {
    pulls.supply_the_kits(result.pulls, result.split.packed, depot, request.day, request.min_days)
  }

  // The count for afterwards can be packed from what's left, and is no lower than the rest.
  claim if succeeds {
    result.afterwards.plan.keeps_the_rules(depot.lines, result.split.left)
      and result.afterwards.plan.households >= result.split.rest.households
  }

  claim if succeeds {
    any count: Count {
      allocation.count returned count
        and result.split.rest.households == count.plan.households - request.households
    }
  }

  // The count for afterwards is called certain only if a search was certain, either of the count
  // that the order was taken from, or of just what's left.
  claim if succeeds and result.afterwards.is_most {
    any allocation.count(lines, held, _) returned count {
      lines == depot.lines
        and count.is_most
        and ((depot.is_good_stock(held, request.day, request.min_days)
            and result.afterwards.plan.households == count.plan.households - request.households)
          or (held == result.split.left and result.afterwards == count))
    }
  }

  Request { day, min_days, households, preferred, effort } = request
  stock = depot.usable(day, min_days)
  count = allocation.count(depot.lines, stock, effort)
  if count.plan.households < households { fail TooFew { count } }

  first = split.choose(depot.lines, stock, count.plan, households, effort, preferred)
  chosen = opened_unit.with_room_to_round(first, depot, stock, day, min_days, effort, preferred)

  // If what's left could supply more than the rest, the whole stock could have beaten the count.
  var afterwards = Count { plan: chosen.rest, is_most: count.is_most }
  if not count.is_most {
    fresh = allocation.count(depot.lines, chosen.left, effort)
    if fresh.plan.households >= chosen.rest.households { afterwards = fresh }
  }

  Order { split: chosen, pulls: pulls.for_kits(chosen.packed, depot, day, min_days), afterwards }
}
