// Checks and counts the stock.csv that an order leaves, before it's saved.
import ./allocation { Count }
import ./depot { Depot, Files }
import ./leftover
import ./order { Order, Request }

// `lower_count` is the file's count, if that's below the order's. Either an opened unit was
// rounded, or the search can't find the order's plan again from the stock alone.
pub data Saved { stock: Text, lower_count: Count? }

// `depot` was read from `files`. An opened unit is rounded, unless that would cost a household and
// can be helped.
pub fn after(order: Order, depot: Depot, files: Files, request: Request) -> Saved {
  // The file that's saved has been read back and counted, and any lower count is given.
  claim if succeeds {
    any Depot.new(reread) returned next {
      reread == Files { ..files, stock: result.stock }
        and any allocation.count(lines, held, _) returned count {
          lines == next.lines
            and next.is_good_stock(held, request.day, request.min_days)
            and result.lower_count
              == if count.plan.households < order.afterwards.plan.households { count } else { none }
        }
    }
  }

  rounded = write_and_count(:allowed, order, depot, files, request)
  lower = rounded.lower_count else return rounded
  exact = write_and_count(:avoided, order, depot, files, request)
  is_no_better = exact.lower_count is some(count) and count.plan.households <= lower.plan.households
  if is_no_better { rounded } else { exact }
}

// The new stock.csv is read back, as the next run will read it.
fn write_and_count(
  rounding: leftover.Rounding,
  order: Order,
  depot: Depot,
  files: Files,
  request: Request,
) -> Saved {
  stock = leftover.stock_file(files.stock, depot.holdings, order.pulls, rounding)
  next = Depot(Files { ..files, stock }) catch _ { panic("the saved stock can be read") }
  usable = next.usable(request.day, request.min_days)
  for item, left in order.split.left {
    lost = left.minus(usable[item])
    if lost.is_negative() or not lost.is_below(leftover.crumb()) {
      panic("the saved stock is what's left, to 6 places")
    }
  }

  count = allocation.count(next.lines, usable, request.effort)
  is_lower = count.plan.households < order.afterwards.plan.households
  Saved { stock, lower_count: if is_lower { count } else { none } }
}
