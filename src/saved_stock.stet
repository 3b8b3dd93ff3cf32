// Checks and counts the stock.csv that an order leaves, before it's saved.
import ./allocation { Count }
import ./depot { Depot, Files }
import ./leftover
import ./opened_unit { Rounding }
import ./order { Order, Request }

// `lower_count` is the file's count, if that's below the order's. Either an opened unit was
// rounded, or the search can't find the order's plan again from the stock alone.
pub data Saved { stock: Text, lower_count: Count? }

// `depot` was read from `files`.
pub fn after(order: Order, depot: Depot, files: Files, request: Request) -> Saved {
  // The file that's saved has been read back and counted, and any lower count is given.
  claim if succeeds {
    any Depot.new(reread) returned next {
      reread == Files { ..files, stock: result.stock }
        and any allocation.count(lines, held, _) returned count {
          lines == next.lines
            and next.is_good_stock(held, request.day, request.min_days)
            and result.lower_count
              == if count.plan.households < order.afterwards.plan.households { count } else { none }
        }
    }
  }

  promised = order.afterwards.plan.households
  opened_unit.least_costly(
    rounding => write_and_count(rounding, order, depot, files, request),
    saved => if saved.lower_count is some(count) { promised - count.plan.households } else { 0 },
  )
}

// The new stock.csv is read back, as the next run will read it.
fn write_and_count(
  rounding: Rounding,
  order: Order,
  depot: Depot,
  files: Files,
  request: Request,
) -> Saved {
  stock = leftover.stock_file(files.stock, depot.holdings, order.pulls, rounding)
  next = Depot(Files { ..files, stock }) catch _ { panic("the saved stock can be read") }
  usable = next.usable(request.day, request.min_days)
  for item, left in order.split.left {
    lost = left.minus(usable[item])
    if lost.is_negative() or not lost.is_below(opened_unit.crumb()) {
      panic("the saved stock is what's left, to 6 places")
    }
  }

  count = allocation.count(next.lines, usable, request.effort)
  is_lower = count.plan.households < order.afterwards.plan.households
  Saved { stock, lower_count: if is_lower { count } else { none } }
}
