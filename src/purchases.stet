// Works out what to buy.
import ./allocation { can_fill }
import ./fraction { Fraction }
import ./kit { ItemId, Line }

// A kit item that may be bought, in whole packs.
pub data Offer { item: ItemId, pack_size: Fraction }
pub data Purchase { offer: Offer, packs: Fraction }

pub fn stock_after(purchases: [Purchase], stock: [Fraction]) -> List<Fraction> {
  var after = copy stock
  for Purchase { offer, packs } in purchases {
    after[offer.item] = after[offer.item].plus(packs.times(offer.pack_size))
  }

  after
}

// Lists purchases that complete `households` kits, with no pack to spare. The lines that aren't on
// offer have to be fillable as they are.
pub fn shopping_list(
  lines: [Line],
  stock: [Fraction],
  offers: [Offer],
  households: Int,
) -> List<Purchase> {
  claim can_fill(lines, stock_after(result, stock), households)

  var list = List<Purchase>()
  for group in allocation.groups(lines) {
    if not can_fill(group, stock, households) {
      list.extend(list_for_group(group, stock, offers, households))
    }
  }

  list.sort_by(purchase => purchase.offer.item)
  if not can_fill(lines, stock_after(list, stock), households) { panic("the list is enough") }
  list
}

// Starts by buying each line outright, and then cuts back.
fn list_for_group(
  lines: [Line],
  stock: [Fraction],
  offers: [Offer],
  households: Int,
) -> List<Purchase> {
  var list = List<Purchase>(), shortfalls = List<Fraction>()
  for line in lines {
    offer = offers.first_where(offer => offer.item == line.item) else continue
    need = line.need_for(households)
    list.push(Purchase { offer, packs: need.over(offer.pack_size).ceil() })
    missing = need.minus(stock[line.item])
    shortfalls.push(
      if missing.is_positive() { missing.over(offer.pack_size).ceil() } else { Fraction(0) }
    )
  }

  // Cutting straight to nothing would buy extra pasta to stand in for rice, where rice would do.
  for at, shortfall in shortfalls { cut_back(edit list, at, shortfall, lines, stock, households) }
  for at in 0..list.size {
    cut_back(edit list, at, Fraction(0), lines, stock, households)
  }

  list.filter(purchase => purchase.packs.is_positive())
}

// Lowers list[at] to the fewest packs that are enough, but not below `least`.
fn cut_back(
  edit list: [Purchase],
  at: Int,
  least: Fraction,
  lines: [Line],
  stock: [Fraction],
  households: Int,
) {
  var enough = list[at].packs, too_few = least.minus(Fraction(1)), attempt = copy least
  while too_few.is_below(attempt) and attempt.is_below(enough) {
    list[at].packs = attempt
    if can_fill(lines, stock_after(list, stock), households) {
      enough = attempt
    } else {
      too_few = attempt
    }

    attempt = too_few.plus(enough).over(Fraction(2)).floor()
  }

  list[at].packs = enough
}
