import ./mix_one_by_one

type Quarters = Int where 1 <= it <= 60
type Held = Int where 0 <= it <= 6
type Price = Int where 0 <= it <= 9

// A piece of this replaces that many quarters of a gram.
data Bag { quarters: Quarters, held: Held, price: Price }

test "pairing halves finds as cheap a mix as trying one after another does" (
  need: Quarters,
  loose: Held,
  gap_price: Price,
  bags: [Bag; 5],
) {
  var line = Line(0, :weight, Fraction(need, 2))
  for at, bag in bags { line.allow(at + 1, :count, Fraction(4, bag.quarters)) }
  stock = [Fraction(loose)] + bags.map(bag => Fraction(bag.held))
  prices = Prices {
    pieces: [Fraction(0)] + bags.map(bag => Fraction(bag.price)),
    gap: Fraction(gap_price),
  }

  var budget = Budget { tries: 1_000_000 }
  found = find(line, stock, prices, edit budget) else {
    expect mix_one_by_one.find(line, stock, prices, edit budget) is none
    return
  }

  counts = found.pieces[1..].map(pieces => pieces.to_int() else panic("it's whole"))
  over = List.filled_by(5, at => counts[at] * bags[at].quarters).sum() - 2 * need
  expect found.gap == Fraction(max(-over, 0), 4) and -over <= 4 * loose
  for at, bag in bags {
    expect counts[at] <= bag.held and (counts[at] == 0 or over < bag.quarters)
  }

  cost = Fraction(List.filled_by(5, at => counts[at] * bags[at].price).sum())
    .plus(found.gap.times(prices.gap))
  expect mix_one_by_one.find(line, stock, prices, edit budget, cost) is none
  expect find(line, stock, prices, edit budget, cost) is none
  expect find(line, stock, prices, edit budget, none, [found]) != found and not budget.is_spent()
}

test "pairing halves gives up on sizes that are too fine to count, or when its budget is spent" {
  var line = Line(0, :weight, Fraction(1000))
  line.allow(1, :count, Fraction(1, 7))
  stock = [Fraction(0), Fraction(999), Fraction(999)]
  prices = Prices { pieces: List.filled(3, Fraction(1)), gap: Fraction(1) }
  var short = Budget { tries: 9 }, ample = Budget { tries: 9999 }
  expect find(line, stock, prices, edit short) is none and short.is_spent()
  expect find(line, stock, prices, edit ample)?.pieces == [Fraction(0), Fraction(143)]

  line.allow(2, :count, Fraction(each(Int.max_value(), Int.max_value() / 1001), 2))
  expect find(line, stock, prices, edit ample) is none
}
