import ./fixtures { amounts, line_with_pieces }

type Grams = Int where 1 <= it <= 12
type Held = Int where 0 <= it <= 4
type Price = Int where 0 <= it <= 9

// A piece of this replaces `grams`.
data Can { grams: Grams, held: Held, price: Price }

test "every mix with no piece to spare is found, the cheapest first, up to the price to beat" (
  need: Grams,
  loose: Held,
  gap_price: Price,
  cans: [Can; 3],
  to_beat: u8,
) {
  var expected = Map<List<Int?>, Int>()
  for n in 0..125 {
    counts = [n % 5, n / 5 % 5, n / 25]
    grams = [0, 1, 2].sum(at => counts[at] * cans[at].grams)
    gap = max(need - grams, 0)
    cost = [0, 1, 2].sum(at => counts[at] * cans[at].price) + gap * gap_price
    is_held = gap <= loose and [0, 1, 2].all(at => counts[at] <= cans[at].held)
    has_spare = [0, 1, 2].any(at => counts[at] > 0 and grams - cans[at].grams >= need)
    if is_held and not has_spare and cost < to_beat {
      expected[[gap, 0, counts[0], counts[1], counts[2]]] = cost
    }
  }

  stock = [Fraction(loose)] + cans.map(can => Fraction(can.held))
  prices = Prices {
    pieces: [Fraction(0)] + cans.map(can => Fraction(can.price)),
    gap: Fraction(gap_price),
  }

  line = line_with_pieces(need, cans.map(can => Int(can.grams)))
  var known = List<Mix>(), costs = List<Int>(), budget = Budget { tries: 100_000 }
  while find(line, stock, prices, edit budget, Fraction(to_beat), known) is some(mix) {
    numbers = ([mix.gap] + mix.pieces).map(number => number.to_int())
    costs.push(expected.swap_remove(numbers) else panic("that mix is wrong, or came twice"))
    known.push(mix)
  }

  expect expected.is_empty() and costs.is_sorted() and not budget.is_spent()
}

test "listing the mixes gives those that are found one by one" (
  need: Grams,
  loose: Held,
  cans: [Can; 3],
) {
  line = line_with_pieces(need, cans.map(can => Int(can.grams)))
  stock = [Fraction(loose)] + cans.map(can => Fraction(can.held))
  prices = Prices { pieces: amounts([0, 0, 0, 0]), gap: Fraction(0) }
  var known = List<Mix>(), budget = Budget { tries: 100_000 }
  while find(line, stock, prices, edit budget, none, known) is some(mix) { known.push(mix) }

  listed = all(line, stock, known.size) else panic("that's the limit")
  expect listed.size == known.size and known.all(mix => listed.has(mix))
  expect known.is_empty() or all(line, stock, known.size - 1) is none
}

test "part of a piece on the shelf isn't a piece" {
  line = line_with_pieces(5, [2])
  prices = Prices { pieces: amounts([0, 0]), gap: Fraction(0) }
  var budget = Budget { tries: 99 }
  expect find(line, [Fraction(0), Fraction(5, 2)], prices, edit budget) is none
}

test "a search for a mix that's cut short says that its budget is spent" {
  line = line_with_pieces(5, [4])
  prices = Prices { pieces: amounts([0, 1]), gap: Fraction(1) }
  var short = Budget { tries: 0 }, ample = Budget { tries: 9 }
  expect find(line, amounts([1, 1]), prices, edit short) is none and short.is_spent()
  expect find(line, amounts([1, 1]), prices, edit ample)
    == Mix { pieces: amounts([0, 1]), gap: Fraction(1) }
}
