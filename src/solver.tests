type Weight = Int where -4 <= it <= 4
type Limit = Int where -12 <= it <= 12

fn inequality(weights: [Int], limit: Int) -> Inequality {
  Inequality { weights: weights.map(weight => Fraction(weight)), limit: Fraction(limit) }
}

fn unknowns(costs: [Int], is_whole: Bool) -> List<Unknown> {
  costs.map(cost => Unknown { cost: Fraction(cost), is_whole })
}

test "the cheaper unknown is used first" {
  rules = [inequality([-1, -1], -5), inequality([2, 0], 3)]
  expect solve(unknowns([1, 2], false), rules, 0) == :solved([Fraction(3, 2), Fraction(7, 2)])
  expect solve(unknowns([1, 2], true), rules, 9) == :solved([Fraction(1), Fraction(4)])
}

test "a search that's cut short doesn't say that there's no solution" {
  rules = [inequality([2, 2], 7), inequality([-2, -2], -7)]
  expect solve(unknowns([1, 1], true), rules, 1) == :undecided
  expect solve(unknowns([1, 1], true), rules, 99) == :impossible
}

test "a search that's cut short still finds a solution that has room to be rounded" {
  rules = [inequality([-2, -3], -21), inequality([2, 0], 9)]
  expect solve(unknowns([1, 2], true), rules, 0) == :solved([Fraction(4), Fraction(5)])
}

test "the solver agrees with trying every point" (rows: [(Weight, Weight, Weight, Limit); 3]) {
  fits = List.filled_by(125, n => [n % 5, n / 5 % 5, n / 25]).filter(point => {
    rows.all(((a, b, c, limit)) => a * point[0] + b * point[1] + c * point[2] <= limit)
  })

  rules = rows.map(((a, b, c, limit)) => inequality([a, b, c], limit))
    + [inequality([1, 0, 0], 4), inequality([0, 1, 0], 4), inequality([0, 0, 1], 4)]
  outcome = solve(unknowns([0, 1, 1], true), rules, 999)
  if outcome is :solved(values) {
    expect fits.any(point => point.map(n => Fraction(n)) == values)
  } else {
    expect outcome == :impossible and fits.is_empty()
  }
}

test "cuts see that an odd number can't be made of pairs, however large it is" {
  rules = [inequality([2, 2], 70_001), inequality([-2, -2], -70_001)]
  expect solve(unknowns([1, 1], true), rules, 99) == :undecided
  expect solve_by_cutting(unknowns([1, 1], true), rules) == :impossible
}

type Divisor = Int where 1 <= it <= 3

test "cuts rule out only what branching does, and what they find is a solution" (
  rows: [(Weight, Weight, Weight, Limit); 3],
  divisors: [(Divisor, Divisor); 3],
  is_whole: [Bool; 3],
  slacks: [Divisor; 3],
) {
  // Each sum is held between two close limits, so that few solutions are whole.
  var rules: List<Inequality> = [
    inequality([1, 0, 0], 6),
    inequality([0, 1, 0], 6),
    inequality([0, 0, 1], 6),
  ]
  for at, (a, b, c, limit) in rows.first_items(each(1, 2, 3)) {
    weights = [Fraction(a, divisors[at].0), Fraction(b), Fraction(c)]
    most = Fraction(limit, divisors[at].1)
    rules.push(Inequality { weights, limit: most })
    rules.push(Inequality {
      weights: weights.map(weight => weight.negated()),
      limit: Fraction(slacks[at] - 1).minus(most),
    })
  }

  wholes = each(is_whole, [true; 3], [true, true, false])
  sought = wholes.map(whole => Unknown { cost: Fraction(1), is_whole: whole })
  match solve_by_cutting(sought, rules) {
    :impossible => expect solve(sought, rules, 999) == :impossible
    :undecided => {}
    :solved(values) => {
      for at, value in values {
        expect not value.is_negative() and (value.is_whole() or not wholes[at])
      }

      for rule in rules {
        sum = fraction.total(List.filled_by(3, at => rule.weights[at].times(values[at])))
        expect not rule.limit.is_below(sum)
      }
    }
  }
}

test "an unknown that's added late does as well as one that was there from the start" (
  rows: [(Weight, Weight, Weight, Limit); 3],
) {
  early = rows.map(((a, b, _, limit)) => inequality([a, b], limit))
  var tableau = Tableau(unknowns([1, 2], false), early)
  if tableau.make_feasible() { return }

  weights = rows.map(row => Fraction(row.2))
  prices = tableau.prices()
  price = fraction.total(List.filled_by(3, at => prices[at].times(weights[at])))
  late = tableau.add_unknown(weights)
  is_feasible = tableau.make_feasible()

  all = rows.map(((a, b, c, limit)) => inequality([a, b, c], limit))
  expect is_feasible == (solve(unknowns([1, 2, 0], false), all, 0) is :solved(_))
  if not is_feasible { return }

  expect price.is_negative()
  values = [0, 1, late].map(unknown => tableau.value_of(unknown))
  for rule in all {
    sum = fraction.total(List.filled_by(3, at => rule.weights[at].times(values[at])))
    expect not rule.limit.is_below(sum)
  }
}
