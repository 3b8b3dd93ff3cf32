// Goes through the mixes that fill one household's line, one after another. There can be far too
// many, so `find` looks for a cheap one, at the prices that it's given. Where they're few, `all`
// lists them.
import ./fraction { Fraction }
import ./kit { Line }
import ./mix { Budget, Mix, Prices }

// Once there's a mix, only this many more tries go on finding a cheaper one.
const tries_to_improve = 300

// A counted source. The sources after it and loose goods can fill at most `rest_fills`, for at
// least `rest_price` a unit. That's none if there's nothing after it.
data Choice {
  source: Int,
  fills: Fraction,
  price: Fraction,
  held: Fraction,
  rest_fills: Fraction,
  rest_price: Fraction?,
}

// With fewer pieces than this, the rest couldn't make up what's `missing`.
fn Choice.fewest(self, missing: Fraction) -> Fraction {
  missing.minus(@rest_fills).over(@fills).ceil().max(Fraction(0))
}

type Hunt {
  choices: List<Choice>,
  gap_price: Fraction,
  pieces: List<Fraction>,
  to_beat: Fraction?,
  best: Mix? = none,
  tries_since_found: Int = 0,
}

// Finds a mix from `stock` that has no piece to spare, isn't `known` and costs less than any
// `to_beat`. If it finds none, and the budget isn't spent, there's none.
pub fn find(
  line: Line,
  stock: [Fraction],
  prices: Prices,
  edit budget: Budget,
  to_beat: Fraction? = none,
  known: [Mix] = [],
) -> Mix? {
  choices = try choices_for(line, stock, prices)
  pieces = List.filled(line.sources.size, Fraction(0))
  var hunt = Hunt { choices, gap_price: prices.gap, pieces, to_beat }
  hunt.choose(0, line.need, Fraction(0), known, edit budget)
  hunt.best
}

// Lists every mix from `stock` that has no piece to spare. Returns none if there are over `limit`.
pub fn all(line: Line, stock: [Fraction], limit: Int) -> List<Mix>? {
  var mixes = List<Mix>(), pieces = List.filled(line.sources.size, Fraction(0))
  choices = choices_for(line, stock, Prices { pieces, gap: Fraction(0) }) else return mixes
  add_all(edit mixes, choices, edit pieces, line.need, limit)
  if mixes.size > limit { none } else { mixes }
}

// Adds each way to make up what's `missing` beside the `pieces` so far, until it passes the limit.
fn add_all(
  edit mixes: List<Mix>,
  choices: [Choice],
  edit pieces: List<Fraction>,
  missing: Fraction,
  limit: Int,
) {
  choice = choices.first() else return mixes.push(Mix { pieces, gap: missing })
  most = missing.over(choice.fills).ceil().min(choice.held)
  var count = choice.fewest(missing)
  while not most.is_below(count) and mixes.size <= limit {
    pieces[choice.source] = count
    left = missing.minus(count.times(choice.fills)).max(Fraction(0))
    add_all(edit mixes, choices[1..], edit pieces, left, limit)
    count = count.plus(Fraction(1))
  }

  pieces[choice.source] = Fraction(0)
}

// The largest pieces come first, so a mix that stops once it's enough has none to spare. Returns
// none if all of the stock wouldn't fill the line.
fn choices_for(line: Line, stock: [Fraction], prices: Prices) -> List<Choice>? {
  var rest_fills = Fraction(0), counted = List<Int>()
  for at, source in line.sources {
    if source.is_counted {
      counted.push(at)
    } else {
      rest_fills = rest_fills.plus(stock[source.item].over(source.rate))
    }
  }

  var choices = List<Choice>()
  var rest_price: Fraction? = if rest_fills.is_positive() { prices.gap } else { none }
  counted.sort_with((a, b) => line.sources[a].rate.is_below(line.sources[b].rate))
  for _, at in reverse counted {
    source = line.sources[at]
    held = stock[source.item].floor()
    if held.is_zero() { continue }
    fills = Fraction(1).over(source.rate)
    choices.push(Choice {
      source: at,
      fills,
      price: prices.pieces[at],
      held,
      rest_fills,
      rest_price,
    })

    unit_price = prices.pieces[at].times(source.rate)
    rest_price = unit_price.min(rest_price else unit_price)
    rest_fills = rest_fills.plus(held.times(fills))
  }

  if rest_fills.is_below(line.need) { none } else { choices.reversed() }
}

// Tries each number of choices[at], where the pieces so far `cost` this and leave this `missing`.
fn Hunt.choose(
  edit self,
  at: Int,
  missing: Fraction,
  cost: Fraction,
  known: [Mix],
  edit budget: Budget,
) {
  choice = @choices.get(at) else return @consider(missing, cost, known)
  enough = missing.over(choice.fills).ceil()
  if not choice.held.is_below(enough) {
    @pieces[choice.source] = enough
    @consider(Fraction(0), cost.plus(enough.times(choice.price)), known)
  }

  // Fewer than that are tried from the cheaper end, so if one number can't win, nor can the next.
  if choice.rest_price is some(rest_price) {
    fewest = choice.fewest(missing)
    most = enough.minus(Fraction(1)).min(choice.held)
    is_dear = rest_price.times(choice.fills).is_below(choice.price)
    var count = if is_dear { fewest } else { most }
    while not count.is_below(fewest) and not most.is_below(count) {
      left = missing.minus(count.times(choice.fills))
      spent = cost.plus(count.times(choice.price))
      if not @wins(spent.plus(left.times(rest_price))) or not @may_try(edit budget) { break }
      @pieces[choice.source] = count
      @choose(at + 1, left, spent, known, edit budget)
      count = count.plus(Fraction(if is_dear { 1 } else { -1 }))
    }
  }

  @pieces[choice.source] = Fraction(0)
}

fn Hunt.consider(edit self, gap: Fraction, cost: Fraction, known: [Mix]) {
  total = cost.plus(gap.times(@gap_price))
  if not @wins(total) { return }
  mix = Mix { pieces: @pieces, gap }
  if known.has(mix) { return }
  @best = mix
  @to_beat = total
}

fn Hunt.wins(self, cost: Fraction) -> Bool {
  if @to_beat is some(rival) { cost.is_below(rival) } else { true }
}

fn Hunt.may_try(edit self, edit budget: Budget) -> Bool {
  budget.tries -= 1
  if @best is not none { @tries_since_found += 1 }
  not budget.is_spent() and @tries_since_found <= tries_to_improve
}
