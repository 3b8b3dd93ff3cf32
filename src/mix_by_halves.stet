// Finds a cheap mix for a line with many sizes of piece, where trying one mix after another takes
// too long. It splits the sizes in two, lists the amounts that each half can fill, and pairs those
// up. It compares costs only roughly, so finding no mix doesn't show that there's none.
import ./fraction { Fraction }
import ./kit { Line }
import ./mix { Budget, Mix, Prices, Trimmed }

// This keeps the memory small. Ten usual sizes of bag need a few thousand.
const max_piles = 20_000

// Some pieces of one half's sizes, with a number for each of the line's sources. `fills` is in
// grains, of which the need and every piece are a whole number. It stops at the need.
data Pile { fills: Int, cost: F64, pieces: List<Int> }

// `count` pieces of a source, which go onto a pile together.
data Bundle { source: Int, count: Int, fills: Int, cost: F64 }

// The line's need in grains, and how much of that loose goods could fill, at `gap_price` a grain.
data Goal { need: Int, most_gap: Int, gap_price: F64 }

// Looks for a mix from `stock` that has no piece to spare, isn't `known` and costs less than any
// `to_beat`. It gives up if the budget is spent, the piles are too many or the grains are too fine
// to count in an Int.
pub fn find(
  line: Line,
  stock: [Fraction],
  prices: Prices,
  edit budget: Budget,
  to_beat: Fraction? = none,
  known: [Mix] = [],
) -> Mix? {
  sizes = line.sources.map(source => Fraction(1).over(source.rate).min(line.need))
  counted = List.filled_by(sizes.size, at => at).filter(at => line.sources[at].is_counted)
  grains = fraction.common_denominator(counted.map(at => sizes[at]) + [line.need])
  need = try line.need.times(grains).to_int()
  if need > Int.max_value() / 4 { return none }

  // Sizes in whole grams add up to few different amounts, and so do sizes in ounces. So the halves
  // start at opposite ends, and whichever has fewer piles takes the next size.
  waiting = counted.sorted_by(at => sizes[at].is_whole())
  empty = Pile { fills: 0, cost: 0.0, pieces: List.filled(sizes.size, 0) }
  var halves: List<List<Pile>> = [[empty], [empty]], taken = [0, 0]
  for _ in waiting {
    side = if halves[0].size <= halves[1].size { 0 } else { 1 }
    source = waiting[if side == 0 { taken[0] } else { waiting.size - 1 - taken[1] }]
    taken[side] += 1

    size = sizes[source].times(grains).to_int() else panic("it's no more than the need")
    useful = stock[line.sources[source].item].floor_up_to(need.ceil_div(size))
    for count in doubling_parts(useful) {
      budget.tries -= halves[side].size
      if budget.is_spent() or halves[side].size > max_piles { return none }
      cost = prices.pieces[source].to_float() * F64(count)
      halves[side] =
        with_bundle(halves[side], Bundle { source, count, fills: size * count, cost }, need)
    }
  }

  poured = line.sources
    .filter(source => not source.is_counted)
    .map(source => stock[source.item].over(source.rate))
  most_gap = fraction.total(poured).times(grains).floor_up_to(need)
  goal = Goal { need, most_gap, gap_price: prices.gap.over(grains).to_float() }
  found = try cheapest_pair(line, halves[0], halves[1], goal, known, edit budget)

  costs = List.filled_by(sizes.size, at => found.pieces[at].times(prices.pieces[at]))
  cost = fraction.total(costs).plus(found.gap.times(prices.gap))
  if to_beat is some(rival) and not cost.is_below(rival) { none } else { found }
}

// Splits a number into 1, 2, 4 and so on, and a rest. Some of those add up to any smaller number.
fn doubling_parts(number: Int) -> List<Int> {
  var parts = List<Int>(), done = 0
  while done < number {
    parts.push(min(done + 1, number - done))
    done += parts[parts.size - 1]
  }

  parts
}

// Merges the piles as they are with the piles plus the bundle. Both lists run from the largest to
// the smallest, and have no pile that another fills as much as for less.
fn with_bundle(piles: [Pile], bundle: Bundle, need: Int) -> List<Pile> {
  var merged = List<Pile>(), plain = 0
  for pile in piles {
    fills = min(pile.fills + bundle.fills, need)
    while plain < piles.size and piles[plain].fills >= fills {
      keep_if_cheaper(edit merged, piles[plain])
      plain += 1
    }

    var grown = Pile { fills, cost: pile.cost + bundle.cost, pieces: pile.pieces }
    grown.pieces[bundle.source] += bundle.count
    keep_if_cheaper(edit merged, grown)
  }

  for pile in piles[plain..] { keep_if_cheaper(edit merged, pile) }
  merged
}

// `pile` is no larger than the last of the `piles`.
fn keep_if_cheaper(edit piles: List<Pile>, pile: Pile) {
  if piles.last() is some(last) {
    if last.cost <= pile.cost { return }
    if last.fills == pile.fills { _ = piles.pop() }
  }

  piles.push(pile)
}

fn cheapest_pair(
  line: Line,
  piles: [Pile],
  others: [Pile],
  goal: Goal,
  known: [Mix],
  edit budget: Budget,
) -> Mix? {
  var best: Mix? = none, lowest = F64.infinity()
  for pile in piles {
    // The smallest other pile that completes this one is tried, and then those that leave a gap.
    completing = others.partition_point(other => pile.fills + other.fills >= goal.need)
    for other in others[max(completing - 1, 0)..] {
      gap = max(goal.need - pile.fills - other.fills, 0)
      if gap > goal.most_gap { break }
      budget.tries -= 1
      if budget.is_spent() { return none }

      cost = pile.cost + other.cost + goal.gap_price * F64(gap)
      if cost < lowest {
        paired = mix_of(line, pile, other)
        if known.has(paired) { continue }
        lowest = cost
        best = paired
      }
    }
  }

  best
}

// The two piles together, less any pieces that they can spare.
fn mix_of(line: Line, pile: Pile, other: Pile) -> Mix {
  pieces = List.filled_by(pile.pieces.size, at => Fraction(pile.pieces[at] + other.pieces[at]))
  Trimmed { amounts, missing } = mix.trim_surplus(line, pieces)
  Mix { pieces: amounts, gap: missing }
}
