// A plan says where each line's goods come from. The check here is all that a count rests on: it
// knows nothing of how the plan was found, and it's proved to accept just the plans that keep the
// rules below.
import ./fraction { Fraction }
import ./kit { ItemId, Line, Source }
import ./rational { Rational, whole }

// Stock that's set aside for the line whose item is `line`.
pub data Draw { line: ItemId, source: Source, steps: Fraction }

pub data Plan { households: Int, draws: List<Draw> }

pub spec fn Plan.keeps_the_rules(self, lines: [Line], stock: [Fraction]) -> Bool {
  @households >= 0
    and @uses_no_stock_twice(lines, stock)
    and @completes_every_kit(lines)
    and @draws_only_what_is_allowed(lines)
}

pub spec fn can_supply(lines: [Line], stock: [Fraction], households: Int) -> Bool {
  any plan: Plan {
    plan.households == households and plan.keeps_the_rules(lines, stock)
  }
}

// Each draw goes to just one line, and all the draws of an item together take no more than there
// is.
pub spec fn Plan.uses_no_stock_twice(self, lines: [Line], stock: [Fraction]) -> Bool {
  every draw in @draws {
    lines.count(line => line.item == draw.line) == 1
      and draw.source.item < stock.size
      and total_taken(@draws, draw.source.item).is_at_most(stock[draw.source.item].value())
  }
}

// Every line gets all that the households need of it.
pub spec fn Plan.completes_every_kit(self, lines: [Line]) -> Bool {
  every line in lines {
    line.need.value().times(whole(@households)).is_at_most(total_filled(@draws, line.item))
  }
}

// Each draw is from one of its own line's sources, isn't negative and splits no piece.
pub spec fn Plan.draws_only_what_is_allowed(self, lines: [Line]) -> Bool {
  every draw in @draws { draw.is_allowed_by(lines) }
}

pub spec fn Draw.is_allowed_by(self, lines: [Line]) -> Bool {
  (any line in lines { line.item == @line and line.sources.has(@source) })
    and @steps.top() >= 0
    and (@steps.value().is_whole() or not @source.has_whole_steps)
}

pub spec fn total_taken(draws: [Draw], item: ItemId) -> Rational {
  last = draws.last() else return whole(0)
  before = total_taken(draws[..draws.size - 1], item)
  if last.source.item != item { return before }
  before.plus(last.exactly_taken())
}

pub spec fn total_filled(draws: [Draw], line: ItemId) -> Rational {
  last = draws.last() else return whole(0)
  before = total_filled(draws[..draws.size - 1], line)
  if last.line != line { return before }
  before.plus(last.exactly_filled())
}

pub spec fn Draw.exactly_taken(self) -> Rational { @source.takes.value().times(@steps.value()) }
pub spec fn Draw.exactly_filled(self) -> Rational { @source.gives.value().times(@steps.value()) }

pub fn Draw.taken(self) -> Fraction { @source.takes.times(@steps) }
pub fn Draw.filled(self) -> Fraction { @source.gives.times(@steps) }

pub fn Plan.is_sound(self, lines: [Line], stock: [Fraction]) -> Bool {
  claim result == @keeps_the_rules(lines, stock)

  @households >= 0
    and @draws.all(draw => is_allowed(draw, lines))
    and @draws.all(draw => lines.count(line => line.item == draw.line) == 1)
    and @draws.all(draw => @is_within(stock, draw.source.item))
    and lines.all(line => @completes(line))
}

fn is_allowed(draw: Draw, lines: [Line]) -> Bool {
  claim result == draw.is_allowed_by(lines)

  lines.any(line => line.item == draw.line and line.sources.has(draw.source))
    and not draw.steps.is_negative()
    and (draw.steps.is_whole() or not draw.source.has_whole_steps)
}

fn Plan.is_within(self, stock: [Fraction], item: ItemId) -> Bool {
  claim result == (item < stock.size and total_taken(@draws, item).is_at_most(stock[item].value()))

  var taken = Fraction(0)
  for at, draw in @draws {
    invariant taken.value().equals(total_taken(@draws[..at], item))

    if draw.source.item != item { continue }
    more = draw.taken()
    spec before = taken
    taken = taken.plus(more)
    proof rational.total_stays_right(
      before.value(),
      more.value(),
      taken.value(),
      total_taken(@draws[..at], item),
      draw.exactly_taken(),
    )
  }

  item < stock.size and not stock[item].is_below(taken)
}

fn Plan.completes(self, line: Line) -> Bool {
  claim result
    == line.need.value().times(whole(@households)).is_at_most(total_filled(@draws, line.item))

  var filled = Fraction(0)
  for at, draw in @draws {
    invariant filled.value().equals(total_filled(@draws[..at], line.item))

    if draw.line != line.item { continue }
    more = draw.filled()
    spec before = filled
    filled = filled.plus(more)
    proof rational.total_stays_right(
      before.value(),
      more.value(),
      filled.value(),
      total_filled(@draws[..at], line.item),
      draw.exactly_filled(),
    )
  }

  not filled.is_below(line.need_for(@households))
}
