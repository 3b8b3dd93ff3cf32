// A plan says what each household is handed. The check here is all that a count rests on: it knows
// nothing of how the plan was found, and it's proved to accept just the plans that keep the rules
// below.
import ./fraction { Fraction }
import ./kit { ItemId, Line, Source }
import ./rational { Rational, whole }

// One household is handed `amount` of the source, which stands for `fills` of its line.
pub data Portion { source: Source, amount: Fraction, fills: Fraction }

// Households that are each handed the same portions, for the line whose item is `line`.
pub data Batch { line: ItemId, households: Int, portions: List<Portion> }

pub data Plan { households: Int, batches: List<Batch> }

// How many households each line is to serve, by the line's item.
pub type Demand = Map<ItemId, Int>

pub fn same_demand(lines: [Line], households: Int) -> Demand {
  Map.of(lines, line => (line.item, households))
}

// What a search for batches that meet a demand comes to.
pub type Filling = filled(List<Batch>) | short | undecided

// `amounts` has what each household is handed of each of the line's sources. Any surplus is left
// out of what the last of them fills, so the line's own item counts in full.
pub fn Batch.new(line: Line, households: Int, amounts: [Fraction]) -> Batch {
  var portions = List<Portion>(), missing = copy line.need
  for at, source in line.sources {
    fills = amounts[at].over(source.rate).min(missing)
    missing = missing.minus(fills)
    if fills.is_positive() {
      portions.push(Portion { source, amount: amounts[at], fills })
    }
  }

  Batch { line: line.item, households, portions }
}

// Each household gets its whole line from that one source.
pub fn Batch.of_source(line: Line, source: Source, households: Int) -> Batch {
  share = Portion { source, amount: line.full_share(source), fills: line.need }
  Batch { line: line.item, households, portions: [share] }
}

pub fn Batch.has_only(self, item: ItemId) -> Bool {
  @portions.all(portion => portion.source.item == item)
}

// What each household is handed of each of the line's sources.
pub fn Batch.amounts(self, line: Line) -> List<Fraction> {
  line.sources.map(source => {
    @portions.first_where(portion => portion.source == source)?.amount else Fraction(0)
  })
}

// What all the households together are handed of the source, for that line.
pub fn Plan.total(self, line: ItemId, source: Source) -> Portion {
  var total = Portion { source, amount: Fraction(0), fills: Fraction(0) }
  for batch in @batches {
    if batch.line != line { continue }
    portion = batch.portions.first_where(portion => portion.source == source) else continue
    total.amount = total.amount.plus(portion.amount.times(Fraction(batch.households)))
    total.fills = total.fills.plus(portion.fills.times(Fraction(batch.households)))
  }

  total
}

pub spec fn Plan.keeps_the_rules(self, lines: [Line], stock: [Fraction]) -> Bool {
  @households >= 0
    and @uses_no_stock_twice(lines, stock)
    and @completes_every_kit(lines)
    and @hands_out_only_what_is_allowed(lines)
}

pub spec fn can_supply(lines: [Line], stock: [Fraction], households: Int) -> Bool {
  any plan: Plan {
    plan.households == households and plan.keeps_the_rules(lines, stock)
  }
}

// Each batch is for just one line, and all the portions of an item together take no more than there
// is.
pub spec fn Plan.uses_no_stock_twice(self, lines: [Line], stock: [Fraction]) -> Bool {
  every batch in @batches {
    lines.count(line => line.item == batch.line) == 1 and every portion in batch.portions {
      portion.source.item < stock.size
        and total_taken(@batches, portion.source.item)
          .is_at_most(stock[portion.source.item].value())
    }
  }
}

// A line's batches take in every household, and each one's own portions make up its need.
pub spec fn Plan.completes_every_kit(self, lines: [Line]) -> Bool {
  every line in lines {
    served(@batches, line.item) == @households and every batch in @batches {
      batch.line != line.item or filled_by(batch.portions).equals(line.need.value())
    }
  }
}

pub spec fn Plan.hands_out_only_what_is_allowed(self, lines: [Line]) -> Bool {
  every batch in @batches {
    batch.households >= 0
      and every portion in batch.portions { portion.is_allowed_by(lines, batch.line) }
  }
}

// It's from one of its own line's sources, fills something, betters no ratio and splits no piece.
pub spec fn Portion.is_allowed_by(self, lines: [Line], item: ItemId) -> Bool {
  (any line in lines { line.item == item and line.sources.has(@source) })
    and @fills.top() > 0
    and @fills.value().times(@source.rate.value()).is_at_most(@amount.value())
    and (@amount.value().is_whole() or not @source.is_counted)
}

pub spec fn served(batches: [Batch], line: ItemId) -> Int {
  batches.sum(batch => if batch.line == line { batch.households } else { 0 })
}

pub spec fn filled_by(portions: [Portion]) -> Rational {
  last = portions.last() else return whole(0)
  filled_by(portions[..portions.size - 1]).plus(last.fills.value())
}

pub spec fn total_taken(batches: [Batch], item: ItemId) -> Rational {
  last = batches.last() else return whole(0)
  total_taken(batches[..batches.size - 1], item)
    .plus(taken_by(last.portions, item).times(whole(last.households)))
}

pub spec fn taken_by(portions: [Portion], item: ItemId) -> Rational {
  last = portions.last() else return whole(0)
  before = taken_by(portions[..portions.size - 1], item)
  if last.source.item == item { before.plus(last.amount.value()) } else { before }
}

pub fn Plan.is_sound(self, lines: [Line], stock: [Fraction]) -> Bool {
  claim result == @keeps_the_rules(lines, stock)

  @households >= 0
    and @batches.all(batch => batch.is_allowed(lines))
    and @batches.all(batch => lines.count(line => line.item == batch.line) == 1)
    and @batches.all(batch => batch.portions.all(portion => @is_within(stock, portion.source.item)))
    and lines.all(line => @completes(line))
}

fn Batch.is_allowed(self, lines: [Line]) -> Bool {
  claim result
    == (@households >= 0 and every portion in @portions { portion.is_allowed_by(lines, @line) })

  @households >= 0 and @portions.all(portion => portion.is_allowed(lines, @line))
}

fn Portion.is_allowed(self, lines: [Line], item: ItemId) -> Bool {
  claim result == @is_allowed_by(lines, item)

  lines.any(line => line.item == item and line.sources.has(@source))
    and @fills.is_positive()
    and not @amount.is_below(@fills.times(@source.rate))
    and (@amount.is_whole() or not @source.is_counted)
}

fn Plan.is_within(self, stock: [Fraction], item: ItemId) -> Bool {
  claim result
    == (item < stock.size and total_taken(@batches, item).is_at_most(stock[item].value()))

  item < stock.size and not stock[item].is_below(@taken(item))
}

// How much of the item all the households take between them.
pub fn Plan.taken(self, item: ItemId) -> Fraction {
  claim result.value().equals(total_taken(@batches, item))

  var taken = Fraction(0)
  for at, batch in @batches {
    // The running total is right for the batches so far.
    invariant taken.value().equals(total_taken(@batches[..at], item))

    more = batch.taken(item)
    spec before = taken
    taken = taken.plus(more)
    proof rational.total_stays_right(
      before.value(),
      more.value(),
      taken.value(),
      total_taken(@batches[..at], item),
      taken_by(batch.portions, item).times(whole(batch.households)),
    )
  }

  taken
}

// How much of the item the batch's households take between them.
fn Batch.taken(self, item: ItemId) -> Fraction {
  claim result.value().equals(taken_by(@portions, item).times(whole(@households)))

  var each = Fraction(0)
  for at, portion in @portions {
    invariant each.value().equals(taken_by(@portions[..at], item))

    if portion.source.item != item { continue }
    spec before = each
    each = each.plus(portion.amount)
    proof rational.total_stays_right(
      before.value(),
      portion.amount.value(),
      each.value(),
      taken_by(@portions[..at], item),
      portion.amount.value(),
    )
  }

  each.times(Fraction(@households))
}

fn Plan.completes(self, line: Line) -> Bool {
  claim result
    == (served(@batches, line.item) == @households and every batch in @batches {
      batch.line != line.item or filled_by(batch.portions).equals(line.need.value())
    })

  @batches.sum(batch => if batch.line == line.item { batch.households } else { 0 }) == @households
    and @batches.all(batch => batch.line != line.item or batch.makes_up(line.need))
}

fn Batch.makes_up(self, need: Fraction) -> Bool {
  claim result == filled_by(@portions).equals(need.value())

  var filled = Fraction(0)
  for at, portion in @portions {
    invariant filled.value().equals(filled_by(@portions[..at]))

    spec before = filled
    filled = filled.plus(portion.fills)
    proof rational.total_stays_right(
      before.value(),
      portion.fills.value(),
      filled.value(),
      filled_by(@portions[..at]),
      portion.fills.value(),
    )
  }

  not filled.is_below(need) and not need.is_below(filled)
}
