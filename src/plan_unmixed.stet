// Finds a plan the simple way, in steps that fit evenly into one household's need. Then only each
// source's total matters, which makes for a small search and few kinds of kit to pack.
import ./fraction { Fraction }
import ./kit { ItemId, Line, Source }
import ./plan { Batch, Demand, Filling }
import ./solver { Inequality, Unknown }

// A step takes `takes` of a source, and fills `gives` of a line.
data Step { line: ItemId, source: Source, takes: Fraction, gives: Fraction }

fn Step.new(line: Line, source: Source) -> Step {
  if not source.is_counted or (line.measure.is_counted and source.rate.is_whole()) {
    return Step { line: line.item, source, takes: source.rate, gives: Fraction(1) }
  }

  // In smaller steps, one piece could end up shared between two households.
  Step { line: line.item, source, takes: line.full_share(source), gives: line.need }
}

// Whether mixing could add nothing, since no step takes more than one piece.
pub fn is_exact(line: Line) -> Bool {
  line.sources.all(source => not source.is_counted or Step(line, source).takes == Fraction(1))
}

// Without mixing, the line can serve this many households if no other line wants any of its
// sources. `stock` has the usable amount of each item.
pub fn reach(line: Line, stock: [Fraction]) -> Fraction {
  filled = line.sources.map(source => {
    step = Step(line, source)
    steps = stock[source.item].over(step.takes)
    step.gives.times(if source.is_counted { steps.floor() } else { steps })
  })

  fraction.total(filled).over(line.need).floor()
}

pub fn fill(lines: [Line], stock: [Fraction], demand: Demand, max_branches: Int) -> Filling {
  if lines.any(line => reach(line, stock).is_below(Fraction(demand[line.item]))) { return :short }

  // There's one unknown for each source of each line: how many steps to take from it.
  var steps = List<Step>(), unknowns = List<Unknown>()
  for line in lines {
    for source in line.sources {
      step = Step(line, source)
      unknowns.push(Unknown { cost: line.cost(source, step.gives), is_whole: source.is_counted })
      steps.push(step)
    }
  }

  items = Set.of(steps.map(step => step.source.item))
  inequalities = lines.map(line => line_is_filled(line, demand[line.item], steps))
    + items.map(item => item_is_not_overdrawn(item, stock[item], steps))
  match solver.solve(unknowns, inequalities, max_branches) {
    :solved(counts) => {
      var batches = List<Batch>(), first = 0
      for line in lines {
        batches.extend(deal(line, counts[first..first + line.sources.size], demand[line.item]))
        first += line.sources.size
      }

      :filled(batches)
    }
    :impossible => :short
    :undecided => :undecided
  }
}

fn line_is_filled(line: Line, households: Int, steps: [Step]) -> Inequality {
  Inequality {
    weights: steps.map(step => if step.line == line.item {
      step.gives.negated()
    } else {
      Fraction(0)
    }),
    limit: line.need_for(households).negated(),
  }
}

fn item_is_not_overdrawn(item: ItemId, held: Fraction, steps: [Step]) -> Inequality {
  Inequality {
    weights: steps.map(step => if step.source.item == item { step.takes } else { Fraction(0) }),
    limit: held,
  }
}

// `counts` has the steps of each source. This packs one household's line from those that are left,
// and then as many more like it as it can. Steps that fill a whole line go first, and what's
// weighed or measured goes last, so each fits what's missing.
fn deal(line: Line, counts: [Fraction], households: Int) -> List<Batch> {
  steps = line.sources.map(source => Step(line, source))
  order = List
    .filled_by(steps.size, at => at)
    .sorted_by(at => (not steps[at].source.is_counted, steps[at].gives != line.need))
  var left = copy counts, waiting = households, batches = List<Batch>()
  while waiting > 0 {
    var used = List.filled(steps.size, Fraction(0)), missing = copy line.need
    var alike = waiting
    for at in order {
      used[at] = missing.over(steps[at].gives).min(left[at])
      missing = missing.minus(used[at].times(steps[at].gives))
      if used[at].is_positive() { alike = left[at].over(used[at]).floor_up_to(alike) }
    }

    for at, edit count in left { count = count.minus(used[at].times(Fraction(alike))) }
    batches.push(
      Batch(line, alike, List.filled_by(steps.size, at => used[at].times(steps[at].takes)))
    )
    waiting -= alike
  }

  batches
}
