// A mix is one way to fill one household's line. The mix_ modules find single mixes, and the plan_
// modules find a whole plan, which fills the lines of every household.
import ./fraction { Fraction }
import ./kit { Line }
import ./plan { Batch }

// `pieces` has a number for each of the line's sources, which is 0 unless it's counted. They leave
// `gap` of the need to be poured from loose goods, which are those that are weighed or measured.
pub data Mix { pieces: List<Fraction>, gap: Fraction }

pub fn of_own_item(line: Line) -> Mix {
  var pieces = List.filled(line.sources.size, Fraction(0))
  if not line.measure.is_counted { return Mix { pieces, gap: line.need } }
  pieces[0] = line.need
  Mix { pieces, gap: Fraction(0) }
}

// `amounts` has one for each of the line's sources. They leave `missing` of its need unfilled.
pub data Trimmed { amounts: List<Fraction>, missing: Fraction }

// Takes out what one household's line can spare, from its last source to its first.
pub fn trim_surplus(line: Line, take amounts: List<Fraction>) -> Trimmed {
  filled =
    fraction.total(List.filled_by(amounts.size, at => amounts[at].over(line.sources[at].rate)))
  var surplus = filled.minus(line.need).max(Fraction(0))
  for at, source in reverse line.sources {
    unneeded = surplus.times(source.rate).min(amounts[at])
    removed = if source.is_counted { unneeded.floor() } else { unneeded }
    amounts[at] = amounts[at].minus(removed)
    surplus = surplus.minus(removed.over(source.rate))
  }

  Trimmed { amounts, missing: line.need.minus(filled).max(Fraction(0)) }
}

// One line's households: how many are still `waiting`, and what the others were handed.
pub data Queue { waiting: Int, served: List<Batch> = [] }

// Hands the mix to as many as are waiting, but to no more than `households`, rounded down.
pub fn Queue.serve(edit self, line: Line, mix: Mix, households: Fraction, edit shelf: [Fraction]) {
  alike = households.floor_up_to(@waiting)
  if alike > 0 { @served.push(mix.hand_out(line, alike, edit shelf)) }
  @waiting -= alike
}

// Takes the mix off the shelf for each household. Its gap is poured from the line's own item first.
fn Mix.hand_out(self, line: Line, households: Int, edit shelf: [Fraction]) -> Batch {
  var amounts = copy @pieces, gap = copy @gap
  for at, source in line.sources {
    if not source.is_counted {
      amounts[at] = gap.times(source.rate).min(shelf[source.item].over(Fraction(households)))
      gap = gap.minus(amounts[at].over(source.rate))
    }

    shelf[source.item] = shelf[source.item].minus(amounts[at].times(Fraction(households)))
  }

  Batch(line, households, amounts)
}

// What a piece of each source costs, and a common unit of the gap. None is negative.
pub data Prices { pieces: List<Fraction>, gap: Fraction }

// How many more numbers of pieces may be tried.
pub data Budget { tries: Int }

pub fn Budget.is_spent(self) -> Bool { @tries < 0 }
