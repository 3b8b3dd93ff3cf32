// What a household needs, and which items may stand in for it. Every amount is in its item's
// common unit, which is the gram, the milliliter or the piece.
import ./fraction { Fraction }
import ./rational { whole }

pub type ItemId = Size

pub table Measure | is_counted: Bool | verb: Str {
  weight          | false            | "weighed"
  volume          | false            | "measured by volume"
  count           | true             | "counted"
}

// One way to fill a line. Each step takes `takes` of the item, and fills `gives` of the line.
pub data Source { item: ItemId, takes: Fraction, gives: Fraction, has_whole_steps: Bool }

// One requirement of the kit. No two lines of a kit have the same item.
pub type Line {
  pub readonly item: ItemId,
  pub readonly measure: Measure,
  pub readonly need: Fraction,         // for one household
  pub readonly sources: List<Source>,  // the line's own item, and then its substitutes
}
  claim @need.top() > 0 and (@need.value().is_whole() or not @measure.is_counted)

  // The line's own item fills it one for one, and in whole pieces if it's counted.
  claim @sources.size >= 1
    and @sources[0].item == @item
    and @sources[0].takes.value() == whole(1)
    and @sources[0].gives.value() == whole(1)
    and @sources[0].has_whole_steps == @measure.is_counted

  // No source fills the line out of nothing.
  claim every source in @sources { source.takes.top() > 0 and source.gives.top() > 0 }

  // A whole step takes whole pieces, and a household's need is a whole number of such steps. So no
  // piece has to be shared between households.
  claim every source in @sources {
    if source.has_whole_steps {
      source.takes.value().is_whole()
        and (source.gives == @need
          or (source.gives.value() == whole(1) and @need.value().is_whole()))
    }
  }

pub fn Line.new(item: ItemId, measure: Measure, need: Fraction) -> Line {
  require need.is_positive(), need.is_whole() or not measure.is_counted

  // Until a substitute is allowed, only the line's own item fills it, one for one.
  claim result.sources.size == 1 and result.sources[0].item == item
  claim result.sources[0].takes == result.sources[0].gives

  // What's counted stays in whole pieces.
  claim result.sources[0].has_whole_steps == measure.is_counted
  claim result.item == item and result.measure == measure and result.need == need

  one = Fraction(1)
  own = Source { item, takes: one, gives: one, has_whole_steps: measure.is_counted }
  Line { item, measure, need, sources: [own] }
}

// Lets `rate` of `item` stand in for each common unit of this line's item. That says nothing about
// the other direction, or about what may stand in for `item`.
pub fn Line.allow(edit self, item: ItemId, measure: Measure, rate: Fraction) {
  require rate.is_positive()
  claim @sources == old @sources + [(old self).source_for(item, measure, rate)]
  claim @item == old @item and @measure == old @measure and @need == old @need

  @sources.push(@source_for(item, measure, rate))
}

fn Line.source_for(self, item: ItemId, measure: Measure, rate: Fraction) -> Source {
  claim result.item == item

  // A substitute never goes further than its ratio allows: takes >= gives * rate.
  claim result.takes.top() * result.gives.bottom() * rate.bottom()
    >= result.gives.top() * rate.top() * result.takes.bottom()

  // Nor is it worth less, except for rounding a household's share up to a whole piece.
  claim if measure.is_counted {
    not result.gives.value().times(rate.value()).plus(whole(1)).is_at_most(result.takes.value())
  } else {
    result.gives.value().times(rate.value()).equals(result.takes.value())
  }

  // What's counted is never taken in part of a piece.
  claim if measure.is_counted { result.has_whole_steps and result.takes.is_whole() }
  claim result.has_whole_steps == measure.is_counted

  if not measure.is_counted or (@measure.is_counted and rate.is_whole()) {
    return Source { item, takes: rate, gives: Fraction(1), has_whole_steps: measure.is_counted }
  }

  // In smaller steps, one piece could end up shared between two households.
  exact = @need.times(rate)
  pieces = exact.ceil()
  proof rounding_up_covers(
    pieces.top(),
    exact.top(),
    exact.bottom(),
    @need.top() * rate.top(),
    @need.bottom() * rate.bottom(),
  )
  Source { item, takes: pieces, gives: @need, has_whole_steps: true }
}

// If pieces is a / b rounded up, and a / b is c / d, then pieces is c / d rounded up.
proof fn rounding_up_covers(pieces: Int, a: Int, b: Int, c: Int, d: Int) {
  require b > 0, d > 0, (pieces - 1) * b < a <= pieces * b, a * d == c * b
  claim (pieces - 1) * d < c <= pieces * d
}

pub fn Line.need_for(self, households: Int) -> Fraction {
  claim result.value().equals(@need.value().times(whole(households)))

  @need.times(Fraction(households))
}

// How many households the line could serve if no other line wanted any of its sources. `stock` has
// the usable amount of each item.
pub fn Line.reach(self, stock: [Fraction]) -> Fraction {
  filled = @sources.map(source => {
    steps = stock[source.item].over(source.takes)
    source.gives.times(if source.has_whole_steps { steps.floor() } else { steps })
  })

  fraction.total(filled).over(@need).floor()
}
