// What a household needs, and which items may stand in for it. Every amount is in its item's
// common unit, which is the gram, the milliliter or the piece.
import ./fraction { Fraction }
import ./rational { whole }

pub type ItemId = Size

pub table Measure | is_counted: Bool | verb: Str {
  weight          | false            | "weighed"
  volume          | false            | "measured by volume"
  count           | true             | "counted"
}

// An item that may fill a line. It takes `rate` of the item to fill each common unit of the line.
pub data Source { item: ItemId, rate: Fraction, is_counted: Bool }

// One requirement of the kit. No two lines of a kit have the same item.
pub type Line {
  pub readonly item: ItemId,
  pub readonly measure: Measure,
  pub readonly need: Fraction,         // for one household
  pub readonly sources: List<Source>,  // the line's own item, and then its substitutes
}
  claim @need.top() > 0 and (@need.value().is_whole() or not @measure.is_counted)

  // The line's own item fills it one for one, and in whole pieces if it's counted.
  claim @sources.size >= 1
    and @sources[0].item == @item
    and @sources[0].rate.value() == whole(1)
    and @sources[0].is_counted == @measure.is_counted

  // No source fills the line out of nothing.
  claim every source in @sources { source.rate.top() > 0 }

pub fn Line.new(item: ItemId, measure: Measure, need: Fraction) -> Line {
  require need.is_positive(), need.is_whole() or not measure.is_counted

  // Until a substitute is allowed, only the line's own item fills it, one for one.
  claim result.sources.size == 1 and result.sources[0].item == item

  // What's counted stays in whole pieces.
  claim result.sources[0].is_counted == measure.is_counted
  claim result.item == item and result.measure == measure and result.need == need

  own = Source { item, rate: Fraction(1), is_counted: measure.is_counted }
  Line { item, measure, need, sources: [own] }
}

// Lets `rate` of `item` stand in for each common unit of this line's item. That says nothing about
// the other direction, or about what may stand in for `item`.
pub fn Line.allow(edit self, item: ItemId, measure: Measure, rate: Fraction) {
  require rate.is_positive()
  claim @sources[..@sources.size - 1] == old @sources
    and @sources.last() is some(added)
    and added.item == item
    and added.rate == rate
    and added.is_counted == measure.is_counted
  claim @item == old @item and @measure == old @measure and @need == old @need

  @sources.push(Source { item, rate, is_counted: measure.is_counted })
}

pub fn Line.own_source(self) -> Source { @sources[0] }

// Returns none unless the item may stand in for this line's own.
pub fn Line.substitute(self, item: ItemId) -> Source? {
  @sources[1..].first_where(source => source.item == item)
}

pub fn Line.need_for(self, households: Int) -> Fraction {
  claim result.value().equals(@need.value().times(whole(households)))

  @need.times(Fraction(households))
}

// How much of the source fills one household's line by itself.
pub fn Line.full_share(self, source: Source) -> Fraction {
  // It's the need at the source's ratio, with less than a piece over if that's counted.
  spec wanted = @need.value().times(source.rate.value())
  claim if source.is_counted {
    result.value().is_whole()
      and wanted.is_at_most(result.value())
      and not wanted.plus(whole(1)).is_at_most(result.value())
  } else {
    result.value().equals(wanted)
  }

  exact = @need.times(source.rate)
  if not source.is_counted { return exact }
  pieces = exact.ceil()
  proof rational.ceiling_carries_over(pieces.top(), exact.value(), wanted)
  pieces
}

// What the searches count as the cost of filling `part` of the line from the source. A substitute
// costs double, so that households get the kit's own item where they can.
pub fn Line.cost(self, source: Source, part: Fraction) -> Fraction {
  part.over(@need).times(Fraction(if source.item == @item { 1 } else { 2 }))
}

// The line can't serve more households than this, even if no other line wants any of its sources.
// `stock` has the usable amount of each item.
pub fn Line.ceiling(self, stock: [Fraction]) -> Fraction {
  served = @sources.map(source => {
    share = @need.times(source.rate)

    // A piece serves one household at most, however large it is.
    stock[source.item].over(if source.is_counted { share.max(Fraction(1)) } else { share })
  })

  fraction.total(served).floor()
}
