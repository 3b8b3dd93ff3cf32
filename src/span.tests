// What a drawn depot's printed amounts may stand for, in portions.
import ./paperwork { Unit }
import ./printed { amount_in }

// An amount is rounded down to 2 places, so it stands for portions from `low` up to `high`.
pub data Span { low: F64, high: F64 }

pub fn portions_in(cell: Str, unit: Unit) -> Span {
  amount = amount_in(cell).to_float()
  per_portion = F64(unit.per_portion) / 1e6
  Span { low: (amount - 1e-6) / per_portion, high: (amount + 0.01) / per_portion }
}

pub fn exact_span(portions: Int) -> Span { Span { low: F64(portions), high: F64(portions) } }

pub fn Span.plus(self, other: Span) -> Span {
  Span { low: @low + other.low, high: @high + other.high }
}

pub fn Span.times(self, factor: F64) -> Span { Span { low: @low * factor, high: @high * factor } }

pub fn Span.overlaps(self, other: Span) -> Bool { @low <= other.high and other.low <= @high }
