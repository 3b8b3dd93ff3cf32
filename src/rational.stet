// Rational numbers as they're taught in school, for claims to be written in. They're never reduced
// and never run, so they share nothing with the Fractions that they describe.

pub spec data Rational { top: Int, bottom: Int } where bottom > 0

pub spec fn whole(number: Int) -> Rational { Rational { top: number, bottom: 1 } }

pub spec fn Rational.plus(self, other: Rational) -> Rational {
  Rational { top: @top * other.bottom + other.top * @bottom, bottom: @bottom * other.bottom }
}

pub spec fn Rational.times(self, other: Rational) -> Rational {
  Rational { top: @top * other.top, bottom: @bottom * other.bottom }
}

// `==` would tell 1/2 from 2/4.
pub spec fn Rational.equals(self, other: Rational) -> Bool {
  @top * other.bottom == other.top * @bottom
}

pub spec fn Rational.is_at_most(self, other: Rational) -> Bool {
  @top * other.bottom <= other.top * @bottom
}

// Whether it's written as a whole number, as 2/1 is and 4/2 isn't.
pub spec fn Rational.is_whole(self) -> Bool { @bottom == 1 }

// A running total stays right when a term is added to it.
pub proof fn total_stays_right(
  total: Rational,
  term: Rational,
  sum: Rational,
  true_total: Rational,
  true_term: Rational,
) {
  require total.equals(true_total), term.equals(true_term), sum.equals(total.plus(term))
  claim sum.equals(true_total.plus(true_term))
}
