// Rational numbers as they're taught in school, for claims to be written in. They're never reduced
// and never run, so they share nothing with the Fractions that they describe.

pub spec data Rational { top: Int, bottom: Int } where bottom > 0

pub spec fn whole(number: Int) -> Rational { Rational { top: number, bottom: 1 } }

pub spec fn Rational.plus(self, other: Rational) -> Rational {
  Rational { top: @top * other.bottom + other.top * @bottom, bottom: @bottom * other.bottom }
}

pub spec fn Rational.times(self, other: Rational) -> Rational {
  Rational { top: @top * other.top, bottom: @bottom * other.bottom }
}

// `==` would tell 1/2 from 2/4.
pub spec fn Rational.equals(self, other: Rational) -> Bool {
  @top * other.bottom == other.top * @bottom
}

pub spec fn Rational.is_at_most(self, other: Rational) -> Bool {
  @top * other.bottom <= other.top * @bottom
}

// Whether it's written as a whole number, as 2/1 is and 4/2 isn't.
pub spec fn Rational.is_whole(self) -> Bool { @bottom == 1 }

// A running total stays right when a term is added to it.
pub proof fn total_stays_right(
  total: Rational,
  term: Rational,
  sum: Rational,
  true_total: Rational,
  true_term: Rational,
) {
  require total.equals(true_total), term.equals(true_term), sum.equals(total.plus(term))
  claim sum.equals(true_total.plus(true_term))
}

pub proof fn bound_carries_over(amount: Rational, limit: Rational, true_limit: Rational) {
  require amount.is_at_most(limit), limit.equals(true_limit)
  claim amount.is_at_most(true_limit)
}

// A number rounds up to the same whole one, however it's written.
pub proof fn ceiling_carries_over(ceiling: Int, amount: Rational, true_amount: Rational) {
  require (ceiling - 1) * amount.bottom < amount.top <= ceiling * amount.bottom
  require amount.equals(true_amount)
  claim (ceiling - 1) * true_amount.bottom < true_amount.top <= ceiling * true_amount.bottom
}

// What's left and what's taken still make up the whole, however those are written.
pub proof fn parts_stay_whole(
  left: Rational,
  taken: Rational,
  all: Rational,
  true_taken: Rational,
  true_all: Rational,
) {
  require left.plus(taken).equals(all), taken.equals(true_taken), all.equals(true_all)
  claim left.plus(true_taken).equals(true_all)

  total_stays_right(left, taken, all, left, true_taken)
}

// They do too when some is moved from what's missing to what's found.
pub proof fn moving_loses_nothing(
  found: Rational,
  missing: Rational,
  moved: Rational,
  still_missing: Rational,
  all: Rational,
) {
  require found.plus(missing).equals(all), still_missing.plus(moved).equals(missing)
  claim found.plus(moved).plus(still_missing).equals(all)
}
