// Exact fractions of any size. Pounds, gallons and substitution ratios don't divide evenly, and a
// rounding error there would gain or lose a whole household.
import big { Integer }
import ./rational { Rational }

// A fraction is kept in lowest terms, so `==` compares values.
pub type Fraction { numerator: Integer, denominator: Integer }
  claim @denominator.value() > 0

pub Fraction is Equal

pub spec fn Fraction.top(self) -> Int { @numerator.value() }
pub spec fn Fraction.bottom(self) -> Int { @denominator.value() }
pub spec fn Fraction.value(self) -> Rational { Rational { top: @top(), bottom: @bottom() } }

// Whether this fraction has the value top / bottom.
pub spec fn Fraction.equals(self, top: Int, bottom: Int) -> Bool {
  @top() * bottom == top * @bottom()
}

pub fn Fraction.new(numerator: Int, denominator: Int = 1) -> Fraction {
  require denominator > 0
  claim result.equals(numerator, denominator)
  claim if denominator == 1 { result.value() == rational.whole(numerator) }

  reduced(Integer.from_int(numerator), Integer.from_int(denominator))
}

fn whole(take number: Integer) -> Fraction {
  Fraction { numerator: number, denominator: Integer.from_int(1) }
}

fn reduced(take numerator: Integer, take denominator: Integer) -> Fraction {
  proved require denominator.value() > 0
  claim result.equals((old numerator).value(), (old denominator).value())
  claim if (old denominator).value() == 1 {
    result.value() == rational.whole((old numerator).value())
  }

  if denominator.to_int() == 1 { return Fraction { numerator, denominator } }
  common = common_divisor(numerator.magnitude, denominator.magnitude)
  if common.to_u64() == 1 { return Fraction { numerator, denominator } }
  divisor = common.to_integer()
  Fraction {
    numerator: divide_exactly(numerator, divisor),
    denominator: divide_exactly(denominator, divisor),
  }
}

// Most numbers fit a machine word, where this is much quicker.
fn common_divisor(a: big.Nat, b: big.Nat) -> big.Nat {
  if a.to_u64() is some(x) and b.to_u64() is some(y) { return big.Nat.from_u64(x.gcd(y)) }
  a.gcd(b)
}

fn divide_exactly(number: Integer, divisor: Integer) -> Integer {
  claim result.value() * divisor.value() == number.value()

  division = number.div_rem_floor(divisor) else panic("a common divisor isn't zero")
  if not division.remainder.is_zero() { panic("a common divisor leaves no remainder") }
  division.quotient
}

pub fn Fraction.plus(self, other: Fraction) -> Fraction {
  claim result.equals(@top() * other.bottom() + other.top() * @bottom(), @bottom() * other.bottom())
  claim result.value().equals(@value().plus(other.value()))

  reduced(
    @numerator.mul(other.denominator).add(other.numerator.mul(@denominator)),
    @denominator.mul(other.denominator),
  )
}

pub fn Fraction.minus(self, other: Fraction) -> Fraction {
  claim result.equals(@top() * other.bottom() - other.top() * @bottom(), @bottom() * other.bottom())

  @plus(other.negated())
}

pub fn Fraction.negated(self) -> Fraction {
  Fraction { numerator: @numerator.neg(), denominator: @denominator }
}

pub fn Fraction.times(self, other: Fraction) -> Fraction {
  claim result.equals(@top() * other.top(), @bottom() * other.bottom())
  claim result.value().equals(@value().times(other.value()))

  reduced(@numerator.mul(other.numerator), @denominator.mul(other.denominator))
}

pub fn Fraction.over(self, divisor: Fraction) -> Fraction {
  require not divisor.is_zero()
  claim result.equals(@top() * divisor.bottom(), @bottom() * divisor.top())

  numerator = @numerator.mul(divisor.denominator)
  denominator = @denominator.mul(divisor.numerator)
  if divisor.is_negative() { return reduced(numerator.neg(), denominator.neg()) }
  reduced(numerator, denominator)
}

pub fn Fraction.is_below(self, other: Fraction) -> Bool {
  claim result == (@top() * other.bottom() < other.top() * @bottom())
  claim result == not other.value().is_at_most(@value())

  @numerator.mul(other.denominator).compare(other.numerator.mul(@denominator)) < 0
}

pub fn Fraction.is_zero(self) -> Bool {
  claim result == (@top() == 0)

  @numerator.is_zero()
}

pub fn Fraction.is_negative(self) -> Bool {
  claim result == (@top() < 0)

  prove @numerator.is_zero() == (@numerator.magnitude.limbs.size == 0)
  @numerator.negative
}

pub fn Fraction.is_positive(self) -> Bool {
  claim result == (@top() > 0)

  not @is_negative() and not @is_zero()
}

pub fn Fraction.is_whole(self) -> Bool {
  claim result == @value().is_whole()

  @denominator.to_int() == 1
}

pub fn Fraction.floor(self) -> Fraction {
  claim result.bottom() == 1
  claim result.top() * @bottom() <= @top() < (result.top() + 1) * @bottom()

  division = @numerator.div_rem_floor(@denominator) else panic("a denominator isn't zero")
  whole(division.quotient)
}

pub fn Fraction.ceil(self) -> Fraction {
  claim result.bottom() == 1
  claim (result.top() - 1) * @bottom() < @top() <= result.top() * @bottom()

  @negated().floor().negated()
}

// Returns none if this isn't a whole number that fits an Int.
pub fn Fraction.to_int(self) -> Int? {
  if @is_whole() { @numerator.to_int() } else { none }
}

// Writes the number for people, as in 1,234.5, and drops any digits after `places`.
pub fn Fraction.rounded_down(self, places: Size) -> Text {
  require not @is_negative()

  scaled = @times(whole(Integer.from_int(10).pow(places))).floor()
  var text = "{scaled.numerator}".pad_start(places + 1, '0')
  point = text.size - places
  decimals = Text(text[point..])
  text.truncate(point)
  for at in reverse 1..point {
    if (point - at) % 3 == 0 { text.insert(at, ",") }
  }

  last = decimals.bytes.find_last_where(digit => digit != '0') else return text
  "{text}.{decimals[..last + 1]}"
}

pub fn total(fractions: [Fraction]) -> Fraction {
  var sum = Fraction(0)
  for fraction in fractions { sum = sum.plus(fraction) }
  sum
}
