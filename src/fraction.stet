// Exact fractions of any size. Pounds, gallons and substitution ratios don't divide evenly, and a
// rounding error there would gain or lose a whole household.
import big { Integer }
import ./rational { Rational }

// The searches spend their time on small numbers, where an Int is many times quicker.
type Word = Int where it > Int.min_value()
type Terms = small(Word, Word) | large(Integer, Integer)

// A fraction is kept in lowest terms, which are small if both fit, so `==` compares values.
pub type Fraction { terms: Terms }
  claim @bottom() > 0

pub Fraction is Equal

pub spec fn Fraction.top(self) -> Int {
  match @terms {
    :small(top, _) => top
    :large(top, _) => top.value()
  }
}

pub spec fn Fraction.bottom(self) -> Int {
  match @terms {
    :small(_, bottom) => bottom
    :large(_, bottom) => bottom.value()
  }
}

pub spec fn Fraction.value(self) -> Rational { Rational { top: @top(), bottom: @bottom() } }

// Whether this fraction has the value top / bottom.
pub spec fn Fraction.equals(self, top: Int, bottom: Int) -> Bool {
  @top() * bottom == top * @bottom()
}

pub fn Fraction.new(numerator: Int, denominator: Int = 1) -> Fraction {
  require denominator > 0
  claim result.equals(numerator, denominator)
  claim if denominator == 1 { result.value() == rational.whole(numerator) }

  top = Word.of(numerator)
    else return reduced(Integer.from_int(numerator), Integer.from_int(denominator))
  if denominator == 1 { return Fraction { terms: :small(top, 1) } }
  common = top.gcd(denominator)
  Fraction { terms: :small(top / common, denominator / common) }
}

fn Fraction.numerator(self) -> Integer {
  claim result.value() == @top()

  match @terms {
    :small(top, _) => Integer.from_int(top)
    :large(top, _) => top
  }
}

fn Fraction.denominator(self) -> Integer {
  claim result.value() == @bottom()

  match @terms {
    :small(_, bottom) => Integer.from_int(bottom)
    :large(_, bottom) => bottom
  }
}

fn from_terms(take numerator: Integer, take denominator: Integer) -> Fraction {
  proved require denominator.value() > 0
  claim result.top() == (old numerator).value() and result.bottom() == (old denominator).value()

  if word(numerator) is some(top) and word(denominator) is some(bottom) {
    return Fraction { terms: :small(top, bottom) }
  }

  Fraction { terms: :large(numerator, denominator) }
}

fn word(number: Integer) -> Word? { Word.of(try number.to_int()) }

fn whole(take number: Integer) -> Fraction { from_terms(number, Integer.from_int(1)) }

fn reduced(take numerator: Integer, take denominator: Integer) -> Fraction {
  proved require denominator.value() > 0
  claim result.equals((old numerator).value(), (old denominator).value())
  claim if (old denominator).value() == 1 {
    result.value() == rational.whole((old numerator).value())
  }

  if denominator.to_int() == 1 { return from_terms(numerator, denominator) }
  common = common_divisor(numerator.magnitude, denominator.magnitude)
  if common.to_u64() == 1 { return from_terms(numerator, denominator) }
  divisor = common.to_integer()
  from_terms(divide_exactly(numerator, divisor), divide_exactly(denominator, divisor))
}

// Most numbers fit a machine word, where this is much quicker.
fn common_divisor(a: big.Nat, b: big.Nat) -> big.Nat {
  if a.to_u64() is some(x) and b.to_u64() is some(y) { return big.Nat.from_u64(x.gcd(y)) }
  a.gcd(b)
}

fn divide_exactly(number: Integer, divisor: Integer) -> Integer {
  claim result.value() * divisor.value() == number.value()

  division = number.div_rem_floor(divisor) else panic("a common divisor isn't zero")
  if not division.remainder.is_zero() { panic("a common divisor leaves no remainder") }
  division.quotient
}

pub fn Fraction.plus(self, other: Fraction) -> Fraction {
  claim result.value().equals(@value().plus(other.value()))

  if @terms is :small(a, b)
      and other.terms is :small(c, d)
      and a.checked_mul(d) is some(left)
      and c.checked_mul(b) is some(right)
      and left.checked_add(right) is some(top)
      and b.checked_mul(d) is some(bottom) {
    return Fraction(top, bottom)
  }

  reduced(
    @numerator().mul(other.denominator()).add(other.numerator().mul(@denominator())),
    @denominator().mul(other.denominator()),
  )
}

pub fn Fraction.minus(self, other: Fraction) -> Fraction {
  claim result.value().plus(other.value()).equals(@value())

  @plus(other.negated())
}

pub fn Fraction.negated(self) -> Fraction {
  claim result.top() == -@top() and result.bottom() == @bottom()

  if @terms is :small(top, bottom) { return Fraction { terms: :small(-top, bottom) } }
  from_terms(@numerator().neg(), @denominator())
}

pub fn Fraction.times(self, other: Fraction) -> Fraction {
  claim result.value().equals(@value().times(other.value()))

  if @terms is :small(a, b)
      and other.terms is :small(c, d)
      and a.checked_mul(c) is some(top)
      and b.checked_mul(d) is some(bottom) {
    return Fraction(top, bottom)
  }

  reduced(@numerator().mul(other.numerator()), @denominator().mul(other.denominator()))
}

pub fn Fraction.over(self, divisor: Fraction) -> Fraction {
  require not divisor.is_zero()
  claim result.equals(@top() * divisor.bottom(), @bottom() * divisor.top())

  if @terms is :small(a, b)
      and divisor.terms is :small(c, d)
      and a.checked_mul(d * c.sign()) is some(top)
      and b.checked_mul(c.abs()) is some(bottom) {
    return Fraction(top, bottom)
  }

  numerator = @numerator().mul(divisor.denominator())
  denominator = @denominator().mul(divisor.numerator())
  if divisor.is_negative() { return reduced(numerator.neg(), denominator.neg()) }
  reduced(numerator, denominator)
}

pub fn Fraction.is_below(self, other: Fraction) -> Bool {
  claim result == not other.value().is_at_most(@value())

  if @terms is :small(a, b) and other.terms is :small(c, d) { return i128(a) * d < i128(c) * b }
  @numerator().mul(other.denominator()).compare(other.numerator().mul(@denominator())) < 0
}

pub fn Fraction.min(self, other: Fraction) -> Fraction {
  if other.is_below(self) { other } else { self }
}

pub fn Fraction.max(self, other: Fraction) -> Fraction {
  if @is_below(other) { other } else { self }
}

pub fn Fraction.is_zero(self) -> Bool {
  claim result == (@top() == 0)

  match @terms {
    :small(top, _) => top == 0
    :large(top, _) => top.is_zero()
  }
}

pub fn Fraction.is_negative(self) -> Bool {
  claim result == (@top() < 0)

  match @terms {
    :small(top, _) => top < 0
    :large(top, _) => top.sign() < 0
  }
}

pub fn Fraction.is_positive(self) -> Bool {
  claim result == (@top() > 0)

  not @is_negative() and not @is_zero()
}

pub fn Fraction.is_whole(self) -> Bool {
  claim result == @value().is_whole()

  match @terms {
    :small(_, bottom) => bottom == 1
    :large(_, bottom) => bottom.to_int() == 1
  }
}

pub fn Fraction.floor(self) -> Fraction {
  claim result.bottom() == 1
  claim result.top() * @bottom() <= @top() < (result.top() + 1) * @bottom()

  if @terms is :small(top, bottom) { return Fraction(top.floor_div(bottom)) }
  division = @numerator().div_rem_floor(@denominator()) else panic("a denominator isn't zero")
  whole(division.quotient)
}

pub fn Fraction.ceil(self) -> Fraction {
  claim result.bottom() == 1
  claim (result.top() - 1) * @bottom() < @top() <= result.top() * @bottom()

  @negated().floor().negated()
}

// Returns none if this isn't a whole number that fits an Int.
pub fn Fraction.to_int(self) -> Int? {
  if @is_whole() { @numerator().to_int() } else { none }
}

// Rounds down to a whole number, such as of households, or gives `limit` if that's less.
pub fn Fraction.floor_up_to(self, limit: Int) -> Int {
  @floor().min(Fraction(limit)).to_int() else panic("it's between 0 and the limit")
}

// The nearest float, or an infinity.
pub fn Fraction.to_float(self) -> F64 {
  @numerator().divide_to_float(@denominator())
    else if @is_negative() { -F64.infinity() } else { F64.infinity() }
}

// Writes the number for people, as in 1,234.5, and drops any digits after `places`.
pub fn Fraction.rounded_down(self, places: Size) -> Text {
  require not @is_negative()

  scaled = @times(whole(Integer.from_int(10).pow(places))).floor()
  var text = "{scaled.numerator()}".pad_start(places + 1, '0')
  point = text.size - places
  decimals = Text(text[point..])
  text.truncate(point)
  for at in reverse 1..point {
    if (point - at) % 3 == 0 { text.insert(at, ",") }
  }

  last = decimals.bytes.find_last_where(digit => digit != '0') else return text
  "{text}.{decimals[..last + 1]}"
}

pub fn total(fractions: [Fraction]) -> Fraction {
  var sum = Fraction(0)
  for fraction in fractions { sum = sum.plus(fraction) }
  sum
}

// The least whole number that makes all of these whole.
pub fn common_denominator(fractions: [Fraction]) -> Fraction {
  var common = Fraction(1)
  for fraction in fractions {
    common = common.times(whole(fraction.times(common).denominator()))
  }

  common
}
