type Denominator = Int where 1 <= it <= 1000

test "equal values are equal fractions" (top: i16, bottom: Denominator, scale: Denominator) {
  expect Fraction(Int(top) * scale, bottom * scale) == Fraction(top, bottom)
  expect Fraction(top, bottom).is_whole() == (Int(top) % bottom == 0)
}

test "rounding agrees with whole-number division" (top: i16, bottom: Denominator) {
  expect Fraction(top, bottom).floor().to_int() == Int(top).floor_div(bottom)
  expect Fraction(top, bottom).ceil().to_int() == -(-Int(top)).floor_div(bottom)
}

test "a capped number is rounded down, and stops at its limit however large it is" (
  top: u16,
  bottom: Denominator,
  limit: u8,
) {
  expect Fraction(top, bottom).floor_up_to(limit) == min(Int(top) / bottom, Int(limit))
  expect Fraction(Int.max_value()).times(Fraction(bottom)).floor_up_to(limit) == Int(limit)
}

test "thirds add up exactly" {
  expect total([Fraction(1, 3), Fraction(1, 2), Fraction(1, 6)]) == Fraction(1)
  expect Fraction(1, 3).minus(Fraction(1, 2)) == Fraction(-1, 6)
  expect Fraction(1, 3).over(Fraction(-1, 2)) == Fraction(-2, 3)
  expect Fraction(1, 3).is_below(Fraction(1, 2)) and not Fraction(1, 3).is_below(Fraction(1, 3))
}

test "a fraction can outgrow an Int" {
  large = Fraction(Int.max_value())
  expect large.times(large).to_int() is none
  expect large.times(large).over(large) == large
}

test "a number is shown with commas, and never as more than it is" {
  expect Fraction(0).rounded_down(2) == "0" and Fraction(100).rounded_down(2) == "100"
  expect Fraction(2, 3).rounded_down(2) == "0.66" and Fraction(1, 20).rounded_down(6) == "0.05"
  expect Fraction(2_469_135, 2).rounded_down(2) == "1,234,567.5"
  expect Fraction(999_999, 2).rounded_down(0) == "499,999"
}

// Each operation has a quick way for terms that fit an Int, and its result may or may not fit one.
test "a number is the same whether or not it passed through larger ones" (a: Int, b: Int, c: Int) {
  edge = each(a, Int.max_value(), Int.min_value(), Int.min_value() + 1)
  x = Fraction(edge, each(1, 6, Int.max_value()))
  y = Fraction(b).plus(Fraction(c, 7))
  expect x.plus(y).minus(y) == x and x.negated().negated() == x
  expect y.is_zero() or x.times(y).over(y) == x
  expect x.is_below(y) == x.minus(y).is_negative()
  expect x.floor().plus(Fraction(b)) == x.plus(Fraction(b)).floor()
}
