// Small values that the tests of several modules build.
import time
import ./fraction { Fraction }
import ./kit { ItemId, Line }

pub fn date(text: Str) -> time.Date { time.Date.parse(text) else panic("{text} isn't a date") }

// The day that most tests report on.
pub fn usual_day() -> time.Date { date("2027-01-08") }

pub fn amounts(numbers: [Int]) -> List<Fraction> { numbers.map(number => Fraction(number)) }

// A line of loose goods, for which a piece of each other item replaces that many grams.
pub fn line_with_pieces(need: Int, grams: [Int]) -> Line {
  var line = Line(0, :weight, Fraction(need))
  for at, replaced in grams { line.allow(at + 1, :count, Fraction(1, replaced)) }
  line
}

// Two lines that could each take 2 of the `small` substitute or 1 of the `large`. An odd piece
// makes the search branch.
pub fn tangled_lines(small: ItemId = 2, large: ItemId = 3) -> List<Line> {
  var lines = List.filled_by(2, item => Line(item, :count, Fraction(2)))
  for edit line in lines {
    line.allow(small, :count, Fraction(1))
    line.allow(large, :count, Fraction(1, 2))
  }

  lines
}
