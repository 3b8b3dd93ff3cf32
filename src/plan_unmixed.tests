import ./fixtures { amounts }
import ./plan

test "a line reaches only whole households" {
  expect reach(Line(0, :weight, Fraction(5)), amounts([14])) == Fraction(2)
}

test "a household may get part of a line as a substitute" {
  var rice = Line(0, :weight, Fraction(10))
  rice.allow(1, :weight, Fraction(6, 5))
  expect reach(rice, amounts([5, 6])) == Fraction(1)
  expect reach(rice, amounts([5, 5])) == Fraction(0)
}

test "two odd sheets and an odd towel don't make a blanket without mixing" {
  var blankets = Line(0, :count, Fraction(2))
  blankets.allow(1, :count, Fraction(3))
  blankets.allow(2, :count, Fraction(3))
  expect reach(blankets, amounts([1, 2, 1])) == Fraction(0)
  expect reach(blankets, amounts([1, 3, 0])) == Fraction(1)
}

test "a large jerrycan isn't shared between households" {
  for (need, households) in [(1, 6), (2, 6), (3, 3)] {
    var small = Line(0, :count, Fraction(need))
    small.allow(1, :count, Fraction(1, 2))
    expect reach(small, amounts([0, 6])) == Fraction(households)
  }
}

test "the totals are dealt out household by household" {
  var blankets = Line(0, :count, Fraction(2))
  blankets.allow(1, :count, Fraction(3))
  blankets.allow(2, :count, Fraction(1, 3))
  :filled(batches) = fill([blankets], amounts([5, 9, 4]), plan.same_demand([blankets], 8), 0)
    else panic("there's just enough")
  handed = batches.map(batch => {
    (
      batch.households,
      batch.portions.map(
        portion => (Int(portion.source.item), portion.amount.to_int() else panic("it's whole"))
      ),
    )
  })

  expect handed == [(4, [(2, 1)]), (2, [(0, 2)]), (1, [(0, 1), (1, 3)]), (1, [(1, 6)])]
}
