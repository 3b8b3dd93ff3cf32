import random
import ./model { Sample }

type Grams = Int where 0 <= it <= 100_000
type Need = Int where 1 <= it <= 500
type Tenths = Int where 10 <= it <= 30

fn amounts(numbers: [Int]) -> List<Fraction> { numbers.map(number => Fraction(number)) }

test "the count matches packing the kits one by one" (drawn: Sample) {
  set_time_limit(120s)
  sample = each(drawn, drawn.all_counted())
  counted = count(sample.lines(), sample.stock())
  expect counted.plan.households == sample.most([0, 1, 2], sample.held())
  expect counted.is_most
}

test "a can for 400 g fills a household's whole line, and 400 g for a can may be mixed" {
  var beans = Line(0, :weight, Fraction(1000)), tuna = Line(0, :count, Fraction(3))
  beans.allow(1, :count, Fraction(1, 400))
  expect count([beans], amounts([1999, 8])).plan.households == 3
  expect count([beans], amounts([2000, 9])).plan.households == 5

  tuna.allow(1, :weight, Fraction(400))
  expect count([tuna], amounts([4, 799])).plan.households == 1
  expect count([tuna], amounts([4, 800])).plan.households == 2
}

test "two foods that stand in for each other share their surplus" (
  held: [Grams; 2],
  needs: [Need; 2],
  rates: [Tenths; 2],
) {
  var lines = List.filled_by(2, item => Line(item, :weight, Fraction(needs[item])))
  for item in 0..2 {
    lines[item].allow(1 - item, :weight, Fraction(rates[item], 10))
  }

  households = count(lines, held.map(grams => Fraction(grams))).plan.households

  for tried in [households, households + 1] {
    spare = List.filled_by(2, item => held[item] - needs[item] * tried)
    is_enough =
      spare[0] * rates[0] + spare[1] * 10 >= 0 and spare[1] * rates[1] + spare[0] * 10 >= 0
    expect is_enough == (tried == households)
  }
}

test "a shared substitute goes to the line that has no other" {
  var lines = List.filled_by(2, item => Line(item, :count, Fraction(1)))
  lines[0].allow(2, :count, Fraction(1))
  lines[0].allow(3, :count, Fraction(2))
  lines[1].allow(2, :count, Fraction(1))
  expect count(lines, amounts([0, 0, 10, 20])).plan.households == 10
}

test "a substitute's substitute doesn't count" {
  var lines = List.filled_by(2, item => Line(item, :weight, Fraction(1)))
  lines[0].allow(1, :weight, Fraction(1))
  lines[1].allow(2, :weight, Fraction(1))
  expect count(lines, amounts([3, 0, 100])).plan.households == 3
}

test "generous ratios in both directions don't multiply each other" {
  var lines = List.filled_by(2, item => Line(item, :weight, Fraction(2)))
  for item in 0..2 { lines[item].allow(1 - item, :weight, Fraction(1, 2)) }
  expect count(lines, amounts([10, 10])).plan.households == 10
}

test "a search that gives up doesn't call its count the most" {
  var lines = List.filled_by(2, item => Line(item, :count, Fraction(1)))
  for edit line in lines {
    for item in [2, 3] { line.allow(item, :count, Fraction(2)) }
  }

  expect not count(lines, amounts([0, 0, 5, 7]), max_branches: 0).is_most
  counted = count(lines, amounts([0, 0, 5, 7]))
  expect counted.is_most and counted.plan.households == 2
}

test "a search that gives up loses at most a household for each counted source of a line" (
  drawn: Sample,
  portions: [Grams; 4],
) {
  set_time_limit(120s)
  sample = each(drawn, drawn.all_counted())
  stock = List.filled_by(4, item => sample.amount(item, portions[item]))
  counted_sources = [0, 1, 2].map(line => {
    [0, 1, 2, 3].count(item => sample.is_counted(item) and sample.ratio(line, item) is not none)
  })

  // The longer search's plan has passed the check, so at least that many can be supplied.
  reachable = count(sample.lines(), stock, max_branches: 200).plan.households
  hasty = count(sample.lines(), stock, max_branches: each(0, 1)).plan.households
  expect counted_sources.any(sources => reachable - hasty <= sources)
}

test "eight tangled lines and thousands of pieces are settled" {
  set_time_limit(120s)
  var rng = random.new(u64(each(0..20)))
  var lines = List.filled_by(8, item => Line(item, :count, Fraction(1 + rng.below(6))))
  for edit line in lines {
    for item in [(line.item + 1) % 12, (line.item + 2 + rng.below(10)) % 12] {
      line.allow(item, :count, Fraction(1 + rng.below(4), 1 + rng.below(2)))
    }
  }

  expect count(lines, List.filled_by(12, _ => Fraction(rng.below(5000)))).is_most
}

test "a count that doesn't fit an Int is refused" {
  lines = [Line(0, :weight, Fraction(1))]
  expect count(lines, amounts([Int.max_value() - 1])).plan.households == Int.max_value() - 1
  expect count(lines, amounts([Int.max_value()])) fails TooManyHouseholds {}
}
