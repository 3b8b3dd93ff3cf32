import random
import ./fixtures { amounts, line_with_pieces, tangled_lines }
import ./model { Sample }

type Grams = Int where 0 <= it <= 100_000
type Need = Int where 1 <= it <= 500
type Tenths = Int where 10 <= it <= 30
type Few = Int where 0 <= it <= 3
type Pieces = Int where 0 <= it <= 7
type Piece = Int where 2 <= it <= 40
type LineNeed = Int where 10 <= it <= 60
type Loose = Int where 0 <= it <= 60

// Packs households one by one, and keeps the most loose goods that can be left beside each number
// of pieces.
fn most_by_packing(need: Int, loose: Int, grams: [Int], held: [Int]) -> Int {
  var shelves = Map.of_pairs([((held[0], held[1], held[2]), loose)]), households = 0
  loop {
    var next = Map<(Int, Int, Int), Int>()
    for (a, b, c), before in shelves {
      for n in 0..(a + 1) * (b + 1) * (c + 1) {
        (x, y, z) = (n % (a + 1), n / (a + 1) % (b + 1), n / (a + 1) / (b + 1))
        left = before - max(need - x * grams[0] - y * grams[1] - z * grams[2], 0)
        if left < 0 { continue }
        edit best = next.get_or_insert((a - x, b - y, c - z), left)
        best = max(best, left)
      }
    }

    if next.is_empty() { return households }
    shelves = next
    households += 1
  }
}

test "the count matches packing the kits one by one" (drawn: Sample) {
  set_time_limit(120s)
  sample = each(drawn, drawn.all_counted())
  counted = count(sample.lines(), sample.stock())
  expect counted.plan.households == sample.most([0, 1, 2], sample.held())
  expect counted.is_most
}

test "each line can be filled for its own number of households" (drawn: Sample, wanted: [Few; 3]) {
  set_time_limit(120s)
  sample = each(drawn, drawn.all_counted())
  demand = Map.of(sample.lines(), line => (line.item, Int(wanted[line.item])))
  filling = planner.propose(sample.lines(), sample.stock(), demand, full_effort)
  expect (filling is :filled(_)) == sample.can_pack_lines(sample.held(), demand.values())

  :filled(batches) = filling else return
  for line, households in demand {
    expect batches.filter(batch => batch.line == line).sum(batch => batch.households) == households
  }
}

test "a line with three sizes of piece matches trying every mix for every household" (
  need: LineNeed,
  loose: Loose,
  sizes: [Piece; 3],
  pieces: [Pieces; 3],
) {
  set_time_limit(120s)
  (grams, held) = (sizes.map(size => Int(size)), pieces.map(count => Int(count)))
  counted = count([line_with_pieces(need, grams)], amounts([Int(loose)] + held))
  expect counted.plan.households == most_by_packing(need, loose, grams, held) and counted.is_most
}

test "thousands of households whose kits were put back on the shelf are all counted" (seed: u64) {
  set_time_limit(120s)
  var rng = random.new(seed), lines = List<Line>(), held = List.filled(5, 0)
  households = 1 + rng.below(5000)

  // Two lines share three counted substitutes, and each is packed in three ways.
  for own in 0..2 {
    need = 500 + rng.below(2000)
    grams = List.filled_by(3, _ => 80 + rng.below(700))
    var line = Line(own, :weight, Fraction(need)), waiting = households
    for at in 0..3 { line.allow(2 + at, :count, Fraction(1, grams[at])) }
    lines.push(line)

    for way in 0..3 {
      alike = if way == 2 { waiting } else { rng.below(waiting + 1) }
      var missing = need
      for at in 0..3 {
        pieces = rng.below(missing.ceil_div(grams[at]) + 1)
        held[2 + at] += pieces * alike
        missing = max(missing - pieces * grams[at], 0)
      }

      held[own] += missing * alike
      waiting -= alike
    }
  }

  expect count(lines, amounts(held)).plan.households >= households
}

test "a can for 400 g may be mixed into a line, and so may 400 g for a can" {
  var beans = Line(0, :weight, Fraction(1000)), tuna = Line(0, :count, Fraction(3))
  beans.allow(1, :count, Fraction(1, 400))
  expect count([beans], amounts([1799, 8])).plan.households == 4
  expect count([beans], amounts([1999, 8])).plan.households == 5
  expect count([beans], amounts([2000, 9])).plan.households == 5

  tuna.allow(1, :weight, Fraction(400))
  expect count([tuna], amounts([4, 799])).plan.households == 1
  expect count([tuna], amounts([4, 800])).plan.households == 2
}

test "a line with enough of its own gets no substitute, though the one beside it is mixed" {
  var lines = List.filled_by(2, item => Line(item, :weight, Fraction(500)))
  for edit line in lines { line.allow(2, :count, Fraction(1, 400)) }
  pots = Line(3, :count, Fraction(1))
  plan = count(lines + [pots], amounts([10_000, 50_000, 150, 100])).plan
  expect plan.households == 100 and plan.total(1, lines[1].sources[1]).amount.is_zero()
}

test "two foods that stand in for each other share their surplus" (
  held: [Grams; 2],
  needs: [Need; 2],
  rates: [Tenths; 2],
) {
  var lines = List.filled_by(2, item => Line(item, :weight, Fraction(needs[item])))
  for item in 0..2 {
    lines[item].allow(1 - item, :weight, Fraction(rates[item], 10))
  }

  households = count(lines, held.map(grams => Fraction(grams))).plan.households

  for tried in [households, households + 1] {
    spare = List.filled_by(2, item => held[item] - needs[item] * tried)
    is_enough =
      spare[0] * rates[0] + spare[1] * 10 >= 0 and spare[1] * rates[1] + spare[0] * 10 >= 0
    expect is_enough == (tried == households)
  }
}

test "a shared substitute goes to the line that has no other" {
  var lines = List.filled_by(2, item => Line(item, :count, Fraction(1)))
  lines[0].allow(2, :count, Fraction(1))
  lines[0].allow(3, :count, Fraction(2))
  lines[1].allow(2, :count, Fraction(1))
  expect count(lines, amounts([0, 0, 10, 20])).plan.households == 10
}

test "a substitute's substitute doesn't count" {
  var lines = List.filled_by(2, item => Line(item, :weight, Fraction(1)))
  lines[0].allow(1, :weight, Fraction(1))
  lines[1].allow(2, :weight, Fraction(1))
  expect count(lines, amounts([3, 0, 100])).plan.households == 3
}

test "generous ratios in both directions don't multiply each other" {
  var lines = List.filled_by(2, item => Line(item, :weight, Fraction(2)))
  for item in 0..2 { lines[item].allow(1 - item, :weight, Fraction(1, 2)) }
  expect count(lines, amounts([10, 10])).plan.households == 10
}

test "a search that gives up doesn't call its count the most" {
  lines = tangled_lines()
  expect not count(lines, amounts([0, 0, 1, 4]), Effort.brief(0)).is_most
  counted = count(lines, amounts([0, 0, 1, 4]))
  expect counted.is_most and counted.plan.households == 2
}

test "a search among mixes that gives up doesn't call its count the most" {
  lines = [line_with_pieces(19, [15, 7])]
  expect not count(lines, amounts([7, 6, 3]), Effort.brief(0)).is_most
  counted = count(lines, amounts([7, 6, 3]))
  expect counted.is_most and counted.plan.households == 5
}

test "a search that gives up counts no fewer than it would without mixing" {
  var lines = List.filled_by(3, item => Line(item, :count, Fraction([5, 3, 2][item])))
  lines[0].allow(1, :count, Fraction(2, 3))
  lines[1].allow(0, :count, Fraction(1, 3))
  lines[2].allow(3, :count, Fraction(1, 3))
  stock = amounts([4, 16, 3, 18])
  expect bisect(lines, stock, Effort.brief(0)).plan.households == 2
  counted = count(lines, stock, Effort.brief(0))
  expect counted.plan.households == 4 and not counted.is_most
}

test "a search that gives up loses at most a household for each counted source of a line" (
  drawn: Sample,
  portions: [Grams; 4],
) {
  set_time_limit(120s)
  sample = each(drawn, drawn.all_counted())
  stock = List.filled_by(4, item => sample.amount(item, portions[item]))
  counted_sources = [0, 1, 2].map(line => {
    [0, 1, 2, 3].count(item => sample.is_counted(item) and sample.ratio(line, item) is not none)
  })

  // The longer search's plan has passed the check, so at least that many can be supplied.
  reachable = count(sample.lines(), stock, Effort.brief(200)).plan.households
  hasty = count(sample.lines(), stock, Effort.brief(each(0, 1))).plan.households
  expect counted_sources.any(sources => reachable - hasty <= sources)
}

test "eight tangled lines and thousands of pieces are settled" {
  set_time_limit(120s)
  var rng = random.new(u64(each(0..20)))
  var lines = List.filled_by(8, item => Line(item, :count, Fraction(1 + rng.below(6))))
  for edit line in lines {
    for item in [(line.item + 1) % 12, (line.item + 2 + rng.below(10)) % 12] {
      line.allow(item, :count, Fraction(1 + rng.below(4), 1 + rng.below(2)))
    }
  }

  expect count(lines, List.filled_by(12, _ => Fraction(rng.below(5000)))).is_most
}

test "lines that share cans of one size are settled" {
  set_time_limit(120s)
  var rng = random.new(u64(each(0..40)))
  var lines = List.filled_by(3, item => Line(item, :weight, Fraction(500 + 500 * rng.below(4))))
  for edit line in lines {
    grams = [240, 300, 400, 425][rng.below(4)]
    for item in 3..6 { line.allow(item, :count, Fraction(1, grams)) }
  }

  held = List.filled_by(6, item => rng.below(if item < 3 { 100_000 } else { 2000 }))
  expect count(lines, amounts(held)).is_most
}

test "a count that doesn't fit an Int is refused" {
  lines = [Line(0, :weight, Fraction(1))]
  expect count(lines, amounts([Int.max_value() - 1])).plan.households == Int.max_value() - 1
  expect count(lines, amounts([Int.max_value()])) fails TooManyHouseholds {}
}
