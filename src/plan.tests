import ./fixtures { amounts }

const rice = 0
const pasta = 1
const pots = 2

// 5 of rice, for which pasta stands in at 2 for 1, then 1 of pasta and 1 pot.
fn kit_lines() -> List<Line> {
  var rice_line = Line(rice, :weight, Fraction(5))
  rice_line.allow(pasta, :weight, Fraction(2))
  [rice_line, Line(pasta, :weight, Fraction(1)), Line(pots, :count, Fraction(1))]
}

fn batch(line: ItemId, households: Int, given: [Int]) -> Batch {
  Batch(kit_lines()[line], households, amounts(given))
}

fn good_plan() -> Plan {
  Plan {
    households: 2,
    batches: [
      batch(rice, 1, [5, 0]),
      batch(rice, 1, [2, 6]),
      batch(pasta, 2, [1]),
      batch(pots, 2, [1]),
    ],
  }
}

fn passes(plan: Plan, stock: [Int]) -> Bool { plan.is_sound(kit_lines(), amounts(stock)) }

test "a plan may use the last of everything" { expect passes(good_plan(), [7, 8, 2]) }

test "pasta can't serve both its own line and the rice line" {
  expect not passes(good_plan(), [7, 7, 2])
}

test "a kit with anything missing doesn't count" {
  var fewer = good_plan(), less = good_plan()
  at = each(0..4)
  fewer.batches[at].households -= 1
  _ = less.batches[at].portions.pop()
  expect not passes(fewer, [99, 99, 99]) and not passes(less, [99, 99, 99])
}

test "one household's surplus doesn't make up for what another lacks" {
  var plan = good_plan()
  plan.batches[0] = batch(rice, 1, [6, 0])
  plan.batches[1] = batch(rice, 1, [1, 6])
  expect not passes(plan, [99, 99, 99])
}

test "a surplus is left out of what the substitute stands for" {
  expect batch(rice, 1, [2, 7]).portions.map(portion => portion.fills) == [Fraction(2), Fraction(3)]
}

test "a substitute isn't accepted backward, or at another ratio" {
  var backward = good_plan(), generous = good_plan(), stretched = good_plan()
  backward.batches[2].portions[0].source = kit_lines()[rice].sources[0]
  generous.batches[1].portions[1].source.rate = Fraction(1)
  stretched.batches[1].portions[1].amount = Fraction(5)
  expect [backward, generous, stretched].all(plan => not passes(plan, [99, 99, 99]))
}

test "half a pot can't be handed out, and nothing negative can make stock" {
  var halved = good_plan(), negative = good_plan(), unserved = good_plan()
  halved.batches[3].portions[0].amount = Fraction(3, 2)
  expect not passes(halved, [99, 99, 99])

  negative.batches[0].portions.extend([
    Portion { source: kit_lines()[rice].sources[0], amount: Fraction(-1), fills: Fraction(-1) },
    Portion { source: kit_lines()[rice].sources[1], amount: Fraction(2), fills: Fraction(1) },
  ])
  unserved.batches.extend([batch(rice, -1, [5, 0]), batch(rice, 1, [0, 10])])
  expect not passes(negative, [6, 99, 99]) and not passes(unserved, [6, 99, 99])
}

test "one batch can't fill two lines that have the same item" {
  plan = Plan { households: 2, batches: [batch(pots, 2, [1])] }
  line = kit_lines()[pots]
  stock = [Fraction(0), Fraction(0), Fraction(2)]
  expect plan.is_sound([line], stock) and not plan.is_sound([line, line], stock)
}
