const rice = 0
const pasta = 1
const pots = 2

// 5 of rice, for which pasta stands in at 2 for 1, then 1 of pasta and 1 pot.
fn kit_lines() -> List<Line> {
  var rice_line = Line(rice, :weight, Fraction(5))
  rice_line.allow(pasta, :weight, Fraction(2))
  [rice_line, Line(pasta, :weight, Fraction(1)), Line(pots, :count, Fraction(1))]
}

fn draw(line: ItemId, source: Size, steps: Int) -> Draw {
  Draw { line, source: kit_lines()[line].sources[source], steps: Fraction(steps) }
}

fn good_plan() -> Plan {
  Plan {
    households: 2,
    draws: [draw(rice, 0, 7), draw(rice, 1, 3), draw(pasta, 0, 2), draw(pots, 0, 2)],
  }
}

fn passes(plan: Plan, stock: [Int]) -> Bool {
  plan.is_sound(kit_lines(), stock.map(amount => Fraction(amount)))
}

test "a plan may use the last of everything" { expect passes(good_plan(), [7, 8, 2]) }

test "pasta can't serve both its own line and the rice line" {
  expect not passes(good_plan(), [7, 7, 2])
}

test "a kit with anything missing doesn't count" {
  var plan = good_plan()
  at = each(0..4)
  plan.draws[at].steps = plan.draws[at].steps.minus(Fraction(1))
  expect not passes(plan, [99, 99, 99])
}

test "a substitute isn't accepted backward, or at another ratio" {
  var backward = good_plan(), generous = good_plan()
  backward.draws[2].source = kit_lines()[rice].sources[0]
  generous.draws[1].source.takes = Fraction(1)
  expect not passes(backward, [99, 99, 99]) and not passes(generous, [99, 99, 99])
}

test "half a pot can't be drawn, and a negative draw can't make stock" {
  var halved = good_plan(), negative = good_plan()
  halved.draws[3].steps = Fraction(5, 2)
  negative.draws.extend([draw(rice, 0, -1), draw(rice, 1, 1)])
  expect not passes(halved, [99, 99, 99]) and not passes(negative, [6, 99, 99])
}

test "one draw can't fill two lines that have the same item" {
  plan = Plan { households: 2, draws: [draw(pots, 0, 2)] }
  line = kit_lines()[pots]
  stock = [Fraction(0), Fraction(0), Fraction(2)]
  expect plan.is_sound([line], stock) and not plan.is_sound([line, line], stock)
}
