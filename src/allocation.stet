// Shares the stock among the kit's lines. Lines can compete for an item, so filling them one after
// another would undercount. A search proposes a plan, and the plan's own check decides.
import graph
import ./fraction { Fraction }
import ./kit { Line }
import ./plan_by_cuts
import ./plan_by_pricing
import ./plan { Batch, Demand, Filling, Plan, can_supply, same_demand }
import ./plan_unmixed

pub const default_max_branches = 2000

// How long to look for an unmixed plan before trying mixes.
const branches_before_mixing = 32

// `is_most` is false if the search gave up before it had ruled out one more household.
pub data Count { plan: Plan, is_most: Bool }

pub type TooManyHouseholds {}

// Splits the lines into groups that share no item, each of which can be filled by itself.
pub fn groups(lines: [Line]) -> List<List<Line>> {
  var linked = graph.UnionFind.new(), by_root = Map<Int, List<Line>>()
  for line in lines {
    for source in line.sources { _ = linked.union(line.item, source.item) }
  }

  for line in lines { by_root.get_or_insert(linked.find(line.item), []).push(line) }
  by_root.values()
}

// Finds the most households whose kits can all be complete. `stock` has the usable amount of each
// item.
pub fn count(lines: [Line], stock: [Fraction], max_branches: Int = default_max_branches) -> Count {
  require not lines.is_empty()
  claim if succeeds { result.plan.keeps_the_rules(lines, stock) }

  var counted = bisect(lines, stock, max_branches, may_mix: true)

  // A search that gives up may have done so below what can be supplied without mixing.
  if not counted.is_most {
    simple = bisect(lines, stock, max_branches, may_mix: false).plan
    if simple.households > counted.plan.households { counted.plan = simple }
  }

  if not counted.plan.is_sound(lines, stock) { panic("the count's plan is sound") }
  counted
}

fn bisect(lines: [Line], stock: [Fraction], max_branches: Int, may_mix: Bool) -> Count {
  var best = Plan { households: 0, batches: [] }, is_most = true
  var too_many = ceiling(lines, stock, may_mix) + 1
  var attempt = too_many - 1  // This is the answer unless lines compete, or pieces leave a surplus.
  while attempt > best.households {
    match fill(lines, stock, attempt, max_branches, may_mix) {
      :filled(batches) => best = Plan { households: attempt, batches }
      :short => {
        too_many = attempt
        is_most = true
      }
      :undecided => {
        too_many = attempt
        is_most = false
      }
    }

    attempt = best.households + (too_many - best.households) / 2
  }

  Count { plan: best, is_most }
}

fn ceiling(lines: [Line], stock: [Fraction], may_mix: Bool) -> Int {
  alone =
    lines.map(line => if may_mix { line.ceiling(stock) } else { plan_unmixed.reach(line, stock) })
  lowest = alone.filter_map(households => households.to_int()).min() else fail TooManyHouseholds {}
  if lowest == Int.max_value() { fail TooManyHouseholds {} }
  lowest
}

// Answers the many questions behind the limiting items and the purchases. A question that the
// solver can't decide is taken as short, which is safe but may be wrong, so that's remembered.
pub type Search { pub readonly max_branches: Int, pub readonly has_given_up: Bool = false }

pub fn Search.new(max_branches: Int = default_max_branches) -> Search { Search { max_branches } }

pub fn Search.give_up(edit self) { @has_given_up = true }

pub fn Search.can_fill(edit self, lines: [Line], stock: [Fraction], households: Int) -> Bool {
  claim if result { can_supply(lines, stock, households) }

  filling = fill(lines, stock, households, @max_branches, may_mix: true)
  if filling is :undecided { @give_up() }
  filling is :filled(_)
}

pub fn Search.most(edit self, lines: [Line], stock: [Fraction]) -> Int {
  counted = count(lines, stock, @max_branches)
  if not counted.is_most { @give_up() }
  counted.plan.households
}

fn fill(
  lines: [Line],
  stock: [Fraction],
  households: Int,
  max_branches: Int,
  may_mix: Bool,
) -> Filling {
  claim if result is :filled(batches) { Plan { households, batches }.keeps_the_rules(lines, stock) }

  filling = meet(lines, stock, same_demand(lines, households), max_branches, may_mix)
  if filling is :filled(batches) and not (Plan { households, batches }).is_sound(lines, stock) {
    panic("the solver's plan is sound")
  }

  filling
}

// Proposes batches, which the caller has to check once they're part of a plan.
pub fn meet(
  lines: [Line],
  stock: [Fraction],
  demand: Demand,
  max_branches: Int,
  may_mix: Bool = true,
) -> Filling {
  if lines.any(line => line.ceiling(stock).is_below(Fraction(demand[line.item]))) { return :short }

  var batches = List<Batch>(), is_decided = true
  for group in groups(lines) {
    match fill_group(group, stock, demand, max_branches, may_mix) {
      :filled(part) => batches.extend(part)
      :short => return :short
      :undecided => is_decided = false
    }
  }

  if is_decided { :filled(batches) } else { :undecided }
}

fn fill_group(
  lines: [Line],
  stock: [Fraction],
  demand: Demand,
  max_branches: Int,
  may_mix: Bool,
) -> Filling {
  if lines.all(line => not stock[line.item].is_below(line.need_for(demand[line.item]))) {
    return :filled(lines.map(line => Batch.of_own_item(line, demand[line.item])))
  }

  if not may_mix { return plan_unmixed.fill(lines, stock, demand, max_branches) }
  branched = fill_by_branching(lines, stock, demand, max_branches)

  // A search that's meant to be short doesn't go on to the methods for few mixes and for many.
  if branched is not :undecided or max_branches < default_max_branches { return branched }
  listed = plan_by_cuts.fill(lines, stock, demand)
  if listed is :undecided { plan_by_pricing.fill_by_halves(lines, stock, demand) } else { listed }
}

fn fill_by_branching(
  lines: [Line],
  stock: [Fraction],
  demand: Demand,
  max_branches: Int,
) -> Filling {
  if lines.all(line => plan_unmixed.is_exact(line)) {
    return plan_unmixed.fill(lines, stock, demand, max_branches)
  }

  // Mixed lines are more work to pack, so an unmixed plan is taken if there plainly is one.
  simple = plan_unmixed.fill(lines, stock, demand, min(max_branches, branches_before_mixing))
  if simple is :filled(_) { return simple }
  mixed = plan_by_pricing.fill(lines, stock, demand, max_branches)
  if mixed is not :undecided { return mixed }

  // That no unmixed plan exists says nothing about mixed ones.
  longer = plan_unmixed.fill(lines, stock, demand, max_branches)
  if longer is :filled(_) { longer } else { :undecided }
}
