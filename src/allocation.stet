// Shares the stock among the kit's lines. Lines can compete for an item, so filling them one after
// another would undercount. The planner proposes a plan, and the plan's own check decides.
import ./fraction { Fraction }
import ./kit { Line }
import ./plan { Filling, Plan, can_supply, same_demand }
import ./plan_unmixed
import ./planner { Effort, full_effort }

// `is_most` is false if the search gave up before it had ruled out one more household.
pub data Count { plan: Plan, is_most: Bool }

pub type TooManyHouseholds {}

// Finds the most households whose kits can all be complete. `stock` has the usable amount of each
// item.
pub fn count(lines: [Line], stock: [Fraction], effort: Effort = full_effort) -> Count {
  require not lines.is_empty()
  claim if succeeds { result.plan.keeps_the_rules(lines, stock) }

  var counted = bisect(lines, stock, effort)

  // A search that gives up may have done so below what can be supplied without mixing.
  if not counted.is_most {
    simple = bisect(lines, stock, Effort { ..effort, methods: :unmixed_only }).plan
    if simple.households > counted.plan.households { counted.plan = simple }
  }

  if not counted.plan.is_sound(lines, stock) { panic("the count's plan is sound") }
  counted
}

fn bisect(lines: [Line], stock: [Fraction], effort: Effort) -> Count {
  var best = Plan { households: 0, batches: [] }, is_most = true
  var too_many = ceiling(lines, stock, effort) + 1
  var attempt = too_many - 1  // This is the answer unless lines compete, or pieces leave a surplus.
  while attempt > best.households {
    match checked_fill(lines, stock, attempt, effort) {
      :filled(batches) => best = Plan { households: attempt, batches }
      :short => {
        too_many = attempt
        is_most = true
      }
      :undecided => {
        too_many = attempt
        is_most = false
      }
    }

    attempt = best.households + (too_many - best.households) / 2
  }

  Count { plan: best, is_most }
}

fn ceiling(lines: [Line], stock: [Fraction], effort: Effort) -> Int {
  alone = lines.map(line => if effort.methods.may_mix {
    line.ceiling(stock)
  } else {
    plan_unmixed.reach(line, stock)
  })

  lowest = alone.filter_map(households => households.to_int()).min() else fail TooManyHouseholds {}
  if lowest == Int.max_value() { fail TooManyHouseholds {} }
  lowest
}

// Answers the many questions behind the limiting items and the purchases. A question that the
// solver can't decide is taken as short, which is safe but may be wrong, so that's remembered.
pub type Search { pub readonly effort: Effort, pub readonly has_given_up: Bool = false }

pub fn Search.new(effort: Effort = full_effort) -> Search { Search { effort } }

pub fn Search.give_up(edit self) { @has_given_up = true }

pub fn Search.can_fill(edit self, lines: [Line], stock: [Fraction], households: Int) -> Bool {
  claim if result { can_supply(lines, stock, households) }

  filling = checked_fill(lines, stock, households, @effort)
  if filling is :undecided { @give_up() }
  filling is :filled(_)
}

pub fn Search.most(edit self, lines: [Line], stock: [Fraction]) -> Int {
  counted = count(lines, stock, @effort)
  if not counted.is_most { @give_up() }
  counted.plan.households
}

fn checked_fill(lines: [Line], stock: [Fraction], households: Int, effort: Effort) -> Filling {
  claim if result is :filled(batches) { Plan { households, batches }.keeps_the_rules(lines, stock) }

  filling = planner.propose(lines, stock, same_demand(lines, households), effort)
  if filling is :filled(batches) and not (Plan { households, batches }).is_sound(lines, stock) {
    panic("the solver's plan is sound")
  }

  filling
}
