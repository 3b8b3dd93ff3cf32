// Solves linear inequalities exactly, for unknowns that are 0 or more and may have to be whole. It
// uses the dual simplex method, and then branches on an unknown that isn't whole yet, or adds cuts.
import random
import ./fraction { Fraction }

// The solver leans toward a low total cost, but stops at the first solution that it finds.
pub data Unknown { cost: Fraction, is_whole: Bool } where not cost.is_negative()

// The sum of each unknown times its weight is at most `limit`.
pub data Inequality { weights: List<Fraction>, limit: Fraction }

pub type Outcome = solved(List<Fraction>) | impossible | undecided

// A row's variable equals `value`, less each weight times its column's variable.
data Row { variable: Int, value: Fraction, weights: List<Fraction> }

// Variables are numbered with the first unknowns first, then the slack of each inequality, and then
// any that are added later.
pub type Tableau {
  slacks: List<Int>,
  next_variable: Int,
  columns: List<Int>,
  costs: List<Fraction>,
  rows: List<Row>,
  bounds: List<Bound> = [],
}

// A branch rounds an unknown up or down, by an inequality whose slack is the variable `slack`.
data Bound { unknown: Int, is_up: Bool, slack: Int }

// A search that only goes deeper can creep along an edge one unit at a time, far from any solution.
// So after this many branches, it takes up the oldest one that's pending.
const dive_length = 32

pub fn next_branch<T>(edit pending: Deque<T>, branches: Int) -> T? {
  if branches % dive_length == 0 { pending.pop_front() } else { pending.pop_back() }
}

// Whole numbers can make the search exponential, so it gives up after `max_branches`. It always
// decides a problem that has no whole unknowns, or that has room to round them.
pub fn solve(unknowns: [Unknown], inequalities: [Inequality], max_branches: Int) -> Outcome {
  whole = List.filled_by(unknowns.size, at => at).filter(at => unknowns[at].is_whole)
  var pending = Deque<Tableau>(), branches = 0
  pending.push_back(Tableau(unknowns, inequalities))
  loop {
    var tableau = next_branch(edit pending, branches) else return :impossible
    if not tableau.make_feasible() { continue }

    unknown = tableau.unsettled(whole) else return :solved(tableau.solution())
    if branches == max_branches { return solve_by_rounding(unknowns, inequalities) }
    branches += 1
    pending.push_back(tableau.branch(unknown, is_up: false))
    pending.push_back(tableau.branch(unknown, is_up: true))
  }
}

// Solves in fractions, leaving each inequality enough room for the whole unknowns to be rounded
// down. That misses tight solutions, but the branching can lose its way even where there are many.
fn solve_by_rounding(unknowns: [Unknown], inequalities: [Inequality]) -> Outcome {
  var tighter = copy inequalities
  for edit inequality in tighter {
    for at, weight in inequality.weights {
      if unknowns[at].is_whole and weight.is_negative() {
        inequality.limit = inequality.limit.plus(weight)
      }
    }
  }

  var tableau = Tableau(unknowns, tighter)
  if not tableau.make_feasible() { return :undecided }
  var values = tableau.solution()
  for at, edit value in values {
    if unknowns[at].is_whole { value = value.floor() }
  }

  :solved(values)
}

// Each round makes the fractions longer, and more rounds than this have seldom helped.
const rounds_of_cuts = 3

// How well cuts work depends on the corner of the solutions that they're made at.
const corners_to_cut = 8

// Solves with no branching, by adding inequalities that every whole solution meets. Those see at
// once that an odd piece is always left over, where branching would try each place to leave it.
pub fn solve_by_cutting(unknowns: [Unknown], inequalities: [Inequality]) -> Outcome {
  var priced = copy unknowns, rng = random.new(0)
  for _ in 0..corners_to_cut {
    outcome = cut_at_cheapest_corner(priced, inequalities)
    if outcome is not :undecided { return outcome }

    // Any other costs lead to another corner. The seed is fixed, so the answer is the same each
    // time.
    for edit unknown in priced { unknown.cost = Fraction(rng.below(10)) }
  }

  :undecided
}

fn cut_at_cheapest_corner(unknowns: [Unknown], inequalities: [Inequality]) -> Outcome {
  var whole = List.filled_by(unknowns.size, at => at).filter(at => unknowns[at].is_whole)
  var tableau = Tableau(unknowns, inequalities)
  for at, inequality in inequalities {
    if inequality.has_whole_slack(unknowns) { whole.push(tableau.slacks[at]) }
  }

  first_cut = tableau.next_variable
  for round in 0..=rounds_of_cuts {
    if not tableau.make_feasible() { return :impossible }
    if tableau.unsettled(whole) is none { return :solved(tableau.solution()) }
    if round == rounds_of_cuts { break }

    // A cut that has a row no longer binds.
    tableau.rows.retain(row => row.variable < first_cut)
    for row in copy tableau.rows {
      if whole.has(row.variable) and not row.value.is_whole() { tableau.cut(row, whole) }
    }
  }

  :undecided
}

fn Inequality.has_whole_slack(self, unknowns: [Unknown]) -> Bool {
  for at, weight in @weights {
    if not weight.is_zero() and not (weight.is_whole() and unknowns[at].is_whole) { return false }
  }

  @limit.is_whole()
}

// Adds Gomory's mixed-integer cut for a row whose variable has to be whole, and isn't. To make it
// so, the columns have to take it `down` or `up` to a whole number. Each counts for the part of
// either way that it goes, and those parts have to add up to 1 at least.
fn Tableau.cut(edit self, row: Row, whole: [Int]) {
  down = row.value.minus(row.value.floor())
  up = Fraction(1).minus(down)
  weights = List.filled_by(row.weights.size, column => {
    weight = row.weights[column]
    part = if whole.has(@columns[column]) {
      weight.minus(weight.floor()).over(down).min(weight.ceil().minus(weight).over(up))
    } else {
      weight.over(down).max(weight.negated().over(up))
    }

    part.negated()
  })

  @rows.push(Row { variable: @next_variable, value: Fraction(-1), weights })
  @next_variable += 1
}

pub fn Tableau.new(unknowns: [Unknown], inequalities: [Inequality]) -> Tableau {
  Tableau {
    slacks: List.filled_by(inequalities.size, at => unknowns.size + at),
    next_variable: unknowns.size + inequalities.size,
    columns: List.filled_by(unknowns.size, at => at),
    costs: unknowns.map(unknown => unknown.cost),
    rows: List.filled_by(inequalities.size, at => Row {
      variable: unknowns.size + at,
      value: inequalities[at].limit,
      weights: inequalities[at].weights,
    }),
  }
}

// Those that it was made with, and not any that a branch or a cut has added.
pub fn Tableau.inequality_count(self) -> Size { @slacks.size }

pub fn Tableau.value_of(self, unknown: Int) -> Fraction {
  @rows.first_where(row => row.variable == unknown)?.value else Fraction(0)
}

// Picks one of these unknowns that isn't whole. They take turns, so that the search doesn't creep.
pub fn Tableau.unsettled(self, unknowns: [Int]) -> Int? {
  @rows
    .filter_map(row => if row.value.is_whole() { none } else { row.variable })
    .filter(variable => unknowns.has(variable))
    .min_by(unknown => @bounds.count(bound => bound.unknown == unknown))
}

pub fn Tableau.branch(self, unknown: Int, is_up: Bool) -> Tableau {
  row = @rows.first_where(row => row.variable == unknown) else panic("what isn't whole has a row")
  slack = @next_variable

  // The new bound is tighter than these. Keeping their rows would slow a deep search.
  looser = Set.of(
    @bounds
      .filter(bound => bound.unknown == unknown and bound.is_up == is_up)
      .map(bound => bound.slack)
  )
  var rows = @rows.filter(kept => not looser.has(kept.variable))
  if is_up {
    rows.push(Row {
      variable: slack,
      value: row.value.minus(row.value.ceil()),
      weights: row.weights,
    })
  } else {
    weights = row.weights.map(weight => weight.negated())
    rows.push(Row { variable: slack, value: row.value.floor().minus(row.value), weights })
  }

  bounds = @bounds + [Bound { unknown, is_up, slack }]
  Tableau {
    slacks: @slacks,
    next_variable: slack + 1,
    columns: @columns,
    costs: @costs,
    rows,
    bounds,
  }
}

fn Tableau.solution(self) -> List<Fraction> {
  var values = List.filled(@columns.size, Fraction(0))
  for row in @rows {
    if row.variable < values.size { values[row.variable] = row.value }
  }

  values
}

// Returns false if not even fractions can meet the inequalities. Both choices go to the lowest
// variable (Bland's rule), which keeps the pivots from cycling.
pub fn Tableau.make_feasible(edit self) -> Bool {
  loop {
    row = @negative_row() else return true
    column = @entering_column(@rows[row]) else return false
    @pivot(row, column)
  }
}

fn Tableau.negative_row(self) -> Int? {
  row = try @rows.find_min_by(row => (not row.value.is_negative(), row.variable))
  if @rows[row].value.is_negative() { row } else { none }
}

// Says why make_feasible returned false, by a price for each inequality. A new unknown can only
// help if its weights, at these prices, add up to less than 0.
pub fn Tableau.prices(self) -> List<Fraction> {
  row = @rows[@negative_row() else panic("it isn't feasible")]
  @slacks.map(slack => if @columns.find(slack) is some(column) {
    row.weights[column]
  } else {
    Fraction(if slack == row.variable { 1 } else { 0 })
  })
}

// Adds an unknown that has these weights in the first inequalities, and none in the rest. Returns
// its number.
pub fn Tableau.add_unknown(edit self, weights: [Fraction]) -> Int {
  var cost = Fraction(0), added = List.filled(@rows.size, Fraction(0))
  for inequality, weight in weights {
    if weight.is_zero() { continue }
    slack = @slacks[inequality]
    if @columns.find(slack) is some(column) {
      cost = cost.plus(@costs[column].times(weight))
      for at, row in @rows {
        added[at] = added[at].plus(row.weights[column].times(weight))
      }
    } else {
      at = @rows.find_where(row => row.variable == slack)
        else panic("a slack has a row or a column")
      added[at] = added[at].plus(weight)
    }
  }

  for at, edit row in @rows { row.weights.push(added[at]) }

  // The method allows no negative cost. Raising one changes only which solution it leans toward.
  @costs.push(cost.max(Fraction(0)))
  @columns.push(@next_variable)
  @next_variable += 1
  @next_variable - 1
}

// Finds the column that raises the row at the least cost.
fn Tableau.entering_column(self, row: Row) -> Int? {
  var best: (Int, Fraction)? = none
  for column, weight in row.weights {
    if not weight.is_negative() { continue }
    price = @costs[column].over(weight.negated())
    if best is some((rival, rival_price)) {
      if rival_price.is_below(price) { continue }
      if rival_price == price and @columns[rival] < @columns[column] { continue }
    }

    best = (column, price)
  }

  best?.0
}

fn Tableau.pivot(edit self, at: Int, column: Int) {
  leaving = @rows[at]
  scale = Fraction(1).over(leaving.weights[column])
  var weights =
    leaving.weights.map(weight => if weight.is_zero() { weight } else { weight.times(scale) })
  weights[column] = scale
  entering = Row { variable: @columns[column], value: leaving.value.times(scale), weights }
  @columns[column] = leaving.variable

  for other, edit row in @rows {
    if other == at or row.weights[column].is_zero() { continue }
    row.value = row.value.minus(row.weights[column].times(entering.value))
    eliminate(edit row.weights, column, entering.weights)
  }

  eliminate(edit @costs, column, entering.weights)
  @rows[at] = entering
}

// Rewrites `weights` without the variable that was in `column`, whose own row is now `entering`.
fn eliminate(edit weights: [Fraction], column: Int, entering: [Fraction]) {
  factor = replace(edit weights[column], Fraction(0))
  for at, weight in entering {
    if not weight.is_zero() { weights[at] = weights[at].minus(factor.times(weight)) }
  }
}
