// Decides which searches for a plan are tried, in what order and for how long.
import graph
import ./fraction { Fraction }
import ./kit { Line }
import ./plan { Batch, Demand, Filling }
import ./plan_by_cuts
import ./plan_by_pricing
import ./plan_unmixed

// The last resorts have limits of their own, which `max_branches` doesn't shorten.
pub table Methods | may_mix: Bool | has_last_resorts: Bool {
  unmixed_only    | false         | false
  no_last_resorts | true          | false
  everything      | true          | true
}

// How hard to try. Each search that branches gives up after `max_branches`.
pub data Effort { methods: Methods, max_branches: Int }

pub const full_effort = Effort { methods: :everything, max_branches: 2000 }

pub fn Effort.brief(max_branches: Int) -> Effort {
  Effort { methods: :no_last_resorts, max_branches }
}

// How long to look for an unmixed plan before trying mixes.
const branches_before_mixing = 32

// Splits the lines into groups that share no item, each of which can be filled by itself.
pub fn groups(lines: [Line]) -> List<List<Line>> {
  var linked = graph.UnionFind.new(), by_root = Map<Int, List<Line>>()
  for line in lines {
    for source in line.sources { _ = linked.union(line.item, source.item) }
  }

  for line in lines { by_root.get_or_insert(linked.find(line.item), []).push(line) }
  by_root.values()
}

// Proposes batches, which the caller has to check once they're part of a plan.
pub fn propose(lines: [Line], stock: [Fraction], demand: Demand, effort: Effort) -> Filling {
  if lines.any(line => line.ceiling(stock).is_below(Fraction(demand[line.item]))) { return :short }

  var batches = List<Batch>(), is_decided = true
  for group in groups(lines) {
    match search_in_turn(group, stock, demand, effort) {
      :filled(part) => batches.extend(part)
      :short => return :short
      :undecided => is_decided = false
    }
  }

  if is_decided { :filled(batches) } else { :undecided }
}

// This is the whole order of the searches. The first that decides gives the answer.
fn search_in_turn(lines: [Line], stock: [Fraction], demand: Demand, effort: Effort) -> Filling {
  Effort { methods, max_branches } = effort
  if lines.all(line => not stock[line.item].is_below(line.need_for(demand[line.item]))) {
    return :filled(lines.map(line => Batch.of_source(line, line.own_source(), demand[line.item])))
  }

  mixes_could_help = methods.may_mix and not lines.all(line => plan_unmixed.is_exact(line))
  if mixes_could_help {
    // Mixed lines are more work to pack, so an unmixed plan is taken if there plainly is one.
    plain = plan_unmixed.fill(lines, stock, demand, min(max_branches, branches_before_mixing))
    if plain is :filled(_) { return plain }

    priced = plan_by_pricing.fill_by_branching(lines, stock, demand, max_branches)
    if priced is not :undecided { return priced }

    rounded = plan_by_pricing.fill_by_rounding(lines, stock, demand)
    if rounded is not :undecided { return rounded }
  }

  // That no unmixed plan exists says nothing about mixed ones.
  unmixed = plan_unmixed.fill(lines, stock, demand, max_branches)
  if unmixed is :filled(_) or (unmixed is :short and not mixes_could_help) { return unmixed }

  // One last resort is for lines with few mixes, and the other for lines with many.
  if not methods.has_last_resorts { return :undecided }
  cut = plan_by_cuts.fill(lines, stock, demand)
  if cut is not :undecided { return cut }

  plan_by_pricing.fill_by_halves(lines, stock, demand)
}
