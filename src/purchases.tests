import ./fixtures { amounts, tangled_lines }
import ./model { Sample }
import ./planner { Effort }

type PackSize = Int where 1 <= it <= 3
type Target = Int where 1 <= it <= 4

fn offers(sizes: [Int]) -> List<Offer> {
  List.filled_by(sizes.size, item => Offer { item, pack_size: Fraction(sizes[item]) })
}

fn offers_in_portions(sample: Sample, sizes: [Int]) -> List<Offer> {
  List.filled_by(sizes.size, item => Offer { item, pack_size: sample.amount(item, sizes[item]) })
}

fn packs(list: [Purchase]) -> List<(Int, Int)> {
  list.map(purchase => (Int(purchase.offer.item), purchase.packs.to_int() else panic("it's whole")))
}

fn list_in_full(
  lines: [Line],
  stock: [Fraction],
  on_offer: [Offer],
  households: Int,
) -> List<Purchase> {
  var search = Search()
  list = shopping_list(lines, stock, on_offer, households, edit search)
  expect not search.has_given_up
  list
}

fn steps_in_full(
  lines: [Line],
  stock: [Fraction],
  on_offer: [Offer],
  current: Int,
  max_steps: Int,
) -> List<Step> {
  var search = Search()
  found = steps(lines, stock, on_offer, current, max_steps, edit search)
  expect not search.has_given_up
  found
}

test "a list reaches its target with no pack to spare" (
  drawn: Sample,
  pack_sizes: [PackSize; 3],
  target: Target,
) {
  set_time_limit(120s)
  sample = each(drawn, drawn.all_counted())
  sizes = pack_sizes.map(size => Int(size))
  list = list_in_full(sample.lines(), sample.stock(), offers_in_portions(sample, sizes), target)
  sample.expect_just_enough(sample.held(), sizes, packs(list), target)
}

test "donated substitutes are used, but none is bought" {
  var lines = List.filled_by(2, item => Line(item, :weight, Fraction(1)))
  lines[0].allow(1, :weight, Fraction(2))
  expect packs(list_in_full(lines, amounts([0, 0]), offers([1, 1]), 10)) == [(0, 10), (1, 10)]
  expect packs(list_in_full(lines, amounts([0, 16]), offers([1, 1]), 10)) == [(0, 7)]
  expect packs(list_in_full(lines, amounts([0, 16]), offers([5, 1]), 10)) == [(0, 2)]
  expect list_in_full(lines, amounts([0, 30]), offers([1, 1]), 10).is_empty()
}

test "each step is reached, none is skipped, and the first goes as far as one short line could" (
  drawn: Sample,
  pack_sizes: [PackSize; 3],
) {
  set_time_limit(120s)
  sample = each(drawn, drawn.all_counted()).with_small_needs()
  sizes = pack_sizes.map(size => Int(size))
  current = sample.most([0, 1, 2], sample.held())
  found =
    steps_in_full(sample.lines(), sample.stock(), offers_in_portions(sample, sizes), current, 9)

  var reached = current
  for step in found {
    expect step.households > reached
    sample.expect_just_enough(sample.held(), sizes, packs(step.list), step.households)
    reached = step.households
  }

  sample.expect_no_list_skipped(sample.held(), found.map(step => step.households))
  short = [0, 1, 2].filter(line => sample.portions[line] < sample.needs[line] * (current + 1))
  best = short.map(line => sample.most([(line + 1) % 3, (line + 2) % 3], sample.held())).max()
  if best is some(households) and households > current {
    expect found[0].households == households and found[0].list.size == 1
  }
}

test "items that tie are bought together, until the next one runs out" {
  lines = List.filled_by(4, item => Line(item, :count, Fraction(2)))
  found = steps_in_full(lines, amounts([20, 8, 9, 30]), offers([1, 1, 5, 1]), 4, 9)
  expect found.map(step => (step.households, packs(step.list)))
    == [(10, [(1, 12), (2, 3)]), (15, [(0, 10), (1, 22), (2, 5)])]
}

test "the item that's short is bought, and not the one that stands in for it" {
  var lines = List.filled_by(2, item => Line(item, :weight, Fraction(1)))
  lines[0].allow(1, :weight, Fraction(3, 2))
  found = steps_in_full(lines, amounts([50, 100]), offers([1, 1]), 70, 9)
  expect found.map(step => (step.households, packs(step.list))) == [(100, [(0, 50)])]
}

test "a search that gives up says so, and its list is still enough" (
  drawn: Sample,
  pack_sizes: [PackSize; 3],
  target: Target,
) {
  set_time_limit(120s)
  sample = each(drawn, drawn.all_counted())
  sizes = pack_sizes.map(size => Int(size))
  on_offer = offers_in_portions(sample, sizes)
  var search = Search(Effort.brief(each(0, 1)))
  list = shopping_list(sample.lines(), sample.stock(), on_offer, target, edit search)

  expect sample.can_pack(model.held_after(sample.held(), sizes, packs(list)), target)
  expect search.has_given_up
    or list == list_in_full(sample.lines(), sample.stock(), on_offer, target)
}

test "a search that gives up says so, and each step is still reached" (
  drawn: Sample,
  pack_sizes: [PackSize; 3],
) {
  set_time_limit(120s)
  sample = each(drawn, drawn.all_counted()).with_small_needs()
  sizes = pack_sizes.map(size => Int(size))
  on_offer = offers_in_portions(sample, sizes)
  var search = Search(Effort.brief(each(0, 1)))
  current = search.most(sample.lines(), sample.stock())
  found = steps(sample.lines(), sample.stock(), on_offer, current, 9, edit search)

  var reached = current
  for step in found {
    expect step.households > reached
    expect sample.can_pack(
      model.held_after(sample.held(), sizes, packs(step.list)),
      step.households,
    )
    reached = step.households
  }

  expect search.has_given_up
    or found == steps_in_full(sample.lines(), sample.stock(), on_offer, current, 9)
}

test "a search that gives up may buy what isn't needed" {
  stock = amounts([0, 0, 1, 4])
  var hasty = Search(Effort.brief(0))
  expect list_in_full(tangled_lines(), stock, offers([1, 1]), 2).is_empty()
  expect packs(shopping_list(tangled_lines(), stock, offers([1, 1]), 2, edit hasty))
    == [(0, 3), (1, 4)]
  expect hasty.has_given_up
}
