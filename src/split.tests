import ./allocation
import ./fixtures { amounts, line_with_pieces }
import ./model { Alone, Sample }

fn order_for(lines: [Line], held: [Int], households: Int) -> Split {
  choose(lines, amounts(held), allocation.count(lines, amounts(held)).plan, households)
}

// Each mix of the first line, as its number of kits and then the amount of each source.
fn first_mixes(lines: [Line], batches: [Batch]) -> List<List<Int>> {
  batches.filter(batch => batch.line == 0).map(batch => {
    given = batch.amounts(lines[0]).map(amount => amount.to_int() else panic("it's whole"))
    [batch.households] + given
  })
}

fn mixes(lines: [Line], held: [Int], households: Int) -> List<List<Int>> {
  first_mixes(lines, order_for(lines, held, households).packed.batches)
}

fn pots(item: Int) -> Line { Line(item, :count, Fraction(1)) }

// How many of the order's kits get the line from that item alone.
fn kits_alone(split: Split, line: Int, item: Int) -> Alone {
  kits = split.packed.batches
    .filter(
      batch => batch.line == line and batch.portions.map(portion => portion.source.item) == [item]
    )
    .sum(batch => batch.households)
  Alone { line, item, kits }
}

// Whether the model can pack each line for `most` households, with that many kits of its own item.
fn Sample.allows_own(self, kits: [Int], most: Int) -> Bool {
  var held = @held()
  for line, own in kits { held[line] -= own * @needs[line] }
  held.all(portions => portions >= 0) and @can_pack_lines(held, kits.map(own => most - own))
}

// A kit is handed no piece that it could do without, and no more loose goods than it needs.
fn expect_nothing_to_spare(line: Line, batch: Batch) {
  given = fraction.total(batch.portions.map(portion => portion.amount.over(portion.source.rate)))
  surplus = given.minus(line.need)
  for portion in batch.portions {
    expect if portion.source.is_counted {
      surplus.times(portion.source.rate).is_below(Fraction(1))
    } else {
      surplus.is_zero()
    }
  }
}

fn preferring(item: ItemId, lines: [Line], held: [Int], households: Int) -> List<List<Int>> {
  counted = allocation.count(lines, amounts(held)).plan
  first_mixes(
    lines,
    choose(lines, amounts(held), counted, households, preferred: item).packed.batches,
  )
}

// These are in the order, and its last line can't have one more such kit.
fn Sample.expect_no_more(self, given: [Alone], households: Int, most: Int) {
  var more = copy given
  more[more.size - 1].kits += 1
  line = more[more.size - 1].line
  expect @can_pack_with(given, most)
  expect more.filter(alone => alone.line == line).sum(alone => alone.kits) > households
    or not @can_pack_with(more, most)
}

test "loose beans are kept for the cans that they complete" {
  lines = [line_with_pieces(500, [400])]
  expect mixes(lines, [10_000, 100], 10) == [[10, 100, 1]]
  expect order_for(lines, [10_000, 100], 10).left == amounts([9000, 90])
}

test "an order has no substitute if the rest can do without its own items" {
  lines = [line_with_pieces(500, [400]), pots(2)]
  expect mixes(lines, [10_000, 100, 90], 6) == [[6, 500, 0]]
}

test "a larger order still has as many kits of its own item as the rest allows" {
  lines = [line_with_pieces(500, [400]), pots(2)]
  expect mixes(lines, [10_000, 100, 90], 10) == [[6, 500, 0], [4, 100, 1]]
  expect mixes(lines, [100_000, 1000, 900], each(67, 100, 150, 900))[0] == [66, 500, 0]
}

test "what's too little for a whole kit still goes in before a substitute" {
  expect mixes([line_with_pieces(500, [400]), pots(2)], [250, 100, 9], 3)
    == [[2, 100, 1], [1, 0, 2]]

  var tuna = Line(0, :count, Fraction(5))
  tuna.allow(1, :count, Fraction(1, 2))
  expect mixes([tuna, pots(2)], [9, 100, 9], 4) == [[1, 5, 0], [1, 3, 1], [1, 1, 2], [1, 0, 3]]
}

test "like mixes are listed once, by their own item and then by each substitute" {
  line = line_with_pieces(500, [400, 100])
  given = [[0, 0, 5], [100, 0, 4], [0, 1, 1], [500, 0, 0], [100, 1, 0], [100, 0, 4]]
  batches = given.map(mix => Batch(line, 2, amounts(mix))) + [Batch(line, 0, amounts([0, 2, 0]))]
  expect first_mixes([line], listed(line, batches))
    == [[2, 500, 0, 0], [2, 100, 1, 0], [4, 100, 0, 4], [2, 0, 1, 1], [2, 0, 0, 5]]
}

test "an order lowers the count by its size, and has a substitute only if it must" (drawn: Sample) {
  set_time_limit(120s)
  sample = each(drawn, drawn.all_counted())
  (lines, stock) = (sample.lines(), sample.stock())
  most = sample.most([0, 1, 2], sample.held())
  counted = allocation.count(lines, stock).plan
  for households in 1..=most {
    split = choose(lines, stock, counted, households)
    expect allocation.count(lines, split.left).plan.households == most - households

    all_own = List.filled(3, households)
    own = List.filled_by(3, line => kits_alone(split, line, line).kits)
    expect (own == all_own) == sample.allows_own(all_own, most)

    // Nor could any line have had one more kit of just its own item.
    for line in 0..3 {
      var more = copy own
      more[line] += 1
      expect own[line] == households or not sample.allows_own(more, most)
    }

    for batch in split.packed.batches { expect_nothing_to_spare(lines[batch.line], batch) }
  }
}

test "an order is still made if every search gives up" (drawn: Sample, portions: [u16; 4]) {
  set_time_limit(120s)
  sample = each(drawn, drawn.all_counted())
  stock = List.filled_by(4, item => sample.amount(item, portions[item]))
  counted = allocation.count(sample.lines(), stock, Effort.brief(0)).plan
  if counted.households == 0 { return }
  households = each(1, counted.households.ceil_div(2), counted.households)
  preferred: ItemId? = each(none, 0, 3)
  split = choose(sample.lines(), stock, counted, households, Effort.brief(0), preferred)
  expect split.packed.households == households
}

test "a preferred substitute fills only the kits that the rest of the count can spare it for" {
  lines = [line_with_pieces(500, [400]), pots(2)]
  expect preferring(1, lines, [10_000, 100, 100], 10) == [[10, 100, 1]]
  expect preferring(1, lines, [10_000, 100, 96], 10) == [[2, 500, 0], [2, 100, 1], [6, 0, 2]]
  expect preferring(1, lines, [10_000, 100, 50], 10) == [[10, 0, 2]]
}

test "spare stock of a line's own item doesn't replace a preferred substitute" {
  lines = [line_with_pieces(500, [400, 100]), pots(3)]
  expect preferring(1, lines, [700, 4, 100, 5], 5)
    == [[1, 500, 0, 0], [1, 200, 0, 3], [2, 0, 2, 0], [1, 0, 0, 5]]
}

test "lines take all they can of a preferred substitute in turn, and then of their own items" (
  drawn: Sample,
) {
  set_time_limit(120s)
  sample = each(drawn, drawn.with_small_needs(), drawn.all_counted())
  (lines, stock) = (sample.lines(), sample.stock())
  most = sample.most([0, 1, 2], sample.held())
  counted = allocation.count(lines, stock).plan
  for item in 0..4 {
    for households in 1..=most {
      split = choose(lines, stock, counted, households, preferred: item)
      expect allocation.count(lines, split.left).plan.households == most - households
      for batch in split.packed.batches { expect_nothing_to_spare(lines[batch.line], batch) }

      var preferred = List<Alone>()
      for line in sample.lines_replaced_by(item) {
        preferred.push(kits_alone(split, line, item))
        sample.expect_no_more(preferred, households, most)
      }

      if preferred.all(alone => alone.kits == 0) {
        expect split == choose(lines, stock, counted, households)
      }

      own = List.filled_by(3, line => kits_alone(split, line, line))
      for line in 0..3 {
        others = own.filter(alone => alone.line != line)
        sample.expect_no_more(preferred + others + [own[line]], households, most)
      }
    }
  }
}
