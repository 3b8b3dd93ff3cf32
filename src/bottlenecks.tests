import ./model { Sample }

fn amounts(numbers: [Int]) -> List<Fraction> { numbers.map(number => Fraction(number)) }

fn plain_lines(count: Size) -> List<Line> {
  List.filled_by(count, item => Line(item, :count, Fraction(1)))
}

fn limiting_in_full(lines: [Line], stock: [Fraction], households: Int) -> List<ItemId> {
  var search = Search()
  named = limiting(lines, stock, households, edit search)
  expect not search.has_given_up
  named
}

test "every item in a tie is named" {
  expect limiting_in_full(plain_lines(3), amounts([4, 5, 4]), 5) == [0, 2]
}

test "lines that compete are all named, but not one that has another source" {
  var lines = plain_lines(4)
  for edit line in lines { line.allow(4, :count, Fraction(1)) }
  lines[1].allow(5, :count, Fraction(1))
  expect limiting_in_full(lines, amounts([4, 0, 4, 4, 1, 99]), 5) == [0, 2, 3]
}

test "the named lines do limit the count, and the others don't" (drawn: Sample) {
  set_time_limit(120s)
  sample = each(drawn, drawn.all_counted())
  held = sample.held()
  most = sample.most([0, 1, 2], held)
  named = limiting_in_full(sample.lines(), sample.stock(), most + 1)
  sample.expect_limiting(held, named.map(line => Int(line)))
}

test "a search that gives up says so, and the lines that it doesn't name can be filled" (
  drawn: Sample,
) {
  set_time_limit(120s)
  sample = each(drawn, drawn.all_counted())
  held = sample.held()
  most = sample.most([0, 1, 2], held)
  var search = Search(max_branches: each(0, 1))
  named = limiting(sample.lines(), sample.stock(), most + 1, edit search)

  rest = [0, 1, 2].filter(line => not named.has(line))
  expect not named.is_empty() and (rest.is_empty() or sample.most(rest, held) > most)
  expect search.has_given_up or named == limiting_in_full(sample.lines(), sample.stock(), most + 1)
}

test "a line that the search gave up on is named, though it may not limit" {
  // Either line could take 2 of either substitute, and the odd pieces make the search branch.
  var lines = plain_lines(3), hasty = Search(max_branches: 0)
  for at in 0..2 {
    for item in [3, 4] { lines[at].allow(item, :count, Fraction(2)) }
  }

  stock = amounts([0, 0, 1, 3, 7])
  expect limiting_in_full(lines, stock, 2) == [2]
  expect limiting(lines, stock, 2, edit hasty) == [0, 1, 2] and hasty.has_given_up
}
