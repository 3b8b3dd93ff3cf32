import ./fixtures { amounts }
import ./model { Sample }
import ./plan { Plan, same_demand }

test "what the search by cuts decides agrees with packing the kits one by one" (drawn: Sample) {
  set_time_limit(120s)
  sample = each(drawn, drawn.all_counted())
  (lines, stock) = (sample.lines(), sample.stock())
  most = sample.most([0, 1, 2], sample.held())
  for households in 0..=most + 1 {
    match fill(lines, stock, same_demand(lines, households)) {
      :filled(batches) => expect (Plan { households, batches }).is_sound(lines, stock)
      :short => expect households > most
      :undecided => {}
    }
  }
}

test "a line that shares loose goods pours just its own part of them" {
  var lines = List.filled_by(2, item => Line(item, :weight, Fraction(500)))
  lines[0].allow(2, :weight, Fraction(1))
  lines[0].allow(3, :weight, Fraction(1))
  lines[0].allow(4, :count, Fraction(1, 400))
  lines[1].allow(2, :weight, Fraction(1))
  stock = amounts([0, 0, 5000, 1000, 10])
  :filled(batches) = fill(lines, stock, same_demand(lines, 10)) else panic("there's enough")
  expect (Plan { households: 10, batches }).is_sound(lines, stock)
  expect fill(lines, stock, same_demand(lines, 11)) == :short
}

test "a line with too many mixes is left undecided" {
  var line = Line(0, :count, Fraction(each(max_mixes, 1_000_000_000)))
  line.allow(1, :count, Fraction(1))
  stock = List.filled(2, Fraction(1_000_000_000))
  expect fill([line], stock, same_demand([line], 1)) == :undecided
}
