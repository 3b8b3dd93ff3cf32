// What the report says when a search gives up, and then depots on which none may.
import random
import ./allocation { Search }
import ./depot { Depot }
import ./depots { cups, report_request, tangled }
import ./fixtures { usual_day }
import ./planner { Effort }
import ./printed { table_rows }
import ./report { Request, write }
import ./rows { Rows, counted_lots }

const doubt = "The substitutes are too tangled to be sure of the limiting items."

// What the table of kit items says that the first could serve with its substitutes.
fn first_alone(text: Str) -> Text { table_rows(text, "Households that each")[0][4] }

fn tangled_depot(sheets: Int, tarps: Int, pots: Int) -> Depot {
  var rows = tangled(sheets, tarps)
  rows.kit.push("Pot,1,each")
  rows.stock += counted_lots([("Pot", pots)])
  rows.depot()
}

const lentil_stock = [1137, 1534, 4297, 2718, 3790, 1769]

fn lentil_depot(held: [Int]) -> Depot {
  Rows {
    kit: ["Lentils,4,lb", "Tuna,5,each", "Sardines,4,each"],
    stock: [
      "A,Lentils,{held[0]},lb,never,,",
      "A,Tuna,{held[1]},each,never,,",
      "A,Sardines,{held[2]},each,never,,",
      "A,Beans,{held[3]},lb,never,,",
      "A,Canned beans,{held[4]},each,never,,",
      "A,Canned pork,{held[5]},each,never,,",
    ],
    substitutes: [
      "Lentils,1,lb,Beans,1,lb",
      "Lentils,1,lb,Canned beans,3,each",
      "Tuna,2,each,Sardines,3,each",
      "Tuna,2,each,Canned pork,1,each",
      "Sardines,3,each,Canned pork,1,each",
      "Sardines,1,each,Canned beans,2,each",
    ],
  }.depot()
}

const fish_stock = [269, 2925, 2807, 71, 6335, 91]

fn fish_depot(held: [Int]) -> Depot {
  names = ["Sardines", "Tuna", "Pork", "Sausage", "Mackerel", "Ham"]
  Rows {
    kit: ["Sardines,3,each", "Tuna,5,each"],
    stock: counted_lots(List.filled_by(6, at => (names[at], held[at]))),
    substitutes: [
      "Sardines,2,each,Pork,1,each", "Sardines,1,each,Sausage,4,each",
      "Tuna,5,each,Mackerel,4,each", "Tuna,4,each,Ham,1,each", "Tuna,4,each,Pork,2,each",
      "Tuna,1,each,Sardines,1,each",
    ],
  }.depot()
}

test "a count that's certain doesn't hide a doubt about what limits it" {
  hasty = write(tangled_depot(1, 2, 0), Request { ..report_request(), effort: Effort.brief(0) })
  expect hasty.starts_with(
    "On 2027-01-08 the depot can fully supply 0 households.\nLimited by: Blanket, Mat, Pot\n"
  )
  expect hasty.contains(doubt)

  full = write(tangled_depot(1, 2, 0), report_request())
  expect full.contains("Limited by: Pot\n") and not full.contains("tangled")
}

test "each month's count says so if the search gave up" {
  hasty = write(tangled_depot(1, 6, 9), Request {
    ..report_request(),
    months: 1,
    effort: Effort.brief(0),
  })

  expect hasty.contains("2027-02-08  at least 1  Blanket, Mat\n") and hasty.contains(doubt)
}

test "nothing is bought for fewer households than were counted, though their search gives up" {
  depot = Rows {
    kit: ["Cup,1,each", "Pot,1,each", "Bowl,2,each"],
    stock: counted_lots([("Cup", 9), ("Pot", 5), ("Bowl", 7)]),
    substitutes: ["Bowl,2,each,Cup,1,each", "Pot,2,each,Bowl,1,each"],
  }.depot()

  var search = Search(Effort.brief(0))
  expect not search.can_fill(depot.lines, depot.usable(usual_day(), 30), 5)

  hasty = write(depot, Request { ..report_request(), target: 5, effort: Effort.brief(0) })
  expect hasty.contains("fully supply 6 households.")
  expect hasty.contains("Nothing has to be bought to supply 5 households.")
}

test "nothing is bought for a target that the stock meets, though the count gave up below it" {
  depot = Rows {
    kit: ["Cup,1,each", "Pot,2,each", "Bowl,2,each"],
    stock: counted_lots([("Cup", 5), ("Pot", 4), ("Bowl", 2)]),
    substitutes: ["Pot,2,each,Cup,1,each", "Bowl,3,each,Pot,1,each"],
  }.depot()

  hasty = write(depot, Request { ..report_request(), target: 3, effort: Effort.brief(0) })
  expect hasty.contains("fully supply at least 1 household.")
  expect hasty.contains("Nothing has to be bought to supply 3 households.")
}

test "what a line could serve alone says so if the search gave up" {
  depot = cups().depot()
  expect first_alone(write(depot, Request { ..report_request(), effort: Effort.brief(0) }))
    == "at least 4"
  expect first_alone(write(depot, report_request())) == "5"
}

test "one line may have stock for more households than can be counted" {
  for (replaced, alone) in [
    (5000, "20,000,000,000,000,000,000"),
    (4000, "at least 10,000,000,000,000,000,000"),
  ] {
    depot = Rows {
      kit: ["Salt,5000,g", "Pot,1,each"],
      packs: ["Can,ship,20000000000,each"],
      stock: ["A,Can,1000000000,ship,never,,", "A,Pot,3,each,never,,"],
      substitutes: ["Salt,{replaced},g,Can,1,each"],
    }.depot()

    text = write(depot, Request { ..report_request(), target: 3 })
    expect text.contains("fully supply 3 households") and first_alone(text) == alone
  }
}

test "a tangled depot isn't told to buy for households that it can plainly supply" {
  set_time_limit(120s)
  depot = Rows {
    kit: ["Rice,3,kg", "Tuna,3,each", "Beans,3,kg"],
    stock: [
      "A,Rice,36600,kg,never,,", "A,Tuna,36773,each,never,,", "A,Beans,1687,kg,never,,",
      "A,Soup,14813,each,never,,", "A,Stew,10786,each,never,,", "A,Ham,7697,each,never,,",
    ],
    substitutes: [
      "Rice,1,kg,Beans,1.25,kg", "Rice,1,kg,Soup,3,each", "Rice,1,kg,Stew,2,each",
      "Rice,1,kg,Ham,2,each", "Tuna,1,each,Beans,1.5,kg", "Tuna,1,each,Soup,2,each",
      "Tuna,2,each,Stew,1,each", "Tuna,1,each,Ham,1,each", "Beans,0.5,kg,Rice,1,kg",
      "Beans,0.4,kg,Tuna,2,each", "Beans,1,kg,Soup,2,each", "Beans,0.4,kg,Stew,2,each",
      "Beans,0.4,kg,Ham,1,each",
    ],
  }.depot()

  // The stock is enough for 8,012.
  expect write(depot, Request { ..report_request(), months: 0, target: 8000 })
    .contains("Nothing has to be bought to supply 8,000 households.")
}

test "a kit of lentils, tuna and sardines has a certain count" {
  set_time_limit(120s)
  text = write(lentil_depot(lentil_stock), report_request())
  expect text.starts_with("On 2027-01-08 the depot can fully supply 1,118 households.\n")
  expect not text.contains("tangled") and not text.contains("at least")
}

test "a kit of sardines and tuna has no doubt about what limits it" {
  set_time_limit(120s)
  text = write(fish_depot(fish_stock), report_request())
  expect text.contains("fully supply 1,546 households.\nLimited by: Sardines\n")
  expect not text.contains("tangled") and not text.contains("at least")
}

test "the lentil kit has no doubt even with stock that the cheapest cuts don't settle" {
  set_time_limit(120s)
  held = each([592, 1307, 8174, 2869, 4578, 1000], [1039, 2778, 8589, 1944, 753, 1063])
  expect not write(lentil_depot(held), report_request()).contains("tangled")
}

test "the lentil and fish kits get a certain report with any stock from none to double" {
  set_time_limit(120s)
  var rng = random.new(u64(each(0..150)))

  // One amount in four is next to none.
  held = (lentil_stock[..] + fish_stock[..]).map(usual => {
    rng.below(if rng.below(4) == 0 { 4 } else { 2 * usual + 1 })
  })

  for depot in [lentil_depot(held[..6]), fish_depot(held[6..])] {
    text = write(depot, report_request())
    expect not text.contains("tangled") and not text.contains("at least")
  }
}

test "a small depot whose lines compete, but need no mixing, gets a certain report" {
  set_time_limit(120s)
  depot = Rows {
    kit: ["Tuna,6,each", "Ham,5,each", "Soup,2,each", "Egg,3,each"],
    stock: [
      "A,Tuna,29,each,never,,", "A,Ham,29,each,never,,", "A,Soup,3560,each,never,,",
      "A,Egg,4195,each,never,,", "A,Pork,3645,each,never,,", "A,Beans,4106,lb,never,,",
    ],
    substitutes: [
      "Tuna,1,each,Ham,1,each", "Ham,5,each,Pork,1,each", "Egg,3,each,Tuna,1,each",
      "Egg,3,each,Pork,1,each", "Ham,5,each,Tuna,1,each", "Ham,5,each,Beans,3,lb",
      "Ham,1,each,Soup,1,each", "Tuna,1,each,Pork,1,each", "Egg,1,each,Ham,1,each",
      "Soup,2,each,Tuna,1,each",
    ],
  }.depot()

  text = write(depot, report_request())
  expect text.contains("fully supply 617 households.") and not text.contains("tangled")
}
