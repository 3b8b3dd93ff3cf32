// The units and places that an order's amounts are printed in.
import random
import server/scenarios
import ./allocation
import ./depot { Depot }
import ./depots { order_request }
import ./fixtures { usual_day }
import ./fraction { Fraction }
import ./kit { ItemId }
import ./order
import ./order_page
import ./printed { amount_in, standard_size, table_rows }
import ./rows { Rows, output_of }

// Reads an amount such as "1,250.5 lb" back, in grams, milliliters or pieces.
fn Depot.read_back(self, printed: Str, item: ItemId) -> Fraction {
  [number, unit] = printed.words().list() else panic("{printed} has two words")
  size = standard_size(unit)
    else @holdings.first_where(lot => lot.item == item and lot.unit.name == unit)?.unit.size
    else panic("{unit} is a pack")
  amount = amount_in(number).times(size)
  expect amount.is_positive()
  amount
}

fn expect_within_a_thousandth(printed: Fraction, exact: Fraction) {
  expect not exact.is_below(printed) and not printed.is_below(exact.times(Fraction(999, 1000)))
}

// From a millionth to a thousand, with few digits or many.
fn drawn_number(edit rng: random.Rng) -> Text {
  Fraction(1 + rng.below(999), 10.pow(rng.below(7))).rounded_down(6)
}

// One line, which a can nearly fills, and a loose substitute. Each lot is in a pack of its own.
fn drawn_rows(edit rng: random.Rng) -> Rows {
  standard: List<Text> = if rng.below(2) == 0 {
    ["mg", "g", "kg", "oz", "lb"]
  } else {
    ["ml", "l", "gal"]
  }

  [unit, other, base] =
    List.filled_by(3, _ => standard[rng.below(standard.size)]) else panic("there are three")
  need = 1 + rng.below(999)
  kit_unit = if rng.below(4) == 0 { "sack" } else { unit[..] }
  Rows {
    kit: ["Own,{Fraction(need, 100).rounded_down(2)},{kit_unit}"],
    packs: [
      "Own,sack,{drawn_number(edit rng)},{base}",
      "Loose,tub,{drawn_number(edit rng)},{base}",
    ],
    substitutes: [
      "Own,{Fraction(need * 100 - rng.below(100), 10_000).rounded_down(4)},{kit_unit},Can,1,each",
      "Own,{drawn_number(edit rng)},{unit},Loose,{drawn_number(edit rng)},{other}",
    ],
    stock: [
      "A,Own,{drawn_number(edit rng)},sack,2028-01,,",
      "B,Own,{rng.below(50)},{unit},never,,",
      "A,Loose,{rng.below(5000)},tub,never,,",
      "A,Can,{2 + rng.below(200)},each,never,,",
    ],
  }
}

test "an amount isn't rounded away in a large pack, and a dozen isn't a pack" {
  rows = Rows {
    kit: ["Water,0.004,pallet", "Soap,13,each", "Rice,10,lb"],
    packs: ["Water,pallet,1000,l", "Rice,sack,4.535923,kg"],
    stock: ["W,Water,9,pallet,never,,", "S,Soap,2000,dozen,never,,", "R,Rice,2000,sack,never,,"],
  }

  // The rice comes to a shade over 1,001 sacks.
  expect rows.printed_order(order_request(1001)) == """
    Packing order for 1,001 households on 2027-01-08

    Pull from stock
      Item   Lot  Expires  Take
      Water  W    never    4 pallet + 4 l
      Soap   S    never    13,013 each
      Rice   R    never    1,001 sack

    Put in each kit
      For    Kits     Give
      Water  1-1,001  Water 4 l
      Soap   1-1,001  Soap 13 each
      Rice   1-1,001  Rice 10 lb

    Afterwards the depot can fully supply 845 households.

    """
}

test "an item that's pulled for two lines is shown finely enough for the smaller share" {
  rows = Rows {
    kit: ["Flour,10,kg", "Starch,5,g"],
    stock: ["F,Flour,11,kg,never,,"],
    substitutes: ["Starch,1,g,Flour,1,g"],
  }

  expect rows.printed_order(order_request(1)).contains("  Flour  F    never    10,005 g\n")
}

test "a small part of a kit isn't shown as nothing" with scenarios {
  depot = Rows {
    kit: ["Beans,1,lb"],
    stock: ["B1,Beans,8,lb,never,,", "C1,Canned beans,1000,each,never,,"],
    substitutes: ["Beans,450,g,Canned beans,1,each"],
  }

  depot.install(() => {
    expect output_of("--pack 1000") == """
      Packing order for 1,000 households on 2027-01-08

      Pull from stock
        Item          Lot  Expires  Take
        Beans         B1   never    7.919 lb
        Canned beans  C1   never    1,000 each

      Put in each kit
        For    Kits     Give
        Beans  1-1,000  Beans 3.59 g + Canned beans 1 each

      Afterwards the depot can fully supply 0 households.

      """
    expect output_of("--pack 1").contains("  Beans         B1   never    3.59 g\n")
  })
}

test "an amount gets a third place, or is in g or ml, only if it needs that" with scenarios {
  depot = Rows {
    kit: ["Rice,1.5,lb", "Beans,1,lb", "Oil,0.5,l", "Flour,2,kg"],
    stock: [
      "R1,Rice,1500,lb,never,,",
      "P1,Pasta,2000,lb,never,,",
      "B1,Beans,8,lb,never,,",
      "C1,Canned beans,1000,each,never,,",
      "O1,Oil,27,l,never,,",
      "O2,Bottled oil,1000,each,never,,",
      "F1,Flour,400,sack,never,,",
    ],
    packs: ["Flour,sack,13,lb"],
    substitutes: [
      "Rice,1,lb,Pasta,1.25,lb",
      "Beans,450,g,Canned beans,1,each",
      "Oil,473,ml,Bottled oil,1,each",
    ],
  }

  depot.install(() => {
    expect output_of("--pack 3 --prefer pasta") == """
      Packing order for 3 households on 2027-01-08

      Pull from stock
        Item          Lot  Expires  Take
        Beans         B1   never    10.77 g
        Oil           O1   never    0.081 l
        Flour         F1   never    1 sack + 0.1 kg
        Pasta         P1   never    5.62 lb
        Canned beans  C1   never    3 each
        Bottled oil   O2   never    3 each

      Put in each kit
        For    Kits  Give
        Rice   1-3   Pasta 1.875 lb
        Beans  1-3   Beans 3.59 g + Canned beans 1 each
        Oil    1-3   Oil 27 ml + Bottled oil 1 each
        Flour  1-3   Flour 2 kg

      Afterwards the depot can fully supply 997 households.

      """
  })
}

test "as printed, no kit or pull is short by over a thousandth, and nothing shows as 0" (
  seed: u64,
) {
  set_time_limit(120s)
  var rng = random.new(seed)
  stocked = drawn_rows(edit rng).depot()
  (line, day) = (stocked.lines[0], usual_day())
  stock = stocked.usable(day, 30)

  // Now and then the loose goods fill more kits than an Int holds, which has to be refused.
  loose = line.sources.filter(source => not source.is_counted)
  fills = fraction.total(loose.map(source => stock[source.item].over(source.rate)))
  if not fills.over(line.need).is_below(Fraction(Int.max_value())) {
    expect order.prepare(stocked, order_request(1)) fails allocation.TooManyHouseholds {}
    return
  }

  most = allocation.count(stocked.lines, stock).plan.households
  packed = order.prepare(stocked, order_request(each(1, 1 + rng.below(most), most)))
  page = order_page.write(packed, stocked, day)
  pull_rows = table_rows(page, "Pull from stock").map(row => row[3])
  kit_rows = table_rows(page, "Put in each kit").map(row => row[2])

  pulled = packed.pulls.flat_map(item_pulls => item_pulls)
  expect pull_rows.size == pulled.size and kit_rows.size == packed.split.packed.batches.size
  for at, pull in pulled {
    item = stocked.holdings[pull.at].item
    parts = pull_rows[at].split_text(" + ").map(part => stocked.read_back(part, item))
    expect_within_a_thousandth(fraction.total(parts), pull.amount)
  }

  for at, batch in packed.split.packed.batches {
    var filled = Fraction(0)
    for index, part in kit_rows[at].split_text(" + ").list() {
      portion = batch.portions[index]
      printed = part.trim().trim_prefix(stocked.items[portion.source.item].name)
      given = stocked.read_back(printed, portion.source.item)
      expect_within_a_thousandth(given, portion.amount)
      filled = filled.plus(given.over(portion.source.rate))
    }

    expect not filled.is_below(line.need.times(Fraction(999, 1000)))
  }
}
