import ./depot { Depot }
import ./fixtures { usual_day }
import ./rows { Rows }

// `rank` says when it's used: a lower one goes first. A lot that has none is too near its date.
table Expiry   | cell: Str    | rank: Int? {
  not_ever     | "never"      | 3
  far_off      | "9999-12-31" | 2
  march        | "2027-03"    | 1
  march_first  | "2027-03-01" | 1
  just_in_time | "2027-02-07" | 0
  a_day_short  | "2027-02-06" | none
}

type Few = Int where 0 <= it <= 3

data LotRow {
  is_soap: Bool,
  is_boxed: Bool,
  free: Few,
  reserved: Few,
  damaged: Few,
  expiry: Expiry,
}

fn depot_of(rows: [LotRow]) -> Depot {
  var stock = List<Text>()
  for lot, row in rows {
    item = if row.is_soap { "Soap" } else { "Pot" }
    unit = if row.is_boxed { "dozen" } else { "each" }
    quantity = row.free + row.reserved + row.damaged
    stock.push("{lot},{item},{quantity},{unit},{row.expiry.cell},{row.reserved},{row.damaged}")
  }

  Rows { kit: ["Soap,1,each", "Pot,1,each"], stock }.depot()
}

test "pulls match taking the piece that expires soonest, one at a time" (
  rows: List<LotRow>,
  pieces: Size,
) {
  // The lot of each usable bar of soap, in the order that they should go.
  var bars = List<Int>()
  for rank in 0..=3 {
    for lot, row in rows {
      if row.is_soap and row.expiry.rank == rank {
        bars.grow_by(row.free * if row.is_boxed { 12 } else { 1 }, lot)
      }
    }
  }

  wanted = pieces % (bars.size + 1)
  var expected = Map<Int, Int>()
  for lot in bars[..wanted] { expected.increment(lot) }

  day = usual_day()
  expect draw(depot_of(rows).holdings, 0, Fraction(wanted), day, 30)
    == expected.map((at, taken) => Pull { at, amount: Fraction(taken) })
}
