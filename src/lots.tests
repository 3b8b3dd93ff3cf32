import ./fixtures { date }

fn usable(lot: Lot, day: Str, min_days: Days) -> Number {
  lot.breakdown(date(day), min_days).usable
}

test "reserved and damaged packs are set apart" {
  expect Lot { quantity: 10, reserved: 3, damaged: 0.5 }.breakdown(date("2027-01-07"), 30)
    == Breakdown { usable: 6.5, reserved: 3, damaged: 0.5, expiring: 0 }
}

test "a lot that's both reserved and damaged is set apart once" {
  expect Lot { quantity: 10, reserved: 10, damaged: 8 }.breakdown(date("2027-01-07"), 30)
    == Breakdown { usable: 0, reserved: 2, damaged: 8, expiring: 0 }
}

test "a lot counts through the last day on which it has enough days left" {
  lot = Lot { quantity: 10, expires: date("2028-03-01") }
  expect usable(lot, "2028-01-31", 30) == 10
  expect usable(lot, "2028-02-01", 30) == 0
  expect usable(lot, "2028-03-01", 0) == 10
  expect usable(lot, "2028-03-02", 0) == 0
}

test "dates and margins at the ends of their ranges" {
  lot = Lot { quantity: 10, expires: date("9999-12-31") }
  expect usable(lot, "2027-01-07", 30) == 10
  expect usable(lot, "2027-01-07", Int.max_value()) == 0
  expect usable(Lot { quantity: 10 }, "9999-12-31", Int.max_value()) == 10
}
