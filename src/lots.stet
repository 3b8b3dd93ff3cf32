// Decides how much of a lot counts as available on a given day.
import time
import ./rational { Rational }

// A number as the coordinator writes it.
pub type Number = Decimal(6)
pub type Quantity = Number where it >= 0
pub type Days = Int where it >= 0

pub spec fn value_of(number: Number) -> Rational {
  Rational { top: number.units, bottom: 10.power(Number.places) }
}

// The three quantities are in the lot's own unit, such as sacks.
pub data Lot {
  quantity: Quantity,
  reserved: Quantity = 0,
  damaged: Quantity = 0,
  expires: time.Date? = none,
}

pub data Breakdown { usable: Quantity, reserved: Quantity, damaged: Quantity, expiring: Quantity }

// What's neither reserved, damaged nor too nearly expired.
pub spec fn Lot.good_part(self, day: time.Date, min_days: Days) -> Number {
  if @expires is some(expires) and time.days_between(day, expires) < min_days { return 0 }
  if @reserved + @damaged >= @quantity { 0 } else { @quantity - @reserved - @damaged }
}

// Accounts for all of the lot. Nothing says whether the damaged packs are the reserved ones, so
// they're taken to be different packs, as far as the lot goes.
pub fn Lot.breakdown(self, day: time.Date, min_days: Days) -> Breakdown {
  claim result.usable + result.reserved + result.damaged + result.expiring == @quantity
  claim result.usable == @good_part(day, min_days)

  // Reserved, damaged or too nearly expired stock never counts.
  claim result.usable == 0 or result.usable + @reserved + @damaged <= @quantity
  claim if @expires is some(expires) and time.days_between(day, expires) < min_days {
    result.usable == 0
  }

  // All other stock does.
  claim if @expires is none or time.days_between(day, @expires else day) >= min_days {
    result.usable + @reserved + @damaged >= @quantity
  }

  damaged = min(@damaged, @quantity)
  reserved = min(@reserved, @quantity - damaged)
  free = @quantity - damaged - reserved
  if @expires is some(expires) and time.days_between(day, expires) < min_days {
    return Breakdown { usable: 0, reserved, damaged, expiring: free }
  }

  Breakdown { usable: free, reserved, damaged, expiring: 0 }
}

// Whatever margin is asked for, no family is given goods that are past their date.
pub proof fn expired_stock_never_counts(lot: Lot, day: time.Date, min_days: Days) {
  claim if lot.expires is some(expires) and expires < day {
    lot.breakdown(day, min_days).usable == 0
  }
}

// Stock that has stopped counting never comes back in a later month.
pub proof fn waiting_adds_nothing(lot: Lot, day: time.Date, later: time.Date, min_days: Days) {
  require day <= later
  claim lot.breakdown(later, min_days).usable <= lot.breakdown(day, min_days).usable
}
