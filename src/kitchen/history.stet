// What the foods in a leftover have been through.
import ./menu { Limits, Night }

// One food in a leftover, such as the chicken in a broth. `portion` says which food it is.
pub data Lot { portion: Size, limits: Limits, cooked_on: Night, reheats: Size }

pub fn Lot.age_on(self, night: Night) -> Int { Int(night) - Int(@cooked_on) }

// The last night on which it may be eaten, counting from 0 for Monday. That may be after the week.
pub fn Lot.use_by(self) -> Int { Int(@cooked_on) + @limits.keep_days }

pub fn Lot.reheats_left(self) -> Int { @limits.max_reheats - @reheats }

// A leftover is only as good as the worst food in it, so this keeps the worst by each measure. A
// list of them all would multiply at each dinner that takes several leftovers.
pub data History { oldest: Lot, most_reheated: Lot, first_to_expire: Lot, least_reheatable: Lot }

// Whether the history is at least as bad as `lot`, by every measure.
pub spec fn History.covers(self, lot: Lot) -> Bool {
  Int(@oldest.cooked_on) <= Int(lot.cooked_on)
    and @most_reheated.reheats >= lot.reheats
    and @first_to_expire.use_by() <= lot.use_by()
    and @least_reheatable.reheats_left() <= lot.reheats_left()
}

pub spec fn History.names(self, lot: Lot) -> Bool {
  lot == @oldest or lot == @most_reheated or lot == @first_to_expire or lot == @least_reheatable
}

pub fn History.of_only(lot: Lot) -> History {
  History { oldest: lot, most_reheated: lot, first_to_expire: lot, least_reheatable: lot }
}

pub fn History.mixed_with(self, other: History) -> History {
  // Mixing resets nothing, and makes nothing up.
  claim every lot: Lot {
    if @covers(lot) or other.covers(lot) { result.covers(lot) }
  }

  claim every lot: Lot {
    if result.names(lot) { @names(lot) or other.names(lot) }
  }

  History {
    oldest: lower(@oldest, other.oldest, lot => Int(lot.cooked_on)),
    most_reheated: lower(@most_reheated, other.most_reheated, lot => -lot.reheats),
    first_to_expire: lower(@first_to_expire, other.first_to_expire, lot => lot.use_by()),
    least_reheatable: lower(@least_reheatable, other.least_reheatable, lot => lot.reheats_left()),
  }
}

fn lower(a: Lot, b: Lot, measure: fn(Lot) -> Int) -> Lot {
  if measure(a) <= measure(b) { a } else { b }
}

pub fn Lot.reheated(self) -> Lot { Lot { ..self, reheats: @reheats + 1 } }

pub fn History.reheated(self) -> History {
  History {
    oldest: @oldest.reheated(),
    most_reheated: @most_reheated.reheated(),
    first_to_expire: @first_to_expire.reheated(),
    least_reheatable: @least_reheatable.reheated(),
  }
}

// These are negative once a food in it is past its limit.
pub fn History.days_left(self, night: Night) -> Int { @first_to_expire.use_by() - Int(night) }
pub fn History.reheats_left(self) -> Int { @least_reheatable.reheats_left() }
