// Mends a week by cooking its dinners on other nights.
import ./chains { Plan }
import ./dead_ends { DeadEnds }
import ./menu { Menu, Night }
import ./shares { equal_plans_share_alike, shortfall }
import ./week { Week, fits }

// Whether each dinner comes after every dinner that it draws on. It no longer draws on one for an
// ingredient that was bought.
pub spec fn is_in_order(menu: Menu, plan: Plan) -> Bool {
  every at, draw in menu.draws {
    if plan.night_of(draw.dinner) is some(night) and not plan.bought.has(at) {
      plan.night_of(menu.portions[draw.portion].dinner) is some(source) and Int(source) < Int(night)
    }
  }
}

// Whether `plan` leaves alone the nights that have passed, and all that the subscriber has chosen,
// including how many dinners they cook.
pub spec fn respects(week: Week, plan: Plan) -> Bool {
  fits(week.menu, week.skipped, plan.nights)
    and plan.bought == week.plan.bought
    and plan.stock == week.plan.stock
    and plan.nights.count(night => night is not none)
      >= week.plan.nights.count(night => night is not none)
    and every dinner, before in week.plan.nights {
      if plan.nights[dinner] != before {
        not week.pinned.has(dinner)
          and (if before is some(night) { Int(night) >= week.next_night })
          and (if plan.nights[dinner] is some(night) { Int(night) >= week.next_night })
      }
    }
}

pub spec fn may_offer(week: Week, plan: Plan) -> Bool {
  is_in_order(week.menu, plan) and respects(week, plan) and week.is_mended_by(plan)
}

// How far an order is from the week as it stands. `nights` may be just the start of one.
pub spec data Distance { dropped: Int, changed: Int, days: Int }

pub spec fn distance(week: Week, nights: [Night?]) -> Distance {
  to = nights.last() else return Distance { dropped: 0, changed: 0, days: 0 }
  dinner = nights.size - 1
  others = distance(week, nights[..dinner])
  planned = week.menu.dinners.get(dinner) else return others
  from = week.plan.nights[dinner]
  if to == from { return others }

  night = to else return Distance { ..others, dropped: others.dropped + 1 }
  days = Int(night) - Int(from else planned.night)
  Distance { ..others, changed: others.changed + 1, days: others.days + max(days, -days) }
}

// The fewest dinners dropped, then the fewest changed, and then the fewest days.
pub spec fn Distance.is_at_most(self, other: Distance) -> Bool {
  if @dropped != other.dropped { return @dropped < other.dropped }
  if @changed != other.changed { return @changed < other.changed }
  @days <= other.days
}

// Returns the order that mends the week with the least upset, or none if no order mends it.
pub fn reordered(week: Week) -> Plan? {
  claim if result is some(plan) { may_offer(week, plan) }
  claim every other: Plan {
    if may_offer(week, other) {
      result is some(plan) and distance(week, plan.nights).is_at_most(distance(week, other.nights))
    }
  }

  var best: Best? = none, placed = List<Night?>()
  var dead_ends = DeadEnds(week.menu, week.plan.bought)
  search(week, edit placed, Upset {}, edit best, edit dead_ends)
  best?.plan
}

// The search's running count of a Distance. An earlier field outweighs all later ones.
data Upset { dinners_dropped: Int = 0, dinners_changed: Int = 0, days_moved: Int = 0 }
Upset is Ordered

// A dinner that comes back is measured from the night that its planner chose.
fn Upset.after_placing(self, week: Week, dinner: Size, to: Night?) -> Upset {
  from = week.plan.nights[dinner]
  if to == from { return self }

  night = to else return Upset { ..self, dinners_dropped: @dinners_dropped + 1 }
  days = (Int(night) - Int(from else week.menu.dinners[dinner].night)).abs()
  Upset { ..self, dinners_changed: @dinners_changed + 1, days_moved: @days_moved + days }
}

spec fn Upset.measures(self, week: Week, nights: [Night?]) -> Bool {
  distance(week, nights)
    == Distance { dropped: @dinners_dropped, changed: @dinners_changed, days: @days_moved }
}

data Best { plan: Plan, upset: Upset }

spec fn is_sound(week: Week, best: Best?) -> Bool {
  if best is some(found) {
    may_offer(week, found.plan) and found.upset.measures(week, found.plan.nights)
  }
}

// Whether `best` is as good as each order that may be offered and that starts with `placed`.
spec fn is_unbeaten(week: Week, best: Best?, placed: [Night?]) -> Bool {
  every other: Plan {
    if may_offer(week, other) and placed.is_prefix_of(other.nights) {
      is_as_good(week, best, other)
    }
  }
}

spec fn is_as_good(week: Week, best: Best?, other: Plan) -> Bool {
  best is some(found) and distance(week, found.plan.nights).is_at_most(distance(week, other.nights))
}

// Placing more dinners never lessens the upset, or brings back one that was left out.
proof fn placing_more_never_helps(week: Week, placed: [Night?], nights: [Night?]) {
  require placed.is_prefix_of(nights)
  claim distance(week, placed).is_at_most(distance(week, nights))
  claim placed.count(night => night is none) <= nights.count(night => night is none)

  if nights.size > placed.size {
    placing_more_never_helps(week, placed, nights[..nights.size - 1])
  }
}

// Tries each way to give nights to the dinners that come after those in `placed`. This only
// proposes orders, and `try_order` decides.
fn search(
  week: Week,
  edit placed: List<Night?>,
  upset: Upset,
  edit best: Best?,
  edit dead_ends: DeadEnds,
) {
  require placed.size <= week.menu.dinners.size
  decreases week.menu.dinners.size - placed.size
  proved require upset.measures(week, placed), is_sound(week, best), dead_ends.are_true_of(week)
  claim placed == old placed and is_sound(week, best) and dead_ends.are_true_of(week)
  claim if old best is some(earlier) { is_as_good(week, best, earlier.plan) }
  claim is_unbeaten(week, best, placed)

  prove every other: Plan {
    if may_offer(week, other) and placed.is_prefix_of(other.nights) {
      distance(week, placed).is_at_most(distance(week, other.nights))
        and count_left_out(placed) <= count_left_out(week.plan.nights)
    }
  } by {
    placing_more_never_helps(week, placed, other.nights)
  }

  if best is some(found) and found.upset <= upset { return }
  if count_left_out(placed) > count_left_out(week.plan.nights) { return }

  dinner = placed.size
  if dinner == week.menu.dinners.size {
    if try_order(week, placed, edit dead_ends) is some(plan) { best = Best { plan, upset } }
    return
  }

  for tried, night in choices {
    invariant placed == old placed and is_sound(week, best) and dead_ends.are_true_of(week)
    invariant if old best is some(earlier) { is_as_good(week, best, earlier.plan) }
    invariant every other: Plan {
      if may_offer(week, other)
          and placed.is_prefix_of(other.nights)
          and choices[..tried].has(other.nights[dinner]) {
        is_as_good(week, best, other)
      }
    }

    if not may_place(week, dinner, night) or (night is not none and placed.has(night)) { continue }
    placed.push(night)

    // allow(deep-input): it goes one level for each dinner, and a menu has at most seven.
    search(week, edit placed, upset.after_placing(week, dinner, night), edit best, edit dead_ends)
    _ = placed.pop()
  }
}

const choices: List<Night?> = Night.all.map(night => some(night)) + [none]

fn count_left_out(nights: [Night?]) -> Int { nights.count(night => night is none) }

fn may_place(week: Week, dinner: Size, to: Night?) -> Bool {
  from = week.plan.nights[dinner]
  if to == from { return true }
  if week.pinned.has(dinner) or (from is some(night) and week.has_passed(night)) { return false }
  not (to is some(night) and (week.has_passed(night) or week.skipped.has(night)))
}

fn try_order(week: Week, nights: [Night?], edit dead_ends: DeadEnds) -> Plan? {
  proved require dead_ends.are_true_of(week)
  claim dead_ends.are_true_of(week)
  claim if result is some(plan) { plan.nights == nights and may_offer(week, plan) }
  claim every other: Plan {
    if other.nights == nights and may_offer(week, other) { result is not none }
  }

  if dead_ends.rule_out(nights) { return none }

  plan = Plan { nights, bought: copy week.plan.bought, stock: copy week.plan.stock }
  prove every other: Plan {
    every at in 0..week.menu.draws.size {
      if other.nights == nights and may_offer(week, other) {
        shortfall(week.menu, plan, at) == shortfall(week.menu, other, at)
      }
    }
  } by {
    equal_plans_share_alike(week.menu, plan, other, at)
  }

  if not is_allowed(week, plan) or week.runs_short(plan) { return none }

  lost = week.next_missing(plan) else return plan
  dead_ends.add(week, plan, lost)
  none
}

fn is_allowed(week: Week, plan: Plan) -> Bool {
  proved require plan.bought == week.plan.bought, plan.stock == week.plan.stock
  claim result == (is_in_order(week.menu, plan) and respects(week, plan))

  has_sources_first(week.menu, plan)
    and fits(week.menu, week.skipped, plan.nights)
    and count_left_out(plan.nights) <= count_left_out(week.plan.nights)
    and every dinner, night in plan.nights { may_place(week, dinner, night) }
}

fn has_sources_first(menu: Menu, plan: Plan) -> Bool {
  claim result == is_in_order(menu, plan)

  for at, draw in menu.draws {
    night = plan.night_of(draw.dinner) else continue
    if plan.bought.has(at) { continue }
    source = plan.night_of(menu.source_of(draw)) else return false
    if Int(source) >= Int(night) { return false }
  }

  true
}
