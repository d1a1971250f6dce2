// Which night bought food ages from, as its dinner moves and the days go by.
//
// It ages from the night that it was bought for, or from its dinner's while that's earlier. Once
// that day has come, the purchase keeps the earlier night for good.
import ./chains { Plan, is_served_alike, nights_before }
import ./menu { Menu, Night }
import ./shares { shortfall, trips_change_no_share }
import ./supplies { is_lost }

// Each draw that's bought whole, with the night that it was bought for or the one that it has kept.
pub type PurchaseNights = Map<Size, Night>

// The night that a purchase ages from, while its dinner is on `night`.
pub fn ages_from(bought_for: Night, night: Night) -> Night {
  claim Int(result) == min(Int(bought_for), Int(night))

  if Int(night) < Int(bought_for) { night } else { bought_for }
}

// Each of the plan's purchases with the night that it ages from, whether or not it keeps that yet.
pub fn nights_aged_from(menu: Menu, plan: Plan) -> PurchaseNights {
  var nights = copy plan.bought
  for at, draw in menu.draws {
    edit bought_for = nights.get(at) else continue
    bought_for = ages_from(bought_for, plan.night_of(draw.dinner) else continue)
  }

  nights
}

// Gives each purchase the night that it keeps.
pub fn settle(menu: Menu, edit plan: Plan, today: Int) {
  claim plan.nights == old plan.nights and identical(plan.stock, old plan.stock)
  claim are_kept_nights(menu, old plan, today, plan.bought) and is_settled(menu, plan, today)
  claim if is_settled(menu, old plan, today) { identical(plan, old plan) }

  for at, draw in menu.draws {
    invariant every other: Size {
      plan.bought.get(other)
        == if other < at {
          kept_night(menu, old plan, today, other)
        } else {
          (old plan.bought).get(other)
        }
    }

    invariant if is_settled(menu, old plan, today) { identical(plan, old plan) }

    bought_for = plan.bought.get(at) else continue
    night = plan.night_of(draw.dinner) else continue
    earliest = ages_from(bought_for, night)
    if earliest != bought_for and Int(night) <= today { plan.bought[at] = earliest }
  }
}

// ## The rule
// Each definition after this one applies it, or checks it from another side. Until a night is kept,
// `contains` in chains.stet says what the food ages from.

// The night that a purchase keeps for good. That's its dinner's, once the dinner is on a night
// before the one that it was bought for, and that day has come.
pub spec fn kept_night(menu: Menu, plan: Plan, today: Int, at: Size) -> Night? {
  bought_for = try plan.bought.get(at)
  draw = menu.draws.get(at) else return bought_for
  night = plan.night_of(draw.dinner) else return bought_for
  if Int(night) < Int(bought_for) and Int(night) <= today { night } else { bought_for }
}

// ## The rule, for all of a plan's purchases

// Whether `after` has just the purchases of `plan`, each for the night that it keeps.
pub spec fn are_kept_nights(menu: Menu, plan: Plan, today: Int, after: PurchaseNights) -> Bool {
  every at: Size { after.get(at) == kept_night(menu, plan, today, at) }
}

// Whether each purchase already has the night that it keeps, as in every Week. Then no dinner whose
// day has come has food that's dated later.
pub spec fn is_settled(menu: Menu, plan: Plan, today: Int) -> Bool {
  every at, draw in menu.draws {
    if plan.bought.get(at) is some(bought_for) and plan.night_of(draw.dinner) is some(night) {
      Int(bought_for) <= Int(night) or today < Int(night)
    }
  }
}

// ## What a change to a week may do
// Week claims both of these for each of its methods.

// Whether each purchase in `before` has the night that it keeps under `after`'s dinners. Only one
// that was lost may differ, since a list buys that again.
pub spec fn follows_kept_nights(menu: Menu, today: Int, before: Plan, after: Plan) -> Bool {
  every at, _ in before.bought {
    after.bought.has(at)
      and (is_lost(menu, before, at)
        or after.bought.get(at)
          == kept_night(menu, Plan { ..after, bought: before.bought }, today, at))
  }
}

// The harm that the rule is against, which is rule 8 in NOTES.md. It doesn't use `kept_night`, so
// that the two can't share a mistake.
//
// Once a dinner's day has come, the food that I bought for it is dated no later than that day,
// wherever the dinner goes next. No purchase gets a later date unless it's lost and bought again.
pub spec fn makes_nothing_younger(menu: Menu, today: Int, before: Plan, after: Plan) -> Bool {
  every at, draw in menu.draws {
    if before.bought.get(at) is some(was) and not is_lost(menu, before, at) {
      after.bought.get(at) is some(now)
        and Int(now) <= Int(was)
        and if before.night_of(draw.dinner) is some(night) and Int(night) <= today {
          Int(now) <= Int(night)
        }
    }
  }
}

// ## Steps toward that

// Whether `after` has each of the purchases in `before`, for the same night unless it was lost. An
// offer's plan has to, and `settle` does the rest when that's adopted.
pub spec fn rebuys_only_lost(menu: Menu, before: Plan, after: Plan) -> Bool {
  every at, night in before.bought {
    after.bought.get(at) is some(now) and (now == night or is_lost(menu, before, at))
  }
}

// The food already counted from that night, so no dinner gains or loses by it until one is moved.
pub proof fn settling_changes_no_meal(menu: Menu, plan: Plan, settled: Plan, today: Int, at: Size) {
  require settled.nights == plan.nights, settled.stock == plan.stock
  require are_kept_nights(menu, plan, today, settled.bought), at < menu.draws.size
  decreases nights_before(menu, plan, at)
  claim is_served_alike(menu, plan, settled, at)
  claim shortfall(menu, plan, at) == shortfall(menu, settled, at)
  claim is_lost(menu, plan, at) == is_lost(menu, settled, at)

  prove every other in 0..menu.draws.size {
    shortfall(menu, plan, other) == shortfall(menu, settled, other)
  } by {
    trips_change_no_share(menu, plan, settled, other)
  }

  prove every earlier in 0..menu.draws.size {
    if nights_before(menu, plan, earlier) < nights_before(menu, plan, at) {
      is_served_alike(menu, plan, settled, earlier)
    }
  } by {
    settling_changes_no_meal(menu, plan, settled, today, earlier)
  }
}
