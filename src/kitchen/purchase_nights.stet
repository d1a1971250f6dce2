// Which night bought food ages from, as its dinner moves and the days go by.
import ./chains { Plan, PurchaseNights, is_served_alike, nights_before }
import ./menu { Menu, Night }
import ./shares { shortfall, trips_change_no_share }
import ./supplies { is_lost }

// The night that a purchase keeps for good. That's its dinner's, once the dinner is on a night
// before the one that it was bought for, and that day has come.
pub spec fn kept_night(menu: Menu, plan: Plan, today: Int, at: Size) -> Night? {
  bought_for = try plan.bought.get(at)
  draw = menu.draws.get(at) else return bought_for
  night = plan.night_of(draw.dinner) else return bought_for
  if Int(night) < Int(bought_for) and Int(night) <= today { night } else { bought_for }
}

// Whether `after` has just the purchases of `plan`, each for the night that it keeps.
pub spec fn are_kept(menu: Menu, plan: Plan, today: Int, after: PurchaseNights) -> Bool {
  every at: Size { after.get(at) == kept_night(menu, plan, today, at) }
}

// Whether no dinner whose day has come has food that's dated later.
pub spec fn is_settled(menu: Menu, plan: Plan, today: Int) -> Bool {
  every at, draw in menu.draws {
    if plan.bought.get(at) is some(bought_for) and plan.night_of(draw.dinner) is some(night) {
      Int(bought_for) <= Int(night) or today < Int(night)
    }
  }
}

// Gives each purchase the night that it keeps.
pub fn settle(menu: Menu, edit plan: Plan, today: Int) {
  claim plan.nights == old plan.nights and identical(plan.stock, old plan.stock)
  claim are_kept(menu, old plan, today, plan.bought) and is_settled(menu, plan, today)
  claim if is_settled(menu, old plan, today) { identical(plan, old plan) }

  for at, draw in menu.draws {
    invariant every other: Size {
      plan.bought.get(other)
        == if other < at {
          kept_night(menu, old plan, today, other)
        } else {
          (old plan.bought).get(other)
        }
    }

    invariant if is_settled(menu, old plan, today) { identical(plan, old plan) }

    bought_for = plan.bought.get(at) else continue
    night = plan.night_of(draw.dinner) else continue
    if Int(night) < Int(bought_for) and Int(night) <= today { plan.bought[at] = night }
  }
}

// The food already counted from that night, so no dinner gains or loses by it until one is moved.
pub proof fn settling_changes_no_meal(menu: Menu, plan: Plan, settled: Plan, today: Int, at: Size) {
  require settled.nights == plan.nights, settled.stock == plan.stock
  require are_kept(menu, plan, today, settled.bought), at < menu.draws.size
  decreases nights_before(menu, plan, at)
  claim is_served_alike(menu, plan, settled, at)
  claim shortfall(menu, plan, at) == shortfall(menu, settled, at)
  claim is_lost(menu, plan, at) == is_lost(menu, settled, at)

  prove every other in 0..menu.draws.size {
    shortfall(menu, plan, other) == shortfall(menu, settled, other)
  } by {
    trips_change_no_share(menu, plan, settled, other)
  }

  prove every earlier in 0..menu.draws.size {
    if nights_before(menu, plan, earlier) < nights_before(menu, plan, at) {
      is_served_alike(menu, plan, settled, earlier)
    }
  } by {
    settling_changes_no_meal(menu, plan, settled, today, earlier)
  }
}
