// Mends a week by topping up the leftovers that are a little short, and buying fresh food in place
// of the other leftovers and purchases that are lost.
import ./chains { Plan, is_served_alike, nights_before }
import ./menu { Menu }
import ./shares { shortfall, shortfalls }
import ./supplies { is_lost }
import ./week { Week, keeps_purchases }

// Returns the week's plan with some draws bought, or bought again, and some portions topped up. The
// top-ups come last, since a draw that's bought whole frees its share.
pub fn with_shopping(week: Week) -> Plan {
  claim week.is_mended_by(result)
  claim result.nights == week.plan.nights and keeps_purchases(week.menu, week.plan, result)
  claim if week.is_mended_by(week.plan) { result == week.plan }

  // Each item is bought for its dinner's night, and none for a dinner that's skipped or has passed.
  claim every at, draw in week.menu.draws {
    if is_added(week, result, at) {
      result.night_of(draw.dinner) is some(night)
        and Int(night) >= week.next_night
        and result.bought.get(at) == some(night)
    }
  }

  // No item is needless: with any of them left off the list, a coming dinner is short.
  claim every other: Plan {
    every item, _ in result.bought {
      if is_added(week, result, item) and leaves_off(week, result, item, other) {
        not week.is_mended_by(other)
      }
    }
  }

  var plan = with_purchases(week)
  for at, grams in top_ups(week, plan) {
    if grams == 0 { continue }
    edit stock = plan.stock.get(week.menu.draws[at].portion)
      else panic("only a portion that has a report runs short")
    stock.topped_up += grams
  }

  plan
}

// The grams that a coming dinner would be short of with `plan`'s purchases, if nothing more were
// topped up.
pub spec fn top_up(week: Week, plan: Plan, at: Size) -> Int {
  if nights_before(week.menu, plan, at) < week.next_night { return 0 }
  shortfall(week.menu, Plan { ..plan, stock: week.plan.stock }, at)
}

pub fn top_ups(week: Week, plan: Plan) -> List<Int> {
  claim result.size == week.menu.draws.size
  claim every at in 0..result.size { result[at] == top_up(week, plan, at) }

  short = shortfalls(week.menu, Plan { ..plan, stock: week.plan.stock })
  List.filled_by(short.size, at => {
    if week.is_coming(plan, week.menu.draws[at].dinner) { short[at] } else { 0 }
  })
}

// Buys the soonest draw that's missing and then looks again, since that often mends the rest of the
// chain.
fn with_purchases(week: Week) -> Plan {
  var plan = week.plan
  while week.next_missing(plan) is some(at) {
    invariant every item: Size {
      if is_added(week, plan, item) { is_needed(week, plan, item) }
    }

    spec before = plan
    plan.bought[at] = plan.night_of(week.menu.draws[at].dinner)
      else panic("only a dinner that's cooked loses anything")
    proof soonest_loss_is_needed(week, before, at, plan)
  }

  plan
}

// Whether `plan` buys the draw, and the subscriber hasn't bought it for that night already.
pub spec fn is_added(week: Week, plan: Plan, at: Size) -> Bool {
  plan.bought.has(at) and plan.bought.get(at) != week.plan.bought.get(at)
}

// Whether `other` is `plan` with `item` left off its list, so that any earlier purchase stands.
pub spec fn leaves_off(week: Week, plan: Plan, item: Size, other: Plan) -> Bool {
  other.nights == plan.nights
    and other.bought.get(item) == week.plan.bought.get(item)
    and every at: Size { at == item or other.bought.get(at) == plan.bought.get(at) }
}

// ## Why no item is needless
// Each is lost when it's bought, and later ones are for that night or after, so they can't mend it.

// Whether no coming dinner before the item's is short, and the item is lost unless it's bought,
// whatever else is bought from its night on.
spec fn is_needed(week: Week, plan: Plan, item: Size) -> Bool {
  menu = week.menu
  night = nights_before(menu, plan, item)
  night >= week.next_night
    and (every at in 0..menu.draws.size {
      if week.next_night <= nights_before(menu, plan, at) < night { not is_lost(menu, plan, at) }
    })
    and every other: Plan {
      if agree_before(menu, plan, other, night)
          and other.bought.get(item) == week.plan.bought.get(item) {
        is_lost(menu, other, item)
      }
    }
}

spec fn agree_before(menu: Menu, plan: Plan, other: Plan, night: Int) -> Bool {
  plan.nights == other.nights and every at in 0..menu.draws.size {
    if nights_before(menu, plan, at) < night { plan.bought.get(at) == other.bought.get(at) }
  }
}

proof fn soonest_loss_is_needed(week: Week, before: Plan, lost: Size, after: Plan) {
  require leaves_off(week, after, lost, before), is_lost(week.menu, before, lost)

  spec menu = week.menu
  spec night = nights_before(menu, before, lost)

  require night >= week.next_night
  require every at in 0..menu.draws.size {
    if week.next_night <= nights_before(menu, before, at) < night { not is_lost(menu, before, at) }
  }

  claim is_needed(week, after, lost)
  claim every item: Size {
    if is_needed(week, before, item) { is_needed(week, after, item) }
  }

  prove every at in 0..menu.draws.size {
    if nights_before(menu, before, at) < night {
      is_lost(menu, before, at) == is_lost(menu, after, at)
    }
  } by {
    later_purchases_change_nothing(menu, before, after, at)
  }

  prove every other: Plan {
    if agree_before(menu, before, other, night)
        and other.bought.get(lost) == before.bought.get(lost) {
      is_lost(menu, other, lost)
    }
  } by {
    later_purchases_change_nothing(menu, before, other, lost)
  }
}

proof fn later_purchases_change_nothing(menu: Menu, plan: Plan, other: Plan, at: Size) {
  require agree_before(menu, plan, other, nights_before(menu, plan, at))
  require plan.bought.get(at) == other.bought.get(at)
  decreases nights_before(menu, plan, at)
  claim is_served_alike(menu, plan, other, at)

  prove every earlier in 0..menu.draws.size {
    if nights_before(menu, plan, earlier) < nights_before(menu, plan, at) {
      is_served_alike(menu, plan, other, earlier)
    }
  } by {
    later_purchases_change_nothing(menu, plan, other, earlier)
  }
}
