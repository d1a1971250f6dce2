// Mends a week by a shopping list. replacements.stet and top_ups.stet find what has to be bought,
// items.stet lists that, trips.stet says when to buy it, and totals.stet adds it up.
import ./chains { Plan }
import ./items { with_items }
import ./purchase_nights { rebuys_only_lost }
import ./replacements { is_added }
import ./shares { shortfall }
import ./top_ups { is_topped_up, top_up }
import ./trips { brought_forward, is_in_one_trip, is_on_trips, trips_keep_the_items }
import ./week { Week }

// Returns the plan that accepting the list leads to.
pub fn with_shopping_list(week: Week) -> Plan {
  claim week.is_mended_by(result)
  claim result.nights == week.plan.nights and rebuys_only_lost(week.menu, week.plan, result)

  // It has just the items of `with_items`, and changes only the nights that they're bought for.
  spec itemized = with_items(week)
  claim is_on_trips(week, itemized, result)
  claim every at in 0..week.menu.draws.size {
    is_added(week, result, at) == is_added(week, itemized, at)
      and top_up(week, result, at) == top_up(week, itemized, at)
      and shortfall(week.menu, result, at) == shortfall(week.menu, itemized, at)
  }

  claim is_topped_up(week, result, week.menu.draws.size, result.stock)

  // Nobody is sent shopping on a night that has passed, or after the dinner that it's for.
  claim every at, draw in week.menu.draws {
    if is_added(week, result, at) {
      result.night_of(draw.dinner) is some(night)
        and result.bought.get(at) is some(trip)
        and week.next_night <= Int(trip) <= Int(night)
    }
  }

  // Each food takes one trip, on the soonest of its nights, unless a dinner would then lose out.
  claim every other: Plan {
    if is_in_one_trip(week, itemized, other) and week.is_mended_by(other) {
      every at in 0..week.menu.draws.size { result.bought.get(at) == other.bought.get(at) }
    }
  }

  plan = brought_forward(week, with_items(week))
  proof trips_keep_the_items(week, itemized, plan)
  plan
}
