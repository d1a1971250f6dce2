// Buys a shopping list's items for one food together, in as few trips as keep it fresh enough.
// `itemized` is the plan from `with_items`, which buys each item for its own dinner's night.
import ./chains { Plan, arrives, contains, nights_before }
import ./history { Lot }
import ./items { is_first_wanted_on, is_list_of, is_wanted_on, listed }
import ./menu { Menu, Night }
import ./purchase_nights { rebuys_only_lost }
import ./replacements { is_added }
import ./shares { shortfall, trips_change_no_share }
import ./supplies { is_lost }
import ./top_ups { top_up }
import ./week { Week }

// Whether the plans differ only in that `sooner` has some purchases for earlier nights.
spec fn is_bought_sooner(plan: Plan, sooner: Plan) -> Bool {
  sooner.nights == plan.nights and sooner.stock == plan.stock and every at: Size {
    if plan.bought.get(at) is some(night) {
      sooner.bought.get(at) is some(trip) and Int(trip) <= Int(night)
    } else {
      not sooner.bought.has(at)
    }
  }
}

// Whether `plan` is `itemized`, with some of its items bought on a night that wants the same food.
pub spec fn is_on_trips(week: Week, itemized: Plan, plan: Plan) -> Bool {
  is_bought_sooner(itemized, plan) and every at: Size {
    plan.bought.get(at) == itemized.bought.get(at)
      or (week.menu.draws.get(at) is some(draw)
        and is_added(week, itemized, at)
        and plan.bought.get(at) is some(trip)
        and is_wanted_on(week, itemized, week.menu.portions[draw.portion].food, trip))
  }
}

// Whether `plan` is `itemized`, with each item bought on the soonest night that wants its food.
pub spec fn is_in_one_trip(week: Week, itemized: Plan, plan: Plan) -> Bool {
  is_on_trips(week, itemized, plan) and every at, draw in week.menu.draws {
    if is_added(week, itemized, at) {
      plan.bought.get(at) is some(trip)
        and is_first_wanted_on(week, itemized, week.menu.portions[draw.portion].food, trip)
    }
  }
}

pub spec fn is_bought_for_own_nights(week: Week, itemized: Plan) -> Bool {
  every at, draw in week.menu.draws {
    if is_added(week, itemized, at) {
      itemized.night_of(draw.dinner) is some(night)
        and Int(night) >= week.next_night
        and itemized.bought.get(at) == some(night)
    }
  }
}

data Trip { food: Text, night: Night }

// Whether the trips are in order, each is for an item's night, and no item comes before them all.
spec fn are_trips_for(
  week: Week,
  itemized: Plan,
  items: [(Night, Size)],
  done: Size,
  trips: [Trip],
) -> Bool {
  menu = week.menu
  (every trip in trips { is_wanted_on(week, itemized, trip.food, trip.night) })
    and (every later in 0..trips.size {
      every earlier in 0..later { Int(trips[earlier].night) <= Int(trips[later].night) }
    })
    and every line, (night, at) in items {
      if line >= done {
        every trip in trips { Int(trip.night) <= Int(night) }
      } else {
        menu.draws.get(at) is some(draw) and any trip in trips {
          trip.food == menu.portions[draw.portion].food and Int(trip.night) <= Int(night)
        }
      }
    }
}

// Each item joins the soonest trip for its food that it would keep from, or else begins one on its
// own night.
pub fn brought_forward(week: Week, itemized: Plan) -> Plan {
  proved require week.is_mended_by(itemized), is_bought_for_own_nights(week, itemized)
  claim week.is_mended_by(result) and is_on_trips(week, itemized, result)
  claim every other: Plan {
    if is_in_one_trip(week, itemized, other) and week.is_mended_by(other) {
      every at in 0..week.menu.draws.size { result.bought.get(at) == other.bought.get(at) }
    }
  }

  items = listed(week, itemized)
  var plan = copy itemized, trips = List<Trip>()
  for done, (night, at) in items {
    invariant week.is_mended_by(plan) and is_on_trips(week, itemized, plan)
    invariant are_trips_for(week, itemized, items, done, trips)
    invariant every line in done..items.size {
      plan.bought.get(items[line].1) == itemized.bought.get(items[line].1)
    }

    invariant every other: Plan {
      if is_in_one_trip(week, itemized, other) and week.is_mended_by(other) {
        is_bought_sooner(plan, other) and every line in 0..done {
          plan.bought.get(items[line].1) == other.bought.get(items[line].1)
        }
      }
    }

    food = week.menu.food_of(week.menu.draws[at])
    joined = trips.first_where(trip => trip.food == food and keeps_from(week, plan, at, trip.night))
    prove every first: Night {
      if is_first_wanted_on(week, itemized, food, first) {
        (first == night and not trips.any(trip => trip.food == food))
          or (trips.first_where(trip => trip.food == food) is some(trip) and trip.night == first)
      }
    } by {
      the_first_trip_is_soonest(week, itemized, items, done, trips, first)
    }

    prove every other: Plan {
      if is_in_one_trip(week, itemized, other)
          and week.is_mended_by(other)
          and plan.bought.has(at) {
        other.bought.get(at) == some(joined?.night else night)
      }
    }

    if joined is some(trip) {
      if plan.bought.has(at) { plan = bought_on(plan, at, trip.night) }
    } else {
      trips.push(Trip { food, night })
    }
  }

  plan
}

// Whether each coming dinner would still have all that it needs, with the item bought on `night`.
// A top-up is as old as its leftover, whenever it's bought.
fn keeps_from(week: Week, plan: Plan, at: Size, night: Night) -> Bool {
  proved require week.is_mended_by(plan)
  claim result == (not plan.bought.has(at) or week.is_mended_by(bought_on(plan, at, night)))
  claim every other: Plan {
    if is_bought_sooner(plan, other)
        and other.bought.get(at) == some(night)
        and week.is_mended_by(other) {
      result
    }
  }

  if not plan.bought.has(at) { return true }

  sooner = bought_on(plan, at, night)
  prove every other in 0..week.menu.draws.size {
    shortfall(week.menu, plan, other) == shortfall(week.menu, sooner, other)
  } by {
    trips_change_no_share(week.menu, plan, sooner, other)
  }

  prove every other: Plan {
    every draw in 0..week.menu.draws.size {
      if is_bought_sooner(sooner, other) and is_lost(week.menu, sooner, draw) {
        is_lost(week.menu, other, draw)
      }
    }
  } by {
    sooner_is_no_fresher(week.menu, sooner, other, draw)
  }

  week.next_missing(sooner) is none
}

fn bought_on(take plan: Plan, at: Size, night: Night) -> Plan {
  plan.bought[at] = night
  plan
}

proof fn the_first_trip_is_soonest(
  week: Week,
  itemized: Plan,
  items: [(Night, Size)],
  done: Size,
  trips: [Trip],
  first: Night,
) {
  require is_list_of(week, itemized, items),
    done < items.size,
    are_trips_for(week, itemized, items, done, trips)

  spec food = week.menu.portions[week.menu.draws[items[done].1].portion].food

  require is_first_wanted_on(week, itemized, food, first)

  claim (first == items[done].0 and not trips.any(trip => trip.food == food))
    or (trips.first_where(trip => trip.food == food) is some(trip) and trip.night == first)
}

// ## Why only freshness is at stake

pub proof fn trips_keep_the_items(week: Week, itemized: Plan, plan: Plan) {
  spec menu = week.menu

  require itemized.nights == week.plan.nights, rebuys_only_lost(menu, week.plan, itemized)
  require is_bought_for_own_nights(week, itemized),
    is_on_trips(week, itemized, plan),
    week.is_mended_by(plan)

  claim every at in 0..menu.draws.size {
    is_added(week, plan, at) == is_added(week, itemized, at)
      and top_up(week, plan, at) == top_up(week, itemized, at)
      and shortfall(menu, plan, at) == shortfall(menu, itemized, at)
  } by {
    trips_change_no_share(menu, itemized, plan, at)
    trips_change_no_share(
      menu,
      Plan { ..itemized, stock: week.plan.stock },
      Plan { ..plan, stock: week.plan.stock },
      at,
    )
  }
}

// Food that's bought sooner is never fresher, alone or in another dish.
proof fn sooner_is_no_fresher(menu: Menu, plan: Plan, sooner: Plan, at: Size) {
  require is_bought_sooner(plan, sooner), at < menu.draws.size
  decreases nights_before(menu, plan, at)
  claim arrives(menu, plan, at) == arrives(menu, sooner, at)
  claim every lot: Lot {
    if contains(menu, plan, at, lot) {
      any cooked_on: Night {
        Int(cooked_on) <= Int(lot.cooked_on)
          and contains(menu, sooner, at, Lot { ..lot, cooked_on })
      }
    }
  }

  claim if is_lost(menu, plan, at) { is_lost(menu, sooner, at) }

  prove every other in 0..menu.draws.size {
    shortfall(menu, plan, other) == shortfall(menu, sooner, other)
  } by {
    trips_change_no_share(menu, plan, sooner, other)
  }

  prove every earlier in 0..menu.draws.size {
    if nights_before(menu, plan, earlier) < nights_before(menu, plan, at) {
      arrives(menu, plan, earlier) == arrives(menu, sooner, earlier) and every lot: Lot {
        if contains(menu, plan, earlier, lot) {
          any cooked_on: Night {
            Int(cooked_on) <= Int(lot.cooked_on)
              and contains(menu, sooner, earlier, Lot { ..lot, cooked_on })
          }
        }
      }
    }
  } by {
    sooner_is_no_fresher(menu, plan, sooner, earlier)
  }
}
