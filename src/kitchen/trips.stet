// Buys a shopping list's items for one food together, in as few trips as keep it fresh enough.
import ./chains { Plan }
import ./menu { Night }
import ./shopping { listed, with_shopping }
import ./week { Week }

data Trip { food: Text, night: Night }

// Returns the plan that accepting the list leads to. Each item joins the soonest trip for its food
// that it would keep from, or else begins one on its own night.
pub fn with_trips(week: Week) -> Plan {
  var plan = with_shopping(week), trips = List<Trip>()
  for (night, at) in listed(week, plan) {
    food = week.menu.food_of(week.menu.draws[at])
    joined = trips.first_where(trip => trip.food == food and keeps_from(week, plan, at, trip.night))
    if joined is some(trip) {
      if plan.bought.has(at) { plan.bought[at] = trip.night }
    } else {
      trips.push(Trip { food, night })
    }
  }

  plan
}

// Whether each coming dinner would still have all that it needs, with the item bought on `night`.
// A top-up is as old as its leftover, whenever it's bought.
fn keeps_from(week: Week, plan: Plan, at: Size, night: Night) -> Bool {
  if not plan.bought.has(at) { return true }

  var sooner = copy plan
  sooner.bought[at] = night
  week.next_missing(sooner) is none
}
