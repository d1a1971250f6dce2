// Adds up a shopping list: how much of each food to buy, and when.
import ./chains { Plan }
import ./menu { Night }
import ./shopping { listed, top_ups }
import ./week { Week }

pub data Total { food: Text, grams: Int, night: Night }

// Returns what it takes to go from the week's plan to `plan`, in the order of the list's items.
pub fn totals(week: Week, plan: Plan) -> List<Total> {
  topped_up = top_ups(week, plan)
  var found = List<Total>()
  for (own_night, at) in listed(week, plan) {
    draw = week.menu.draws[at]
    food = week.menu.food_of(draw)
    grams = if plan.bought.has(at) { draw.grams } else { topped_up[at] }

    // A top-up has no night in the plan, and goes on its food's first trip.
    night =
      plan.bought.get(at) else found.first_where(total => total.food == food)?.night else own_night
    if found.find_where(total => total.food == food and total.night == night) is some(line) {
      found[line].grams += grams
    } else {
      found.push(Total { food, grams, night })
    }
  }

  found
}
