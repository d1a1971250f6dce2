// Tells a subscriber what their coming dinners get from the lists that they've accepted, and when
// to buy it.
import json { Json }
import ./kitchen/chains { Plan }
import ./kitchen/menu { Menu, Night }
import ./kitchen/purchase_nights { ages_from }
import ./kitchen/shares { are_shortfalls, grams_served, served_ahead, shortfall, shortfalls }
import ./kitchen/supplies { Supply, is_lost, is_safe, is_supply_of, supplies }
import ./kitchen/week { Week }

// What one take gets from a shop. Its `night` is the one that it ages from, which may be before its
// dinner's. A top-up shows its dinner's.
pub data Purchase is Json { food: Text, grams: Int, night: Night, dinner: Text, top_up: Bool }

// The grams of a take that would be in the kitchen if I never went shopping. A line's own grams are
// shared out before its top-ups.
spec fn grams_at_home(menu: Menu, plan: Plan, at: Size) -> Int {
  draw = menu.draws.get(at) else return 0
  if plan.bought.has(at) { return 0 }

  stock = plan.stock.get(draw.portion) else return draw.grams
  min(draw.grams, max(stock.set_aside - stock.removed - served_ahead(menu, plan, at), 0))
}

// Whether someone who buys `shown` on its night has all of the take in time.
spec fn completes(menu: Menu, plan: Plan, at: Size, shown: Purchase) -> Bool {
  draw = menu.draws.get(at) else return false
  shown.food == menu.portions[draw.portion].food
    and shown.dinner == menu.dinners[draw.dinner].name
    and shown.grams + grams_at_home(menu, plan, at) == draw.grams
    and plan.night_of(draw.dinner) is some(night)
    and Int(shown.night) <= Int(night)
}

// The grams that a coming dinner gets of the take from a shop, if they're fit to eat.
spec fn grams_bought(week: Week, at: Size) -> Int {
  (menu, plan) = (week.menu, week.plan)
  draw = menu.draws.get(at) else return 0
  night = plan.night_of(draw.dinner) else return 0
  if Int(night) < week.next_night or not is_safe(menu, plan, at, night) { return 0 }
  max(draw.grams - shortfall(menu, plan, at) - grams_at_home(menu, plan, at), 0)
}

// Whether `shown` has those grams, on the night that they age from, or for a top-up on its
// dinner's.
spec fn is_entry_for(week: Week, at: Size, shown: Purchase) -> Bool {
  draw = week.menu.draws.get(at) else return false
  night = week.plan.night_of(draw.dinner) else return false
  shown.food == week.menu.portions[draw.portion].food
    and shown.dinner == week.menu.dinners[draw.dinner].name
    and shown.grams == grams_bought(week, at)
    and shown.top_up == not week.plan.bought.has(at)
    and Int(shown.night) == min(Int(week.plan.bought.get(at) else night), Int(night))
}

pub fn purchases(week: Week) -> List<Purchase> {
  // If I buy these on their nights, each coming dinner with no loss has all of its grams in time.
  claim every at, draw in week.menu.draws {
    if week.is_coming(week.plan, draw.dinner) and not is_lost(week.menu, week.plan, at) {
      grams_at_home(week.menu, week.plan, at) == draw.grams
        or any shown in result { completes(week.menu, week.plan, at, shown) }
    }
  }

  // Just the takes that get something from a shop have an entry, by night and in the menu's order.
  spec listed = week.plan.servings(week.menu).filter(((_, at)) => grams_bought(week, at) > 0)
  claim result.size == listed.size
  claim every line, (_, at) in listed { is_entry_for(week, at, result[line]) }

  (menu, plan) = (week.menu, week.plan)
  (supplied, short) = (supplies(menu, plan), shortfalls(menu, plan))
  grams = List.filled_by(menu.draws.size, at => from_a_shop(week, short, at, supplied[at]))
  takes = plan.servings(menu).filter(((_, at)) => grams[at] > 0)
  prove takes == listed
  takes.map(((night, at)) => entry(week, at, night, grams[at]))
}

fn from_a_shop(week: Week, short: [Int], at: Size, supply: Supply) -> Int {
  proved require are_shortfalls(week.menu, week.plan, short)
  proved require is_supply_of(week.menu, week.plan, at, supply)
  claim result == grams_bought(week, at)

  draw = week.menu.draws[at]
  night = week.plan.night_of(draw.dinner) else return 0
  if week.has_passed(night) { return 0 }
  if supply is :bought { return draw.grams }
  if supply is not :leftover(_) | :lost(:not_enough(_)) { return 0 }

  stock = week.plan.stock.get(draw.portion) else return 0
  ahead = grams_served(week.menu, week.plan, short, draw.portion, before: Int(night), line: at)
  own = max(stock.set_aside - stock.removed - ahead, 0)
  max(draw.grams - short[at] - own, 0)
}

fn entry(week: Week, at: Size, night: Night, grams: Int) -> Purchase {
  claim if week.plan.night_of(week.menu.draws[at].dinner) == some(night)
      and grams == grams_bought(week, at) {
    is_entry_for(week, at, result)
  }

  draw = week.menu.draws[at]
  Purchase {
    food: week.menu.food_of(draw),
    grams,
    night: ages_from(week.plan.bought.get(at) else night, night),
    dinner: week.menu.dinners[draw.dinner].name,
    top_up: not week.plan.bought.has(at),
  }
}
