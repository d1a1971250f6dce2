// Tells a subscriber what their coming dinners get from the lists that they've accepted, and when
// to buy it.
import ./kitchen/chains { Plan }
import ./kitchen/menu { Menu }
import ./kitchen/shares { served_ahead }
import ./kitchen/supplies { is_lost }
import ./kitchen/week { Week }
import ./offers { Purchase }

// The grams of a take that would be in the kitchen if I never went shopping.
spec fn grams_at_home(menu: Menu, plan: Plan, at: Size) -> Int {
  draw = menu.draws.get(at) else return 0
  if plan.bought.has(at) { return 0 }

  stock = plan.stock.get(draw.portion) else return draw.grams
  min(draw.grams, max(stock.set_aside - stock.removed - served_ahead(menu, plan, at), 0))
}

// Whether someone who buys `shown` on its night has all of the take in time.
spec fn completes(menu: Menu, plan: Plan, at: Size, shown: Purchase) -> Bool {
  draw = menu.draws.get(at) else return false
  shown.food == menu.portions[draw.portion].food
    and shown.dinner == menu.dinners[draw.dinner].name
    and shown.grams + grams_at_home(menu, plan, at) == draw.grams
    and plan.night_of(draw.dinner) is some(night)
    and Int(shown.night) <= Int(night)
}

pub fn purchases(week: Week) -> List<Purchase> {
  // If I buy these on their nights, each coming dinner with no loss has all of its grams in time.
  claim every at, draw in week.menu.draws {
    if week.is_coming(week.plan, draw.dinner) and not is_lost(week.menu, week.plan, at) {
      grams_at_home(week.menu, week.plan, at) == draw.grams
        or any shown in result { completes(week.menu, week.plan, at, shown) }
    }
  }

  []
}
