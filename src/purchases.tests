import random
import ./kitchen/model

// Cooks the week with only what's been set aside, and returns the grams that each take gets.
fn without_shopping(week: Week) -> List<Int?> {
  var plan = copy week.plan
  for _, edit stock in plan.stock {
    stock.removed = min(stock.removed, stock.set_aside)
    stock.topped_up = 0
  }

  model.share_out(week.menu, plan)
}

test "in a plain kitchen, purchases are just what coming dinners would lack without any shopping" {
  has_reports = each(false, true)
  var rng = random.new(13), whole = 0, topped_up = 0
  for _ in 0..10_000 {
    week = model.any_week(edit rng, 2 + rng.below(6), has_reports)
    (menu, plan) = (week.menu, week.plan)
    (got, at_home) = (model.share_out(menu, plan), without_shopping(week))

    var expected = List<Purchase>()
    for (night, at) in plan.servings(menu) {
      if model.has_passed(week, night) or not model.is_fit_to_eat(menu, plan, at) { continue }

      draw = menu.draws[at]
      (food, dinner) = (Text(menu.food_of(draw)), menu.dinners[draw.dinner].name)
      if plan.bought.get(at) is some(trip) {
        first = if Int(trip) < Int(night) { trip } else { night }
        expected.push(Purchase { food, grams: draw.grams, night: first, dinner, top_up: false })
        whole += 1
      } else if got[at] is some(all) and at_home[at] is some(own) and all > own {
        expected.push(Purchase { food, grams: all - own, night, dinner, top_up: true })
        topped_up += 1
      }
    }

    expect purchases(week) == expected
  }

  expect whole >= 100 and (topped_up >= 100) == has_reports
}
