import random
import ./menu { Draw, Limits, Menu }
import ./model
import ./samples { risotto, roast_week, taco_week, with_chicken }
import ./stock { Stock }

test "buying the soup's chicken also saves the risotto" {
  var week = Week.begin(roast_week(), today: 0)
  week.skip(:monday)
  expect with_items(week).bought.keys() == [0]
}

test "the soonest loss is bought first, wherever the menu lists it" {
  var week = Week.begin(Menu { ..roast_week(), draws: roast_week().draws.reversed() }, today: 0)
  week.skip(:monday)
  expect with_items(week).bought.keys() == [1]
}

test "each dinner that draws on a skipped one needs its own purchase" {
  more = Draw { dinner: risotto, portion: 0, grams: 100, is_reheated: true }
  var week = Week.begin(Menu { ..roast_week(), draws: roast_week().draws + [more] }, today: 0)
  week.skip(:monday)
  expect with_items(week).bought.keys() == [0, 2]
}

test "nothing is bought for a night that has passed" {
  var week = Week.begin(roast_week(), today: 2)
  week.skip(:monday)
  expect with_items(week).bought.keys() == [1]
}

test "a take that gets some is topped up, and one that gets none is bought whole" {
  var week = Week.begin(taco_week(), today: 1)
  week.adopt(with_chicken(week.plan, set_aside: 350))
  plan = with_items(week)
  expect plan.bought.keys() == [2] and top_ups(week, plan) == [50, 0, 0]
  expect plan.stock.values() == [Stock { set_aside: 350, topped_up: 50 }]
}

test "a take that's bought whole frees its share, so a later one that got none is only topped up" {
  var menu = taco_week(Limits { keep_days: 3, max_reheats: 0 })
  menu.draws[2].is_reheated = false
  menu.portions[1].is_cooked_apart = true

  var week = Week.begin(menu, today: 1)
  week.adopt(with_chicken(week.plan, set_aside: 280))
  plan = with_items(week)
  expect plan.bought.keys() == [0] and top_ups(week, plan) == [0, 0, 20]
}

test "nothing is topped up for a night that has passed" {
  var week = Week.begin(taco_week(), today: 2)
  week.adopt(with_chicken(week.plan, set_aside: 350))
  plan = with_items(week)
  expect plan.bought.keys() == [2] and plan.stock == week.plan.stock
}

test "in a plain kitchen the list is enough, and no item or gram of a top-up can be left off it" {
  has_reports = each(false, true)
  var rng = random.new(2), topped_up = 0
  for _ in 0..2_000 {
    week = model.any_week(edit rng, 2 + rng.below(6), has_reports)
    plan = with_items(week)
    expect model.feeds_everyone(week, plan)
    for item, night in plan.bought {
      var shorter = copy plan
      if week.plan.bought.get(item) is some(earlier) {
        if earlier == night { continue }
        shorter.bought[item] = earlier
      } else {
        shorter.bought.swap_remove(item)
      }

      expect not model.feeds_everyone(week, shorter)
    }

    for portion, stock in plan.stock {
      if week.plan.stock.get(portion) == some(stock) { continue }
      var smaller = copy plan
      smaller.stock[portion] = Stock { ..stock, topped_up: stock.topped_up - 1 }
      expect not model.feeds_everyone(week, smaller)
      topped_up += 1
    }
  }

  expect if has_reports { topped_up >= 100 } else { topped_up == 0 }
}
