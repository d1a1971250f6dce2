import random
import ./menu { Draw, Menu }
import ./model
import ./samples { risotto, roast_week }

test "buying the soup's chicken also saves the risotto" {
  var week = Week.begin(roast_week(), today: 0)
  week.skip(:monday)
  expect with_shopping(week).bought.keys() == [0]
}

test "the soonest loss is bought first, wherever the menu lists it" {
  var week = Week.begin(Menu { ..roast_week(), draws: roast_week().draws.reversed() }, today: 0)
  week.skip(:monday)
  expect with_shopping(week).bought.keys() == [1]
}

test "each dinner that draws on a skipped one needs its own purchase" {
  more = Draw { dinner: risotto, portion: 0, grams: 100, is_reheated: true }
  var week = Week.begin(Menu { ..roast_week(), draws: roast_week().draws + [more] }, today: 0)
  week.skip(:monday)
  expect with_shopping(week).bought.keys() == [0, 2]
}

test "nothing is bought for a night that has passed" {
  var week = Week.begin(roast_week(), today: 2)
  week.skip(:monday)
  expect with_shopping(week).bought.keys() == [1]
}

test "in a plain kitchen the list is enough, and no item can be left off it" {
  var rng = random.new(2)
  for _ in 0..2_000 {
    week = model.random_week(edit rng, 2 + rng.below(6))
    plan = with_shopping(week)
    expect model.feeds_everyone(week, plan)
    for item, night in plan.bought {
      var shorter = copy plan
      if week.plan.bought.get(item) is some(earlier) {
        if earlier == night { continue }
        shorter.bought[item] = earlier
      } else {
        shorter.bought.swap_remove(item)
      }

      expect not model.feeds_everyone(week, shorter)
    }
  }
}
