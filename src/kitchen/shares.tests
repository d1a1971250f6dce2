import random
import ./chains { as_planned }
import ./menu { Draw }
import ./model
import ./samples { roast_week, soup, taco_week, with_chicken }

test "the soonest dinner is served first, wherever the menu lists it" {
  var plan = with_chicken(as_planned(taco_week()), set_aside: 350)
  expect shortfalls(taco_week(), plan) == [50, 0, 300]

  plan.nights = [:monday, :wednesday, :thursday, :tuesday]
  expect shortfalls(taco_week(), plan) == [350, 0, 0]
}

test "a dinner that takes a leftover twice gets it in the menu's order" {
  garnish = Draw { dinner: soup, portion: 0, grams: 100, is_reheated: false }
  menu = Menu { ..roast_week(), draws: [garnish] + roast_week().draws }
  expect shortfalls(menu, with_chicken(as_planned(menu), set_aside: 350)) == [0, 150, 0]
}

test "a take has no share if it's skipped, bought whole or no later than its source" {
  var plan = with_chicken(as_planned(taco_week()), set_aside: 300)
  match each("skipped", "bought", "early") {
    "skipped" => plan.nights[soup] = none
    "bought" => plan.bought[0] = :tuesday
    else => plan.nights = [:tuesday, :monday, :thursday, :wednesday]
  }

  expect shortfalls(taco_week(), plan) == [0, 0, 0]
}

test "each take gets just the grams that it does in a plain kitchen" {
  var rng = random.new(7), short_takes = 0
  for _ in 0..5_000 {
    week = model.random_week_with_reports(edit rng, 2 + rng.below(6))
    got = model.share_out(week.menu, week.plan)
    for at, short in shortfalls(week.menu, week.plan) {
      expect short == week.menu.draws[at].grams - (got[at] else week.menu.draws[at].grams)
      if short > 0 { short_takes += 1 }
    }
  }

  expect short_takes >= 1_000  // The weeks are ones that run short.
}
