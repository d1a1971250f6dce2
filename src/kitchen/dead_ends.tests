import ./samples { roast_week }

// The positions of `roast_week`'s draws.
const chicken_in_soup = 0
const broth_in_risotto = 1

test "a failure rules out the orders that differ only further down the chain" {
  week = Week.begin(roast_week(), today: 0)
  var dead_ends = DeadEnds(week.menu, week.plan.bought)
  dead_ends.add(week, Plan { nights: [:monday, :friday, :saturday] }, chicken_in_soup)
  expect dead_ends.rule_out([:monday, :friday, none])
  expect not dead_ends.rule_out([:monday, :thursday, :saturday])
}

test "moving a dinner two links up the chain is worth a try, unless a purchase cut the chain" {
  is_cut = each(false, true)
  var plan = Plan { nights: [:monday, :wednesday, :sunday] }
  if is_cut { plan.bought[chicken_in_soup] = :wednesday }

  week = Week.resume(roast_week(), plan, Set(), Set(), today: 0)
  var dead_ends = DeadEnds(week.menu, plan.bought)
  dead_ends.add(week, plan, broth_in_risotto)
  expect dead_ends.rule_out([:tuesday, :wednesday, :sunday]) == is_cut
}
