import ./samples { risotto, roast, roast_week, soup, with_chicken }
import ./stock { Stock }

test "a skip takes that night's dinner off the week, and a move puts it back" {
  var week = Week.begin(roast_week(), today: 0)
  week.skip(:monday)
  week.skip(:friday)
  expect week.plan.nights == [none, :tuesday, :thursday]

  expect week.move(roast, :tuesday) fails :night_taken
  week.move(roast, :monday)
  expect week.plan == as_planned(roast_week()) and week.skipped.keys() == [:friday]
}

test "a move to another dinner's night swaps them, and pins only the one that was moved" {
  var week = Week.begin(roast_week(), today: 0)
  week.move(risotto, :friday)
  week.move(soup, :friday)
  expect week.plan.nights == [:monday, :friday, :tuesday] and week.pinned.keys() == [soup]

  week.skip(:friday)
  expect week.pinned.is_empty()
}

test "a night that has passed can be skipped, but not moved from or to" {
  var week = Week.begin(roast_week(), today: 1)
  expect week.move(roast, :wednesday) fails :already_cooked
  expect week.move(soup, :monday) fails :night_passed
  week.move(soup, :wednesday)

  week.skip(:monday)
  week.move(roast, :tuesday)
  expect week.plan.nights == [:tuesday, :wednesday, :thursday]
}

test "tonight has passed while its dinner has a report" {
  var week = Week.begin(roast_week(), today: 0)
  week.adopt(with_chicken(week.plan, set_aside: 500))
  expect week.move(roast, :wednesday) fails :already_cooked
  expect week.move(soup, :monday) fails :night_passed
  expect not week.has_passed(:tuesday)

  week.skip(:monday)
  week.move(roast, :monday)
  expect week.plan == as_planned(roast_week()) and not week.has_passed(:monday)
}

test "a report on an earlier dinner leaves tonight open" {
  var week = Week.begin(roast_week(), today: 1)
  week.adopt(with_chicken(week.plan, set_aside: 500))
  expect not week.has_passed(:tuesday)
}

test "a skip forgets only the reports of what its dinner set aside" {
  var week = Week.begin(roast_week(), today: 3)
  var plan = with_chicken(week.plan, set_aside: 450)
  plan.stock[1] = Stock { set_aside: 700, topped_up: 50 }
  week.adopt(plan)

  (night, kept) = each((Night.monday, 1), (Night.tuesday, 0))
  week.skip(:thursday)
  week.skip(night)
  expect week.plan.stock.keys() == [kept]
}
