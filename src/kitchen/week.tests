import ./samples { risotto, roast, roast_week, soup }

test "a skip takes that night's dinner off the week, and a move puts it back" {
  var week = Week.begin(roast_week(), today: 0)
  week.skip(:monday)
  week.skip(:friday)
  expect week.plan.nights == [none, :tuesday, :thursday]

  expect week.move(roast, :tuesday) fails :night_taken
  week.move(roast, :monday)
  expect week.plan == as_planned(roast_week()) and week.skipped.keys() == [:friday]
}

test "a move to another dinner's night swaps them, and pins only the one that was moved" {
  var week = Week.begin(roast_week(), today: 0)
  week.move(risotto, :friday)
  week.move(soup, :friday)
  expect week.plan.nights == [:monday, :friday, :tuesday] and week.pinned.keys() == [soup]

  week.skip(:friday)
  expect week.pinned.is_empty()
}

test "a night that has passed can be skipped, but not moved from or to" {
  var week = Week.begin(roast_week(), today: 1)
  expect week.move(roast, :wednesday) fails :already_cooked
  expect week.move(soup, :monday) fails :night_passed
  week.move(soup, :wednesday)

  week.skip(:monday)
  week.move(roast, :tuesday)
  expect week.plan.nights == [:tuesday, :wednesday, :thursday]
}
