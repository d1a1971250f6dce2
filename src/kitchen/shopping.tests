import ./menu { Draw, Menu }
import ./samples { risotto, roast_week }

test "buying the soup's chicken also saves the risotto" {
  var week = Week.begin(roast_week(), today: 0)
  week.skip(:monday)
  expect with_shopping(week).bought.keys() == [0]
}

test "the soonest loss is bought first, wherever the menu lists it" {
  var week = Week.begin(Menu { ..roast_week(), draws: roast_week().draws.reversed() }, today: 0)
  week.skip(:monday)
  expect with_shopping(week).bought.keys() == [1]
}

test "each dinner that draws on a skipped one needs its own purchase" {
  more = Draw { dinner: risotto, portion: 0, grams: 100, is_reheated: true }
  var week = Week.begin(Menu { ..roast_week(), draws: roast_week().draws + [more] }, today: 0)
  week.skip(:monday)
  expect with_shopping(week).bought.keys() == [0, 2]
}

test "nothing is bought for a night that has passed" {
  var week = Week.begin(roast_week(), today: 2)
  week.skip(:monday)
  expect with_shopping(week).bought.keys() == [1]
}
