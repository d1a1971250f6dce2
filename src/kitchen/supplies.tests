import ./menu { Draw, Limits }
import ./samples { risotto, roast, roast_week }

test "a week that meets its limits exactly is valid" {
  expect is_valid(roast_week(Limits { keep_days: 3, max_reheats: 2 }))
}

test "young broth is refused for the old chicken in it" {
  menu = roast_week(Limits { keep_days: 2, max_reheats: 2 })
  expect supplies(menu, as_planned(menu)) is [:leftover(_), :lost(:too_old(Lot { portion: 0, .. }))]
  expect not is_valid(menu)
}

test "broth that's reheated once has chicken that's reheated twice" {
  menu = roast_week(Limits { keep_days: 3, max_reheats: 1 })
  expect supplies(menu, as_planned(menu))
    is [:leftover(_), :lost(:reheated_too_often(Lot { portion: 0, reheats: 2, .. }))]
}

test "a leftover that's served cold isn't reheated" {
  var menu = roast_week(Limits { keep_days: 3, max_reheats: 1 })
  menu.draws[1].is_reheated = false
  expect is_valid(menu)
}

test "skipping the roast costs the soup its chicken and the risotto its broth" {
  expect supplies(roast_week(), Plan { nights: [none, :tuesday, :thursday] })
    is [:lost(:source_not_cooked), :lost(:source_lacks_ingredient)]
}

test "a dinner that isn't cooked loses nothing" {
  expect supplies(roast_week(), Plan { nights: [none, none, :thursday] })
    is [:not_needed, :lost(:source_not_cooked)]
}

fn roast_week_with(draw: Draw) -> Menu {
  Menu { ..roast_week(), draws: roast_week().draws + [draw] }
}

test "a dinner can't draw on itself, or on one that draws on it" {
  menu = roast_week_with(Draw { dinner: roast, portion: each(0, 1), grams: 1, is_reheated: false })
  expect supplies(menu, as_planned(menu))[2] is :lost(:source_not_earlier)
}

test "an overdrawn portion makes a menu invalid" {
  expect not is_valid(roast_week_with(Draw {
    dinner: risotto,
    portion: 0,
    grams: 101,
    is_reheated: false,
  }))
}
