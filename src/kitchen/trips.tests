import random
import ./items { with_items }
import ./menu { Dinner, Draw, Limits }
import ./model
import ./samples { risotto, soup, taco_week, tacos, with_chicken }
import ./shopping { with_shopping_list }

// The nights that the list buys the soup's chicken and the tacos' for.
fn chicken_nights(week: Week) -> (Night?, Night?) {
  bought = with_shopping_list(week).bought
  (bought.get(0), bought.get(2))
}

fn without_roast(menu: Menu = taco_week()) -> Week {
  var week = Week.begin(menu, today: 0)
  week.skip(:monday)
  week
}

test "a food is bought for the soonest of its dinners, wherever the menu lists it" {
  var week = without_roast()
  week.move(tacos, each(Night.tuesday, Night.wednesday, Night.friday))
  expect chicken_nights(week) == (:tuesday, :tuesday)
}

test "a top-up's night is a trip too" {
  var week = Week.begin(taco_week(), today: 1)
  week.adopt(with_chicken(week.plan, set_aside: 350))
  expect chicken_nights(week) == (none, :tuesday)
}

test "an item that would be too old for its dinner gets a trip of its own" {
  var week = without_roast()
  week.move(tacos, :saturday)
  expect chicken_nights(week) == (:tuesday, :saturday)
}

test "an item that would be too old for a dish made from it gets a trip of its own" {
  var week = without_roast()
  week.move(tacos, :tuesday)
  week.move(risotto, :saturday)
  expect chicken_nights(week) == (:wednesday, :tuesday)
}

test "an item joins the soonest trip that it would keep from" {
  (night, trip) = each((Night.friday, Night.tuesday), (Night.saturday, Night.thursday))
  menu = taco_week()
  var week = without_roast(Menu {
    ..menu,
    dinners: menu.dinners + [Dinner { name: "Salad", night }],
    draws: menu.draws + [Draw { dinner: 4, portion: 0, grams: 1, is_reheated: false }],
  })

  week.move(tacos, :tuesday)
  week.move(risotto, :sunday)
  week.move(soup, :thursday)
  expect chicken_nights(week) == (:thursday, :tuesday)
  expect with_shopping_list(week).bought.get(3) == some(trip)
}

test "an earlier purchase keeps its night, and isn't a trip" {
  var week = without_roast()
  week.adopt(Plan { ..copy week.plan, bought: Map.of_pairs([(0, :tuesday)]) })
  expect chicken_nights(week) == (:tuesday, :wednesday)
}

test "a purchase that's too old isn't bought again for the night that it had" {
  var week = without_roast()
  week.adopt(Plan { ..copy week.plan, bought: Map.of_pairs([(2, :tuesday)]) })
  week.move(tacos, :saturday)
  expect chicken_nights(week) == (:tuesday, :saturday)
}

test "food that doesn't keep overnight is bought on each dinner's night" {
  expect chicken_nights(without_roast(taco_week(Limits { keep_days: 0, max_reheats: 2 })))
    == (:tuesday, :wednesday)
}

// Buys each food on the soonest of its nights, with no thought for how long anything keeps.
fn in_one_trip(week: Week) -> Plan {
  (menu, itemized) = (week.menu, with_items(week))
  var plan = copy itemized
  for (_, at) in listed(week, itemized) {
    if not itemized.bought.has(at) { continue }
    food = menu.food_of(menu.draws[at])
    alike = listed(week, itemized).filter(((_, other)) => menu.food_of(menu.draws[other]) == food)
    (soonest, _) = alike.min_by(((night, _)) => Int(night)) else panic("it's like itself")
    plan.bought[at] = soonest
  }

  plan
}

test "in a plain kitchen the trips feed everyone, with one for each food whenever that would" {
  has_reports = each(false, true)
  var rng = random.new(3), joined = 0, split = 0
  for _ in 0..5_000 {
    week = model.with_two_foods(model.any_week(edit rng, 2 + rng.below(6), has_reports))
    (plan, simplest) = (with_shopping_list(week), in_one_trip(week))
    expect model.feeds_everyone(week, plan)
    expect (plan == simplest) == model.feeds_everyone(week, simplest)
    if plan != with_items(week) { joined += 1 }
    if plan != simplest { split += 1 }
  }

  expect joined >= 100 and split >= 100
}
