import random
import ./menu { Draw, Limits }
import ./model
import ./samples { risotto, roast, roast_week, with_chicken }

test "a week that meets its limits exactly is valid" {
  expect is_valid(roast_week(Limits { keep_days: 3, max_reheats: 2 }))
}

test "young broth is refused for the old chicken in it" {
  menu = roast_week(Limits { keep_days: 2, max_reheats: 2 })
  expect supplies(menu, as_planned(menu)) is [:leftover(_), :lost(:too_old(Lot { portion: 0, .. }))]
  expect not is_valid(menu)
}

test "broth that's reheated once has chicken that's reheated twice" {
  menu = roast_week(Limits { keep_days: 3, max_reheats: 1 })
  expect supplies(menu, as_planned(menu))
    is [:leftover(_), :lost(:reheated_too_often(Lot { portion: 0, reheats: 2, .. }))]
}

test "a leftover that's served cold isn't reheated" {
  var menu = roast_week(Limits { keep_days: 3, max_reheats: 1 })
  menu.draws[1].is_reheated = false
  expect is_valid(menu)
}

test "skipping the roast costs the soup its chicken and the risotto its broth" {
  expect supplies(roast_week(), Plan { nights: [none, :tuesday, :thursday] })
    is [:lost(:source_not_cooked), :lost(:source_lacks_ingredient)]
}

test "a dinner that isn't cooked loses nothing" {
  expect supplies(roast_week(), Plan { nights: [none, none, :thursday] })
    is [:not_needed, :lost(:source_not_cooked)]
}

fn roast_week_with(draw: Draw) -> Menu {
  Menu { ..roast_week(), draws: roast_week().draws + [draw] }
}

test "a dinner can't draw on itself, or on one that draws on it" {
  menu = roast_week_with(Draw { dinner: roast, portion: each(0, 1), grams: 1, is_reheated: false })
  expect supplies(menu, as_planned(menu))[2] is :lost(:source_not_earlier)
}

test "an overdrawn portion makes a menu invalid" {
  expect not is_valid(roast_week_with(Draw {
    dinner: risotto,
    portion: 0,
    grams: 101,
    is_reheated: false,
  }))
}

test "a dinner that gets some of a leftover still makes its dish, which is no younger" {
  plan = as_planned(roast_week())
  (grams, short) = each((1, 399), (399, 1))
  expect supplies(roast_week(), with_chicken(plan, grams))
    == [:lost(:not_enough(short)), supplies(roast_week(), plan)[1]]
}

test "a dinner that gets none of a leftover makes no dish from it" {
  expect supplies(roast_week(), with_chicken(as_planned(roast_week()), set_aside: 0))
    == [:lost(:not_enough(400)), :lost(:source_lacks_ingredient)]
}

test "a take that's too old and gets none is shown as too old, and still makes no dish" {
  menu = roast_week(Limits { keep_days: 0, max_reheats: 2 })
  expect supplies(menu, with_chicken(as_planned(menu), set_aside: 0))
    is [:lost(:too_old(_)), :lost(:source_lacks_ingredient)]
}

test "each ingredient is served just as in a plain kitchen" {
  has_reports = each(false, true)
  var rng = random.new(1)
  for _ in 0..5_000 {
    week = model.any_week(edit rng, 2 + rng.below(6), has_reports)
    expected = model.cook(week.menu, week.plan)
    for at, supply in supplies(week.menu, week.plan) {
      match (supply, week.plan.nights[week.menu.draws[at].dinner]) {
        (_, none) => expect supply is :not_needed
        (:bought, _) => expect week.plan.bought.has(at) and expected[at] is not none
        (:leftover(history), some(night)) => {
          (age, reheats) = (history.oldest.age_on(night), history.most_reheated.reheats)
          expect expected[at] == (age, reheats, history.days_left(night), history.reheats_left())
        }
        else => expect supply is :lost(_) and expected[at] is none
      }
    }
  }
}
