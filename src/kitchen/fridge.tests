import random
import ./menu { Limits }
import ./model
import ./samples { roast_week, with_chicken }

fn portions_in(week: Week) -> List<Size> { lines(week).map(line => line.portion) }

test "a line appears on its dinner's night, and stays once the week is over" {
  (today, count) = each((-1, 0), (0, 1), (1, 2), (7, 2), (9_000, 2))
  expect lines(Week.begin(roast_week(), today)).size == count
}

test "a dish that lacks an ingredient has no line, unless it's cooked apart" {
  var menu = roast_week()
  menu.portions[1].is_cooked_apart = each(false, true)
  var week = Week.begin(menu, today: 1)
  week.adopt(with_chicken(week.plan, set_aside: 0))
  expect portions_in(week) == if menu.portions[1].is_cooked_apart { [0, 1] } else { [0] }
}

test "a dish that was made from food past its limits has a line, which says so" {
  week = Week.begin(roast_week(Limits { keep_days: 0, max_reheats: 0 }), today: 1)
  broth = lines(week)[1]
  expect broth.history.days_left(:tuesday) == -1 and broth.history.reheats_left() == -1
  expect broth.reserved == 750
}

test "the fridge has just the tubs that a plain kitchen's does" {
  var rng = random.new(8)
  for _ in 0..5_000 {
    week = model.random_week_with_reports(edit rng, 2 + rng.below(6))
    expect model.fridge(week) == lines(week).map(line => model.Tub {
      portion: line.portion,
      used: line.used,
      reserved: line.reserved,
      spare: line.spare(),
      use_by: line.history.first_to_expire.use_by(),
      reheats_left: line.history.reheats_left(),
    })
  }
}
