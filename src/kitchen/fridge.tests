import random
import ./items { with_items }
import ./menu { Limits }
import ./model
import ./samples { roast_week, with_chicken }

fn portions_in(week: Week) -> List<Size> { lines(week).map(line => line.portion) }

test "a line appears on its dinner's night, and stays once the week is over" {
  (today, count) = each((-1, 0), (0, 1), (1, 2), (7, 2), (9_000, 2))
  expect lines(Week.begin(roast_week(), today)).size == count
}

test "a dish that lacks an ingredient has no line, unless it's cooked apart" {
  var menu = roast_week()
  menu.portions[1].is_cooked_apart = each(false, true)
  var week = Week.begin(menu, today: 1)
  week.adopt(with_chicken(week.plan, set_aside: 0))
  expect portions_in(week) == if menu.portions[1].is_cooked_apart { [0, 1] } else { [0] }
}

test "a dish that was made from food past its limits has a line, which says so" {
  week = Week.begin(roast_week(Limits { keep_days: 0, max_reheats: 0 }), today: 1)
  broth = lines(week)[1]
  expect broth.history.days_left(:tuesday) == -1 and broth.history.reheats_left() == -1
  expect broth.reserved == 750
}

test "a report replaces the figures that it gives, and keeps the others" {
  var week = Week.begin(roast_week(), today: 1)
  record(edit week, 0, Report { removed: 30 })
  record(edit week, 0, Report { removed: 20 })
  expect stock_of(week, 0) == Stock { set_aside: 500, removed: 20, had: [470] }

  record(edit week, 0, Report { set_aside: 350 })
  week.adopt(with_items(week))
  record(edit week, 0, Report { set_aside: 0 })
  expect stock_of(week, 0) == Stock { set_aside: 0, topped_up: 70, removed: 20, had: [470] }
  expect record(edit week, 0, Report { removed: 71 }) fails :overdrawn(1)
}

test "a report on tonight's dish keeps what went into it from being reported away" {
  var week = Week.begin(roast_week(), today: 1)
  record(edit week, 1, Report { removed: 0 })
  expect record(edit week, 0, Report { set_aside: 399 }) fails :overdrawn(1)
}

test "what a report adds is spare if the dinner that was short has passed, and can be taken back" {
  var week = Week.begin(roast_week(), today: each(2, 9_000))
  week.adopt(with_chicken(week.plan, set_aside: 350))
  record(edit week, 0, Report { set_aside: 380 })
  expect lines(week)[0].used == 350 and lines(week)[0].spare() == 30

  record(edit week, 0, Report { set_aside: 350 })
  expect record(edit week, 0, Report { set_aside: 349 }) fails :overdrawn(1)
}

test "a passed dinner that ate more than the week says is corrected by counting that as removed" {
  var week = Week.begin(roast_week(), today: 2)
  week.adopt(with_chicken(week.plan, set_aside: 100))
  record(edit week, 0, Report { set_aside: 450, removed: 300 })
  expect lines(week)[0].used == 100 and lines(week)[0].spare() == 50
}

test "in a plain kitchen, no report or top-up changes a tub's age or a past dinner's grams" {
  var rng = random.new(9), recorded = 0
  for _ in 0..5_000 {
    before = model.random_week_with_reports(edit rng, 2 + rng.below(6))
    var week = copy before
    if rng.below(3) == 0 {
      week.adopt(Plan { ..copy week.plan, stock: with_items(week).stock })
    } else {
      report = Report { set_aside: rng.below(12), removed: rng.below(4) }
      record(edit week, rng.below(week.menu.portions.size), report) catch _ { continue }
      recorded += 1
    }

    (had, has) = (model.share_out(week.menu, before.plan), model.share_out(week.menu, week.plan))
    for at, draw in week.menu.draws {
      night = week.plan.nights[draw.dinner] else continue
      if model.has_passed(week, night) { expect has[at] == had[at] }
    }

    for tub in model.fridge(week) {
      expect tub.spare >= 0
      earlier =
        model.fridge(before).first_where(other => other.portion == tub.portion) else continue
      expect tub.use_by == earlier.use_by and tub.reheats_left == earlier.reheats_left
    }
  }

  expect recorded >= 500
}

test "the fridge has just the tubs that a plain kitchen's does" {
  var rng = random.new(8)
  for _ in 0..5_000 {
    week = model.random_week_with_reports(edit rng, 2 + rng.below(6))
    expect model.fridge(week) == lines(week).map(line => model.Tub {
      portion: line.portion,
      used: line.used,
      reserved: line.reserved,
      spare: line.spare(),
      use_by: line.history.first_to_expire.use_by(),
      reheats_left: line.history.reheats_left(),
    })
  }
}
