import ./menu { Dinner, Limits }
import ./samples { risotto, roast, roast_week }

fn order_for(week: Week) -> List<Night?> { reordered(week)?.nights else [] }

test "when Monday is skipped, the chain closes up behind the risotto" {
  var week = Week.begin(roast_week(), today: 0)
  week.skip(:monday)
  expect order_for(week) == [:tuesday, :wednesday, :thursday]
}

test "the other dinners follow one that was moved" {
  var week = Week.begin(roast_week(), today: 0)
  week.move(roast, :wednesday)
  expect order_for(week) == [:wednesday, :thursday, :friday]

  week.move(roast, :saturday)
  expect reordered(week) is none
}

test "a roast is put off to keep its chicken young, but not once it has been cooked" {
  today = each(0, 1)
  var week = Week.begin(roast_week(), today)
  week.move(risotto, :friday)
  expect order_for(week) == if today == 0 { [:tuesday, :wednesday, :friday] } else { [] }
}

test "in a full week, the roast takes the place of a dinner that feeds no other" {
  spare: List<Night> = [:wednesday, :friday, :saturday, :sunday]
  dinners = roast_week().dinners + spare.map(night => Dinner { name: night.name, night })
  var week = Week.begin(Menu { ..roast_week(), dinners }, today: 0)
  week.skip(:monday)
  expect order_for(week) == [:tuesday, :wednesday, :thursday, none, :friday, :saturday, :sunday]
}

test "no order undoes a reheating" {
  expect reordered(Week.begin(roast_week(Limits { keep_days: 9, max_reheats: 1 }), today: 0))
    is none
}

test "no order is offered once a dinner's night has passed without its source" {
  var week = Week.begin(roast_week(), today: 2)
  week.skip(:monday)
  expect reordered(week) is none
}
