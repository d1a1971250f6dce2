import random
import ./menu { Dinner, Limits }
import ./model
import ./samples { risotto, roast, roast_week, taco_week, with_chicken }

fn order_for(week: Week) -> List<Night?> { reordered(week)?.nights else [] }

test "when Monday is skipped, the chain closes up behind the risotto" {
  var week = Week.begin(roast_week(), today: 0)
  week.skip(:monday)
  expect order_for(week) == [:tuesday, :wednesday, :thursday]
}

test "the other dinners follow one that was moved" {
  var week = Week.begin(roast_week(), today: 0)
  week.move(roast, :wednesday)
  expect order_for(week) == [:wednesday, :thursday, :friday]

  week.move(roast, :saturday)
  expect reordered(week) is none
}

test "a roast is put off to keep its chicken young, but not once it has been cooked" {
  today = each(0, 1)
  var week = Week.begin(roast_week(), today)
  week.move(risotto, :friday)
  expect order_for(week) == if today == 0 { [:tuesday, :wednesday, :friday] } else { [] }
}

test "in a full week, the roast takes the place of a dinner that feeds no other" {
  spare: List<Night> = [:wednesday, :friday, :saturday, :sunday]
  dinners = roast_week().dinners + spare.map(night => Dinner { name: night.name, night })
  var week = Week.begin(Menu { ..roast_week(), dinners }, today: 0)
  week.skip(:monday)
  expect order_for(week) == [:tuesday, :wednesday, :thursday, none, :friday, :saturday, :sunday]
}

test "no order undoes a reheating" {
  expect reordered(Week.begin(roast_week(Limits { keep_days: 9, max_reheats: 1 }), today: 0))
    is none
}

test "no order is offered once a dinner's night has passed without its source" {
  var week = Week.begin(roast_week(), today: 2)
  week.skip(:monday)
  expect reordered(week) is none
}

test "a dinner comes back only if there's enough for it, and may take another's share" {
  var week = Week.begin(taco_week(Limits { keep_days: 6, max_reheats: 2 }), today: 1)
  week.skip(:tuesday)
  week.adopt(with_chicken(week.plan, set_aside: 700))
  expect not order_for(week).has(none) and order_for(week).size == 4

  week.adopt(with_chicken(week.plan, set_aside: each(400, 699)))
  expect order_for(week) == [:monday, :wednesday, :thursday, none]

  week.adopt(with_chicken(week.plan, set_aside: 399))
  expect reordered(week) is none
}

// ## Against trying every order

fn every_order(dinners: Size) -> List<List<Night?>> {
  var orders: List<List<Night?>> = [[]]
  for _ in 0..dinners {
    orders = orders.flat_map(order => {
      free = Night.all.filter(night => not order.has(night))
      free.map(night => order + [some(night)]) + [order + [none]]
    })
  }

  orders
}

// The dinners dropped, the dinners changed and the days moved, or none if the order won't do.
fn plain_cost(week: Week, order: [Night?]) -> (Int, Int, Int)? {
  var dropped = 0, restored = 0, changed = 0, days = 0
  for dinner, to in order {
    from = week.plan.nights[dinner]
    if to == from { continue }
    if week.pinned.has(dinner) or (from is some(was) and model.has_passed(week, was)) {
      return none
    }

    night = to else {
      dropped += 1
      continue
    }

    if model.has_passed(week, night) or week.skipped.has(night) { return none }
    if from is none { restored += 1 }
    changed += 1
    days += (Int(night) - Int(from else week.menu.dinners[dinner].night)).abs()
  }

  if dropped > restored { return none }
  for at, draw in week.menu.draws {
    night = order[draw.dinner] else continue
    source = order[week.menu.portions[draw.portion].dinner]
    if not week.plan.bought.has(at) and Int(try source) >= Int(night) { return none }
  }

  if not model.feeds_everyone(week, Plan { ..week.plan, nights: order }) { return none }

  (dropped, changed, days)
}

test "an order is found whenever there is one, and none is less of an upset" {
  set_time_limit(120s)

  // Seven dinners have 130,922 orders, so the largest menus get fewer weeks.
  (size, weeks) = each((3, 300), (4, 300), (5, 300), (6, 100), (7, 60))
  mended = compare_with_every_order(size, weeks, has_reports: false)
  expect mended >= weeks / 10  // The weeks are ones that put the search to work.
}

test "the same holds in weeks that run short" {
  set_time_limit(120s)
  (size, weeks) = each((3, 3_000), (4, 3_000), (5, 1_000), (6, 300))
  expect compare_with_every_order(size, weeks, has_reports: true) >= weeks / 50
}

// Returns how many of the weeks an order mended.
fn compare_with_every_order(size: Size, weeks: Size, has_reports: Bool) -> Int {
  orders = every_order(size)
  var rng = random.new(3), mended = 0
  for _ in 0..weeks {
    week = model.any_week(edit rng, size, has_reports)
    least = orders.filter_map(order => plain_cost(week, order)).min()
    found = reordered(week)
    expect (found is none) == (least is none)
    if found is some(plan) {
      expect plain_cost(week, plan.nights) == least
      if plan != week.plan { mended += 1 }
    }
  }

  mended
}
