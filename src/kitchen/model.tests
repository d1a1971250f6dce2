// A slow, plain kitchen, written from the spec's words, and small weeks to try it on. It cooks the
// week a night at a time, and labels each tub in the fridge with every food that went into it.
import random
import ./chains { Plan }
import ./menu { Dinner, Draw, Limits, Menu, Night, Portion }
import ./stock { Stock }
import ./week { Week }

data Label { limits: Limits, age: Int, reheats: Int }

// The worst of a serving's foods: age, reheatings, days left and reheatings left.
pub type Worst = (Int, Int, Int, Int)

fn worst(labels: [Label]) -> Worst? {
  (
    try labels.map(label => label.age).max(),
    try labels.map(label => label.reheats).max(),
    try labels.map(label => label.limits.keep_days - label.age).min(),
    try labels.map(label => label.limits.max_reheats - label.reheats).min(),
  )
}

// Returns the grams that each draw gets, or none if it doesn't come to a tub for them.
pub fn share_out(menu: Menu, plan: Plan) -> List<Int?> {
  var tubs = Map<Int, List<Int>>(), got: List<Int?> = menu.draws.map(_ => none)
  for night in Night.all {
    for at, draw in menu.draws {
      if plan.nights[draw.dinner] != some(night) or plan.bought.has(at) { continue }
      edit tub = tubs.get(draw.portion) else continue
      var spooned = 0
      while spooned < draw.grams and tub.first() is some(added_on) and added_on <= Int(night) {
        spooned += 1
        _ = tub.remove(0)
      }

      got[at] = spooned
    }

    for at, portion in menu.portions {
      if plan.nights[portion.dinner] != some(night) { continue }
      stock = plan.stock.get(at) else Stock { set_aside: portion.grams }

      // Each gram is labeled with the first night that it was there for.
      grams = stock.set_aside + stock.topped_up - stock.removed
      tubs[at] = List.filled_by(grams, gram => stock.had.count(had => had <= gram))
    }
  }

  got
}

// Returns how each draw is served, or none if it isn't served in full.
pub fn cook(menu: Menu, plan: Plan) -> List<Worst?> { cook_and_keep(menu, plan).0 }

// Whether the draw would be served, if it asked for no more than it gets.
pub fn is_fit_to_eat(menu: Menu, plan: Plan, at: Size) -> Bool {
  var modest = copy menu
  if share_out(menu, plan)[at] is some(grams) and grams > 0 { modest.draws[at].grams = grams }
  cook(modest, plan)[at] is not none
}

// Also returns each tub's labels, as they are on the Monday after the week.
fn cook_and_keep(menu: Menu, plan: Plan) -> (List<Worst?>, Map<Int, List<Label>>) {
  got = share_out(menu, plan)
  var fridge = Map<Int, List<Label>>(), served: List<Worst?> = menu.draws.map(_ => none)
  for night in Night.all {
    var pot = List<Label>(), has_everything = true
    for at, draw in menu.draws {
      if plan.nights[draw.dinner] != some(night) { continue }
      var labels = List<Label>()
      if plan.bought.get(at) is some(bought_for) {
        age = Night.all.count(other => Int(bought_for) <= Int(other) < Int(night))
        labels.push(Label { limits: menu.portions[draw.portion].limits, age, reheats: 0 })
      } else if fridge.get(draw.portion) is some(tub) and got[at] != some(0) {
        labels = tub.map(label => Label {
          ..label,
          reheats: label.reheats + if draw.is_reheated { 1 } else { 0 },
        })
      }

      is_good = labels.all(
        label => label.age <= label.limits.keep_days and label.reheats <= label.limits.max_reheats
      )
      if is_good and (plan.bought.has(at) or got[at] == some(draw.grams)) {
        served[at] = worst(labels)
      }

      if labels.is_empty() { has_everything = false }
      pot.append(labels)
    }

    for at, portion in menu.portions {
      if plan.nights[portion.dinner] != some(night) { continue }
      own = Label { limits: portion.limits, age: 0, reheats: 0 }
      if portion.is_cooked_apart {
        fridge[at] = [own]
      } else if has_everything {
        fridge[at] = pot + [own]
      }
    }

    for _, edit tub in fridge {
      for edit label in tub { label.age += 1 }
    }
  }

  (served, fridge)
}

pub fn has_passed(week: Week, night: Night) -> Bool {
  has_report =
    week.plan.stock.any((at, _) => week.plan.nights[week.menu.portions[at].dinner] == some(night))
  Int(night) < week.today or (Int(night) == week.today and has_report)
}

pub fn feeds_everyone(week: Week, plan: Plan) -> Bool {
  for at, serving in cook(week.menu, plan) {
    night = plan.nights[week.menu.draws[at].dinner] else continue
    if serving is none and not has_passed(week, night) { return false }
  }

  true
}

// `use_by` counts from 0 for Monday.
pub data Tub { portion: Size, used: Int, reserved: Int, spare: Int, use_by: Int, reheats_left: Int }

pub fn fridge(week: Week) -> List<Tub> {
  (menu, plan) = (week.menu, week.plan)
  got = share_out(menu, plan)
  var tubs = List<Tub>()
  for portion, labels in cook_and_keep(menu, plan).1 {
    if Int(plan.nights[menu.portions[portion].dinner] else continue) > week.today { continue }
    stock = plan.stock.get(portion) else Stock { set_aside: menu.portions[portion].grams }
    var used = 0, reserved = 0, spare = stock.set_aside + stock.topped_up - stock.removed
    for at, draw in menu.draws {
      if draw.portion != portion { continue }
      (grams, night) = (got[at] else continue, plan.nights[draw.dinner] else continue)
      if has_passed(week, night) { used += grams } else { reserved += grams }
      spare -= grams
    }

    (_, _, days_left, reheats_left) = worst(labels) else panic("a tub has its own label")
    tubs.push(Tub { portion, used, reserved, spare, use_by: 7 + days_left, reheats_left })
  }

  tubs
}

// ## Small weeks

// Most draws are on an earlier dinner, so that chains form. The rest may run backward or in a ring.
pub fn random_menu(edit rng: random.Rng, size: Size) -> Menu {
  var nights = copy Night.all[..]
  while nights.size > size { _ = nights.remove(rng.below(nights.size)) }

  var portions = List<Portion>(), draws = List<Draw>()
  for at in 0..size * 2 {
    limits = Limits { keep_days: rng.below(7), max_reheats: rng.below(5) }
    portions.push(Portion {
      dinner: at / 2,
      food: "food {at}",
      limits,
      grams: 100,
      is_cooked_apart: rng.below(4) == 0,
    })
  }

  for _ in 0..rng.below(size * 2) {
    dinner = 1 + rng.below(size - 1)
    portion = rng.below(if rng.below(12) == 0 { portions.size } else { dinner * 2 })
    draws.push(Draw { dinner, portion, grams: 7 - draws.size % 7, is_reheated: rng.below(3) > 0 })
  }

  Menu { dinners: nights.map(night => Dinner { name: night.name, night }), portions, draws }
}

// A week of `size` dinners, after a few skips and moves and perhaps a purchase, for any night.
pub fn random_week(edit rng: random.Rng, size: Size) -> Week {
  var week = Week.begin(random_menu(edit rng, size), today: rng.below(6) - 2)
  for _ in 0..rng.below(4) {
    night = Night.all[rng.below(7)]
    if rng.below(2) == 0 {
      week.skip(night)
    } else {
      week.move(rng.below(size), night) catch _ {}  // A refused move changes nothing.
    }
  }

  if rng.below(3) == 0 and week.menu.draws.size > 0 {
    var plan = copy week.plan
    purchase = rng.below(week.menu.draws.size * 7)
    plan.bought[purchase / 7] = Night.all[purchase % 7]
    week.adopt(plan)
  }

  week
}

// The same, once it has begun, with only a few grams left of most that has been cooked. Some
// of those turned up after a night had passed.
pub fn random_week_with_reports(edit rng: random.Rng, size: Size) -> Week {
  week = random_week(edit rng, size)
  var plan = copy week.plan
  today = rng.below(5)
  for at, portion in week.menu.portions {
    night = plan.nights[portion.dinner] else continue
    if Int(night) > today or rng.below(4) == 0 { continue }
    (set_aside, topped_up) = (rng.below(12), rng.below(3))
    had = List.filled_by(rng.below(today + 1), _ => Size(rng.below(12))).sorted()
    plan.stock[at] = Stock { set_aside, topped_up, removed: rng.below(topped_up + 1), had }
  }

  Week.resume(week.menu, plan, week.skipped, week.pinned, today)
}

// The same week with only two foods, so that its shopping list often has one of them twice.
pub fn with_two_foods(week: Week) -> Week {
  portions = List.filled_by(week.menu.portions.size, at => {
    first = week.menu.portions[at % 2]
    Portion { ..week.menu.portions[at], food: first.food, limits: first.limits }
  })

  Week.resume(Menu { ..week.menu, portions }, week.plan, week.skipped, week.pinned, week.today)
}

pub fn any_week(edit rng: random.Rng, size: Size, has_reports: Bool) -> Week {
  if has_reports { random_week_with_reports(edit rng, size) } else { random_week(edit rng, size) }
}
