import random
import ./kitchen/chains { Plan }
import ./kitchen/fridge { Report, record }
import ./kitchen/menu { Night }
import ./kitchen/model
import ./kitchen/shares { shortfalls }
import ./kitchen/stock { Stock }
import ./kitchen/totals { Total }
import ./shopping_offer { Item }

// One total for each food, on the soonest of its nights, with no thought for how long anything
// keeps.
fn one_for_each_food(items: [Item]) -> List<Total> {
  Set.of(items.map(item => item.food)).keys().map(food => {
    alike = items.filter(item => item.food == food)
    soonest = alike.min_by(item => Int(item.night)) else panic("a food comes from an item")
    Total { food, grams: alike.sum(item => item.grams), night: soonest.night }
  })
}

test "a list's totals add up its items, and accepting it buys just those" {
  has_reports = each(false, true)
  var rng = random.new(5), gathered = 0, split = 0
  for _ in 0..5_000 {
    before = model.with_two_foods(model.any_week(edit rng, 2 + rng.below(6), has_reports))
    shown = for_week(before).shopping else continue
    simplest = one_for_each_food(shown.items)
    if shown.totals.size == simplest.size { expect shown.totals == simplest } else { split += 1 }
    if shown.totals.size < shown.items.size { gathered += 1 }

    var week = copy before
    accept(edit week, shown.id)
    expect model.feeds_everyone(week, week.plan)

    var bought = Map<(Text, Night), Int>()
    for at, night in week.plan.bought {
      if before.plan.bought.get(at) == some(night) { continue }
      draw = week.menu.draws[at]
      bought.get_or_insert((Text(week.menu.food_of(draw)), night), 0) += draw.grams
    }

    for at, stock in week.plan.stock {
      grams = stock.topped_up - before.plan.stock[at].topped_up
      trip = simplest.first_where(total => total.food == week.menu.portions[at].food)
      if grams != 0 {
        first = trip else panic("it topped up a food that wasn't on the list")
        bought.get_or_insert((first.food, first.night), 0) += grams
      }
    }

    expect bought == Map.of(shown.totals, total => ((total.food, total.night), total.grams))
    expect bought.size == shown.totals.size
    for whole in simplest {
      expect shown.totals.filter(total => total.food == whole.food).sum(total => total.grams)
        == whole.grams
    }
  }

  expect gathered >= 100 and split >= 100
}

// ## Weeks that are lived through

// Takes one step at random, as a subscriber or the calendar might. A refusal changes nothing.
fn take_a_step(edit rng: random.Rng, edit week: Week) {
  night = Night.all[rng.below(7)]
  match rng.below(14) {
    0 => week.skip(night)
    1..=3 => week.move(rng.below(week.menu.dinners.size), night) catch _ {}
    4 => if for_week(week).order is some(order) { accept(edit week, order.id) }
    5..=6 => if for_week(week).shopping is some(list) { accept(edit week, list.id) }
    7..=11 => if rng.choice(week.menu.draws) is some(draw) {
      report = Report { set_aside: rng.below(16), removed: rng.below(3) }
      record(edit week, draw.portion, report) catch _ {}
    }
    else => week = Week.resume(week.menu, week.plan, week.skipped, week.pinned, week.today + 1)
  }
}

test "bought food is as old as a receipt that's dated by the list, or by the day it was needed" {
  var rng = random.new(11), needed_sooner = 0
  for _ in 0..3_000 {
    var week = Week.begin(model.random_menu(edit rng, 2 + rng.below(4)), today: -1)
    var receipts = Map<Size, Night>()
    for _ in 0..35 {
      before = copy week
      take_a_step(edit rng, edit week)

      if week.plan == with_shopping_list(before) {
        for at, night in week.plan.bought {
          if before.plan.bought.get(at) != some(night) { receipts[at] = night }
        }
      }

      for at, edit date in receipts {
        night = week.plan.nights[week.menu.draws[at].dinner] else continue
        if Int(night) <= week.today and Int(night) < Int(date) {
          date = night
          needed_sooner += 1
        }
      }

      expect model.cook(week.menu, week.plan)
        == model.cook(week.menu, Plan { ..copy week.plan, bought: copy receipts })
    }
  }

  expect needed_sooner >= 100
}

// Each gram of each portion, oldest first, labeled with the first night on which it may be served.
type Tubs = List<List<Int>>

// Makes the tubs as full as the week says. New grams are for the nights that haven't passed.
fn refill(edit tubs: Tubs, week: Week) {
  first_open = Night.all.count(night => model.has_passed(week, night))
  for at, edit tub in tubs {
    portion = week.menu.portions[at]
    stock = week.plan.stock.get(at) else Stock { set_aside: portion.grams }
    grams = stock.set_aside + stock.topped_up - stock.removed
    if not week.plan.stock.has(at) { tub = List.filled(grams, 0) }

    tub.truncate(grams)
    tub.grow_to(grams, first_open)
    for edit label in tub { label = min(label, first_open) }  // A skip can open tonight again.
  }
}

fn shortfalls_from(take tubs: Tubs, week: Week) -> List<Int> {
  var short = week.menu.draws.map(_ => 0)
  for (night, at) in week.plan.servings(week.menu) {
    draw = week.menu.draws[at]
    cooked_on = week.plan.nights[week.menu.source_of(draw)] else continue
    if Int(cooked_on) >= Int(night) or week.plan.bought.has(at) { continue }

    edit tub = tubs[draw.portion]
    for _ in 0..draw.grams {
      if tub.first() is some(label) and label <= Int(night) {
        _ = tub.remove(0)
      } else {
        short[at] += 1
      }
    }
  }

  short
}

test "each gram goes only to a dinner whose night hadn't passed when that gram was added" {
  set_time_limit(120s)
  var rng = random.new(12), held_back = 0
  for _ in 0..3_000 {
    var week = Week.begin(model.random_menu(edit rng, 3 + rng.below(5)), today: rng.below(3))
    var tubs: Tubs = week.menu.portions.map(_ => [])
    for _ in 0..35 {
      refill(edit tubs, week)
      expected = shortfalls_from(tubs, week)
      expect shortfalls(week.menu, week.plan) == expected
      if expected != shortfalls_from(tubs.map(tub => tub.map(_ => 0)), week) { held_back += 1 }

      take_a_step(edit rng, edit week)
    }
  }

  expect held_back >= 1_000  // The weeks are ones in which food turns up late.
}
