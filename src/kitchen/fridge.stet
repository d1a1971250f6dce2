// What's in a subscriber's fridge, and whom it's for, and their reports of what's really there.
import ./chains {
  Plan, arrives, follow_portions, is_history_of_portion, is_made, nights_before,
  stock_changes_no_lot,
}
import ./history { History }
import ./menu { Menu, Night, week_end }
import ./shares {
  Turn, asks, served_ahead, share_after, a_draw_counts_after_its_turn, serving_only_grows,
  equal_plans_share_alike, grams_served, has_share, later_turns_change_nothing,
  no_more_is_asked_than_planned, no_more_is_served_than_there_is, served_before, shortfall,
  shortfalls, turn_of, what_a_draw_gets,
}
import ./stock { ReportedGrams, Stock, after_report }
import ./supplies { is_lost }
import ./week { Week }

// A portion that was set aside on `night`. `used` is for dinners whose nights have passed, and
// `reserved` for those that are still to come.
pub data Line {
  portion: Size,
  night: Night,
  stock: Stock,
  used: Int,
  reserved: Int,
  history: History,
}

pub fn Line.spare(self) -> Int { @stock.grams() - @used - @reserved }

// Whether the portion's dinner is cooked tonight or earlier, and the dish lacks nothing.
pub spec fn has_line(week: Week, portion: Size) -> Bool {
  is_made(week.menu, week.plan, portion)
    and week.plan.night_of(week.menu.portions[portion].dinner) is some(night)
    and Int(night) <= week.today
}

pub spec fn used_of(week: Week, portion: Size) -> Int {
  served_before(week.menu, week.plan, portion, Turn { night: week.next_night, line: 0 })
}

// Whether the portion is in the fridge, and `line` is true of it.
pub spec fn is_line_of(week: Week, line: Line) -> Bool {
  (menu, plan) = (week.menu, week.plan)
  has_line(week, line.portion)
    and plan.night_of(menu.portions[line.portion].dinner) == some(line.night)
    and line.stock == stock_of(week, line.portion)
    and line.used == used_of(week, line.portion)
    and line.used + line.reserved
      == served_before(menu, plan, line.portion, Turn { night: week_end, line: 0 })
    and is_history_of_portion(menu, plan, line.portion, line.history)
}

// My dinners never get more of a leftover than I really have. Every published menu has enough.
pub proof fn no_line_is_overdrawn(week: Week, line: Line) {
  require is_line_of(week, line), week.menu.has_enough()
  claim line.used >= 0 and line.reserved >= 0 and line.used + line.reserved <= line.stock.grams()

  (menu, plan) = (week.menu, week.plan)
  (now, end) = (Turn { night: week.next_night, line: 0 }, Turn { night: week_end, line: 0 })
  no_more_is_served_than_there_is(menu, plan, line.portion, end)
  serving_only_grows(menu, plan, line.portion, now, end)

  // A line that has no report gives each dinner all that it asks for, and the menu has enough.
  no_more_is_asked_than_planned(menu, plan, line.portion, end)
}

// Whether `portion` comes before line `at` of `night`, by night and then in the menu's order.
spec fn is_listed_before(week: Week, portion: Size, night: Int, at: Int) -> Bool {
  week.menu.portions.get(portion) is some(listed)
    and week.plan.night_of(listed.dinner) is some(own)
    and (Int(own) < night or (Int(own) == night and portion < at))
}

spec fn are_lines_before(week: Week, found: [Line], night: Int, at: Int) -> Bool {
  (every line in found { is_listed_before(week, line.portion, night, at) })
    and (every portion in 0..week.menu.portions.size {
      if has_line(week, portion) and is_listed_before(week, portion, night, at) {
        any line in found { line.portion == portion }
      }
    })
    and every later in 0..found.size {
      every earlier in 0..later {
        is_listed_before(
          week,
          found[earlier].portion,
          Int(found[later].night),
          found[later].portion,
        )
      }
    }
}

// Returns a line for each portion that's in the fridge, by night and then in the menu's order.
pub fn lines(week: Week) -> List<Line> {
  claim every line in result { is_line_of(week, line) }
  claim every at in 0..week.menu.portions.size {
    if has_line(week, at) {
      any line in result { line.portion == at }
    }
  }

  claim every later in 0..result.size {
    every earlier in 0..later {
      (first, second) = (result[earlier], result[later])
      Int(first.night) < Int(second.night)
        or (first.night == second.night and first.portion < second.portion)
    }
  }

  (menu, plan) = (week.menu, week.plan)
  (histories, short) = (follow_portions(menu, plan), shortfalls(menu, plan))
  var found = List<Line>()
  for days, night in Night.all {
    if days > week.today { break }
    for at, portion in menu.portions {
      invariant are_lines_before(week, found, days, at)
      invariant every line in found { is_line_of(week, line) }

      if plan.night_of(portion.dinner) != some(night) { continue }
      history = histories[at] else continue
      used = grams_served(menu, plan, short, at, before: week.next_night)
      reserved = grams_served(menu, plan, short, at, before: week_end) - used
      found.push(Line { portion: at, night, stock: stock_of(week, at), used, reserved, history })
    }
  }

  found
}

pub fn stock_of(week: Week, portion: Size) -> Stock {
  // Until there's a report, a line has the planner's figure, 0 and 0.
  claim if week.plan.stock.get(portion) is some(reported) {
    result == reported
  } else {
    result.set_aside == week.menu.portions[portion].grams
      and result.topped_up == 0
      and result.removed == 0
      and result.had.is_empty()
  }

  week.plan.stock.get(portion) else Stock { set_aside: week.menu.portions[portion].grams }
}

// A figure that's none is left as it was.
pub data Report { set_aside: ReportedGrams? = none, removed: ReportedGrams? = none }

pub type ReportRefusal = not_in_fridge | overdrawn(grams_over: Int)

pub fn record(edit week: Week, portion: Size, report: Report) {
  require portion < week.menu.portions.size
  claim if fails { identical(week, old week) }

  // It's refused for just these reasons.
  spec was = stock_of(old week, portion)
  spec put_by = report.set_aside else was.set_aside
  spec taken_out = report.removed else was.removed
  claim (fails ReportRefusal.not_in_fridge) == not has_line(old week, portion)
  claim fails
    == (not has_line(old week, portion)
      or put_by + was.topped_up - taken_out < used_of(old week, portion))

  // A refusal says how far the report falls below what has been used.
  claim if fails ReportRefusal.overdrawn(grams) {
    put_by + was.topped_up - taken_out + grams == used_of(old week, portion)
  }

  // It replaces the figures that it gives, and changes nothing else.
  claim if succeeds {
    week.plan.stock.get(portion) is some(now)
      and now.set_aside == put_by
      and now.removed == taken_out
      and now.topped_up == was.topped_up
  }

  // What it adds is never for a night that has passed, even if an earlier one is skipped later.
  claim if succeeds and (old week.plan.stock).has(portion) {
    week.plan.stock.get(portion) is some(now)
      and every night in 0..min(old week.next_night, week_end) {
        now.grams_by(night) == min(was.grams_by(night), now.grams())
      }
  }

  claim every other: Size {
    other == portion or week.plan.stock.get(other) == (old week.plan.stock).get(other)
  }

  claim week.plan.nights == old week.plan.nights
    and identical(week.plan.bought, old week.plan.bought)
  claim identical(week.skipped, old week.skipped) and identical(week.pinned, old week.pinned)

  // A dinner that has a report has been cooked, even if it's tonight's.
  claim if succeeds {
    week.plan.night_of(week.menu.portions[portion].dinner) is some(night) and week.has_passed(night)
  }

  // A dinner whose night has passed keeps just the grams that it got, and just its losses.
  claim every at in 0..week.menu.draws.size {
    if nights_before(week.menu, week.plan, at) < week.next_night {
      shortfall(week.menu, week.plan, at) == shortfall(week.menu, old week.plan, at)
        and is_lost(week.menu, week.plan, at) == is_lost(week.menu, old week.plan, at)
    }
  }

  line =
    lines(week).first_where(line => line.portion == portion) else fail ReportRefusal.not_in_fridge
  set_aside = report.set_aside else line.stock.set_aside
  removed = report.removed else line.stock.removed
  grams_over = line.used - (set_aside + line.stock.topped_up - removed)
  if grams_over > 0 { fail ReportRefusal.overdrawn(grams_over) }

  var plan = week.plan
  plan.stock[portion] =
    after_report(week.plan.stock.get(portion), set_aside, removed, week.next_night)
  spec before = week
  week.adopt(plan)
  prove every at in 0..week.menu.draws.size {
    if nights_before(week.menu, week.plan, at) < week.next_night {
      shortfall(week.menu, week.plan, at) == shortfall(week.menu, before.plan, at)
    }
  } by {
    what_was_used_stays_used(before, week, portion, at)
  }

  prove every at in 0..week.menu.draws.size {
    if nights_before(week.menu, week.plan, at) < week.next_night {
      is_lost(week.menu, week.plan, at) == is_lost(week.menu, before.plan, at)
    }
  } by {
    the_same_grams_lose_the_same(week.menu, before.plan, week.plan, at)
  }
}

// ## Why a report leaves the past alone

proof fn what_was_used_stays_used(before: Week, after: Week, portion: Size, at: Size) {
  spec menu = before.menu

  require after.menu == menu, after.today == before.today, has_line(before, portion)
  require after.plan.nights == before.plan.nights, after.plan.bought == before.plan.bought
  require every other: Size {
    other == portion or after.plan.stock.get(other) == before.plan.stock.get(other)
  }

  require after.plan.stock.get(portion) is some(stock)
    and stock.grams() >= used_of(before, portion)
    and if before.plan.stock.get(portion) is some(was) {
      every night in 0..min(before.next_night, week_end) {
        stock.grams_by(night) == min(was.grams_by(night), stock.grams())
      }
    } else {
      stock.had.is_empty()
    }

  require at < menu.draws.size, nights_before(menu, after.plan, at) < after.next_night

  claim shortfall(menu, after.plan, at) == shortfall(menu, before.plan, at)

  if menu.draws[at].portion != portion {
    equal_plans_share_alike(menu, before.plan, after.plan, at)
  } else if has_share(menu, before.plan, at) {
    now = Turn { night: before.next_night, line: 0 }
    prove every other in 0..menu.draws.size {
      if asks(menu, before.plan, portion, now, other) > 0 {
        gone = served_ahead(menu, before.plan, other)
        share_after(menu, before.plan, other, gone) == share_after(menu, after.plan, other, gone)
      }
    } by {
      what_a_draw_gets(menu, before.plan, other)
      a_draw_counts_after_its_turn(menu, before.plan, other, now)
    }

    later_turns_change_nothing(menu, before.plan, after.plan, portion, now)
  }
}

proof fn the_same_grams_lose_the_same(menu: Menu, before: Plan, after: Plan, at: Size) {
  require before.nights == after.nights, before.bought == after.bought, at < menu.draws.size
  require every other in 0..menu.draws.size {
    if nights_before(menu, before, other) <= nights_before(menu, before, at) {
      shortfall(menu, after, other) == shortfall(menu, before, other)
    }
  }

  decreases nights_before(menu, before, at)
  claim arrives(menu, before, at) == arrives(menu, after, at)
  claim is_lost(menu, after, at) == is_lost(menu, before, at)

  stock_changes_no_lot(menu, before, after, at)
  prove every earlier in 0..menu.draws.size {
    if nights_before(menu, before, earlier) < nights_before(menu, before, at) {
      arrives(menu, before, earlier) == arrives(menu, after, earlier)
    }
  } by {
    the_same_grams_lose_the_same(menu, before, after, earlier)
  }
}
