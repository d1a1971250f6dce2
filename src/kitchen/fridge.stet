// What's in a subscriber's fridge, and whom it's for, and their reports of what's really there.
import ./chains { follow_portions, is_history_of_portion, is_made }
import ./history { History }
import ./menu { Night }
import ./shares { ReportedGrams, Stock, Turn, grams_served, served_before, shortfalls }
import ./week { Week }

// A portion that was set aside on `night`. `used` is for dinners whose nights have passed, and
// `reserved` for those that are still to come.
pub data Line {
  portion: Size,
  night: Night,
  stock: Stock,
  used: Int,
  reserved: Int,
  history: History,
}

pub fn Line.spare(self) -> Int { @stock.grams() - @used - @reserved }

// Whether the portion's dinner is cooked tonight or earlier, and the dish lacks nothing.
pub spec fn has_line(week: Week, portion: Size) -> Bool {
  is_made(week.menu, week.plan, portion)
    and week.plan.night_of(week.menu.portions[portion].dinner) is some(night)
    and Int(night) <= week.today
}

pub spec fn used_of(week: Week, portion: Size) -> Int {
  served_before(week.menu, week.plan, portion, Turn { night: week.next_night, line: 0 })
}

// Whether the portion is in the fridge, and `line` is true of it.
pub spec fn is_line_of(week: Week, line: Line) -> Bool {
  (menu, plan) = (week.menu, week.plan)
  has_line(week, line.portion)
    and plan.night_of(menu.portions[line.portion].dinner) == some(line.night)
    and line.stock == stock_of(week, line.portion)
    and line.used == used_of(week, line.portion)
    and line.used + line.reserved
      == served_before(menu, plan, line.portion, Turn { night: 7, line: 0 })
    and is_history_of_portion(menu, plan, line.portion, line.history)
}

// Returns a line for each portion that's in the fridge, by night and then in the menu's order.
pub fn lines(week: Week) -> List<Line> {
  claim every line in result { is_line_of(week, line) }
  claim every at in 0..week.menu.portions.size {
    if has_line(week, at) {
      any line in result { line.portion == at }
    }
  }

  claim every later in 0..result.size {
    every earlier in 0..later {
      (first, second) = (result[earlier], result[later])
      Int(first.night) < Int(second.night)
        or (first.night == second.night and first.portion < second.portion)
    }
  }

  (menu, plan) = (week.menu, week.plan)
  (histories, short) = (follow_portions(menu, plan), shortfalls(menu, plan))
  var found = List<Line>()
  for days, night in Night.all {
    if days > week.today { break }
    for at, portion in menu.portions {
      if plan.night_of(portion.dinner) != some(night) { continue }
      history = histories[at] else continue
      used = grams_served(menu, plan, short, at, before: week.next_night)
      reserved = grams_served(menu, plan, short, at, before: Night.all.size) - used
      found.push(Line { portion: at, night, stock: stock_of(week, at), used, reserved, history })
    }
  }

  found
}

pub fn stock_of(week: Week, portion: Size) -> Stock {
  week.plan.stock.get(portion) else Stock { set_aside: week.menu.portions[portion].grams }
}

// A figure that's none is left as it was.
pub data Report { set_aside: ReportedGrams? = none, removed: ReportedGrams? = none }

pub type ReportRefusal = not_in_fridge | overdrawn

pub fn record(edit week: Week, portion: Size, report: Report) {
  require portion < week.menu.portions.size
  claim if fails { identical(week, old week) }

  // It's refused for just these reasons.
  spec was = stock_of(old week, portion)
  spec put_by = report.set_aside else was.set_aside
  spec taken_out = report.removed else was.removed
  claim (fails ReportRefusal.not_in_fridge) == not has_line(old week, portion)
  claim fails
    == (not has_line(old week, portion)
      or put_by + was.topped_up - taken_out < used_of(old week, portion))

  // It replaces the figures that it gives, and changes nothing else.
  claim if succeeds {
    week.plan.stock.get(portion) is some(now)
      and now.set_aside == put_by
      and now.removed == taken_out
      and now.topped_up == was.topped_up
  }

  claim every other: Size {
    other == portion or week.plan.stock.get(other) == (old week.plan.stock).get(other)
  }

  claim week.plan.nights == old week.plan.nights
    and identical(week.plan.bought, old week.plan.bought)
  claim identical(week.skipped, old week.skipped) and identical(week.pinned, old week.pinned)

  line =
    lines(week).first_where(line => line.portion == portion) else fail ReportRefusal.not_in_fridge
  set_aside = report.set_aside else line.stock.set_aside
  removed = report.removed else line.stock.removed
  if set_aside + line.stock.topped_up - removed < line.used { fail ReportRefusal.overdrawn }

  var plan = week.plan
  plan.stock[portion] = Stock { ..line.stock, set_aside, removed }
  week.adopt(plan)
}
