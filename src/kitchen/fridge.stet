// What's in a subscriber's fridge, and whom it's for.
import ./chains { follow_portions, is_history_of_portion, is_made }
import ./history { History }
import ./menu { Night }
import ./shares { Stock, Turn, grams_served, served_before, shortfalls }
import ./week { Week }

// A portion that was set aside on `night`. `used` is for dinners whose nights have passed, and
// `reserved` for those that are still to come.
pub data Line {
  portion: Size,
  night: Night,
  stock: Stock,
  used: Int,
  reserved: Int,
  history: History,
}

pub fn Line.spare(self) -> Int { @stock.grams() - @used - @reserved }

// Whether the portion's dinner is cooked tonight or earlier, and the dish lacks nothing.
pub spec fn has_line(week: Week, portion: Size) -> Bool {
  is_made(week.menu, week.plan, portion)
    and week.plan.night_of(week.menu.portions[portion].dinner) is some(night)
    and Int(night) <= week.today
}

pub spec fn used_of(week: Week, portion: Size) -> Int {
  served_before(week.menu, week.plan, portion, Turn { night: week.next_night, line: 0 })
}

// Whether the portion is in the fridge, and `line` is true of it.
pub spec fn is_line_of(week: Week, line: Line) -> Bool {
  (menu, plan) = (week.menu, week.plan)
  has_line(week, line.portion)
    and plan.night_of(menu.portions[line.portion].dinner) == some(line.night)
    and line.stock == stock_of(week, line.portion)
    and line.used == used_of(week, line.portion)
    and line.used + line.reserved
      == served_before(menu, plan, line.portion, Turn { night: 7, line: 0 })
    and is_history_of_portion(menu, plan, line.portion, line.history)
}

// Returns a line for each portion that's in the fridge, by night and then in the menu's order.
pub fn lines(week: Week) -> List<Line> {
  claim every line in result { is_line_of(week, line) }
  claim every at in 0..week.menu.portions.size {
    if has_line(week, at) {
      any line in result { line.portion == at }
    }
  }

  claim every later in 0..result.size {
    every earlier in 0..later {
      (first, second) = (result[earlier], result[later])
      Int(first.night) < Int(second.night)
        or (first.night == second.night and first.portion < second.portion)
    }
  }

  (menu, plan) = (week.menu, week.plan)
  (histories, short) = (follow_portions(menu, plan), shortfalls(menu, plan))
  var found = List<Line>()
  for days, night in Night.all {
    if days > week.today { break }
    for at, portion in menu.portions {
      if plan.night_of(portion.dinner) != some(night) { continue }
      history = histories[at] else continue
      used = grams_served(menu, plan, short, at, before: week.next_night)
      reserved = grams_served(menu, plan, short, at, before: Night.all.size) - used
      found.push(Line { portion: at, night, stock: stock_of(week, at), used, reserved, history })
    }
  }

  found
}

pub fn stock_of(week: Week, portion: Size) -> Stock {
  week.plan.stock.get(portion) else Stock { set_aside: week.menu.portions[portion].grams }
}
