// What it means for a plan to leave alone the nights of a week that have passed.
import ./chains { Plan, nights_before }
import ./menu { Menu, Night }
import ./shares { Turn, later_turns_change_nothing, shortfall }
import ./week { Week }

// This is the whole promise, from rule 6 in NOTES.md. Each night that has passed keeps its dinner,
// its purchases and just the grams that it had.
pub spec fn changes_no_passed_night(week: Week, plan: Plan) -> Bool {
  opaque

  menu = week.menu
  (every night: Night {
    if week.has_passed(night) { has_same_dinner_and_purchases(menu, week.plan, plan, night) }
  })
    and every at, draw in menu.draws {
      if week.plan.night_of(draw.dinner) is some(night) and week.has_passed(night) {
        shortfall(menu, plan, at) == shortfall(menu, week.plan, at)
      }
    }
}

// The part of that which is about one night, apart from its grams.
spec fn has_same_dinner_and_purchases(menu: Menu, before: Plan, after: Plan, night: Night) -> Bool {
  (every dinner in 0..menu.dinners.size {
    (before.night_of(dinner) == some(night)) == (after.night_of(dinner) == some(night))
  })
    and every at, draw in menu.draws {
      if before.night_of(draw.dinner) == some(night) {
        before.bought.get(at) == after.bought.get(at)
      }
    }
}

// This is only about where the dinners are. Each night that has passed has the dinner that it had.
// A search for an order keeps to this, and `passed_shares_stand` then gives it the grams too.
pub spec fn moves_no_passed_dinner(week: Week, plan: Plan) -> Bool {
  every dinner in 0..week.menu.dinners.size {
    (before, after) = (week.plan.night_of(dinner), plan.night_of(dinner))
    before == after
      or ((if before is some(night) { Int(night) >= week.next_night })
        and (if after is some(night) { Int(night) >= week.next_night }))
  }
}

// Nothing that's moved or bought for a coming night takes grams from a dinner that has passed.
pub proof fn passed_shares_stand(week: Week, plan: Plan, at: Size) {
  spec menu = week.menu

  require moves_no_passed_dinner(week, plan), plan.stock == week.plan.stock
  require every other in 0..menu.draws.size {
    if nights_before(menu, week.plan, other) < week.next_night {
      plan.bought.has(other) == week.plan.bought.has(other)
    }
  }

  require at < menu.draws.size
  require plan.night_of(menu.draws[at].dinner) is some(night) and Int(night) < week.next_night

  claim shortfall(menu, plan, at) == shortfall(menu, week.plan, at)

  later_turns_change_nothing(menu, plan, week.plan, menu.draws[at].portion, Turn {
    night: week.next_night,
    line: 0,
  })
}
