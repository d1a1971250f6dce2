// Decides what goes on a shopping list, and lists those items in order.
import ./chains { Plan, nights_before }
import ./menu { Night }
import ./purchase_nights { rebuys_only_lost }
import ./replacements { is_added, leaves_off, with_replacements }
import ./shares { shortfall }
import ./top_ups { is_topped_up, top_up, top_ups, top_ups_finish_the_job, with_top_ups }
import ./week { Week }

// Returns the week's plan with some draws bought, or bought again, and some portions topped up. The
// top-ups come last, since a draw that's bought whole frees its share.
pub fn with_items(week: Week) -> Plan {
  claim week.is_mended_by(result)
  claim result.nights == week.plan.nights and rebuys_only_lost(week.menu, week.plan, result)
  claim if week.is_mended_by(week.plan) { result == week.plan }

  // Each item is bought for its dinner's night, and none for a dinner that's skipped or has passed.
  claim every at, draw in week.menu.draws {
    if is_added(week, result, at) {
      result.night_of(draw.dinner) is some(night)
        and Int(night) >= week.next_night
        and result.bought.get(at) == some(night)
    }
  }

  // Each top-up adds just the grams that a coming dinner is short of, to a leftover that it gets
  // some of. Nothing else in the fridge changes.
  claim is_topped_up(week, result, week.menu.draws.size, result.stock)
  claim every at, draw in week.menu.draws { top_up(week, result, at) < draw.grams }

  // A dinner whose night has passed keeps just the grams that it had.
  claim every at in 0..week.menu.draws.size {
    if nights_before(week.menu, week.plan, at) < week.next_night {
      shortfall(week.menu, result, at) == shortfall(week.menu, week.plan, at)
    }
  }

  // Nothing is bought whole that needn't be: with it left off the list, a coming dinner gets none.
  claim every other: Plan {
    every item, _ in result.bought {
      if is_added(week, result, item) and leaves_off(week, result, item, other) {
        week.will_miss(other, item) and not week.is_mended_by(other)
      }
    }
  }

  replaced = with_replacements(week)
  plan = with_top_ups(week, replaced)
  proof top_ups_finish_the_job(week, replaced, plan)
  plan
}

pub spec fn is_listed(week: Week, plan: Plan, at: Size) -> Bool {
  is_added(week, plan, at) or top_up(week, plan, at) > 0
}

// Whether `items` has each draw that's listed once, with its dinner's night, soonest first.
pub spec fn is_list_of(week: Week, plan: Plan, items: [(Night, Size)]) -> Bool {
  draws = week.menu.draws
  (every (night, at) in items {
    at < draws.size and is_listed(week, plan, at) and plan.night_of(draws[at].dinner) == some(night)
  })
    and (every at, draw in draws {
      if is_listed(week, plan, at) and plan.night_of(draw.dinner) is some(night) {
        items.has((night, at))
      }
    })
    and every later in 0..items.size {
      every earlier in 0..later {
        Int(items[earlier].0) <= Int(items[later].0) and items[earlier].1 != items[later].1
      }
    }
}

// Whether the list has that food for that night's dinner.
pub spec fn is_wanted_on(week: Week, plan: Plan, food: Str, night: Night) -> Bool {
  any at, draw in week.menu.draws {
    is_listed(week, plan, at)
      and week.menu.portions[draw.portion].food == food
      and plan.night_of(draw.dinner) == some(night)
  }
}

pub spec fn is_first_wanted_on(week: Week, plan: Plan, food: Str, night: Night) -> Bool {
  is_wanted_on(week, plan, food, night) and every other: Night {
    if is_wanted_on(week, plan, food, other) { Int(night) <= Int(other) }
  }
}

// The draws that `plan` buys or tops up, each with its dinner's night, soonest first.
pub fn listed(week: Week, plan: Plan) -> List<(Night, Size)> {
  claim result == plan.servings(week.menu).filter(((_, at)) => is_listed(week, plan, at))
  claim is_list_of(week, plan, result)

  topped_up = top_ups(week, plan)
  plan.servings(week.menu).filter(((_, at)) => {
    is_new = plan.bought.has(at) and plan.bought.get(at) != week.plan.bought.get(at)
    is_new or topped_up[at] > 0
  })
}
