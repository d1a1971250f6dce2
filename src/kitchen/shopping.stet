// Mends a week by topping up the leftovers that run short, and buying fresh food in place of the
// other leftovers and purchases that are lost.
import ./chains { Plan, is_served_alike, nights_before }
import ./menu { Menu, Night }
import ./purchase_nights { rebuys_only_lost }
import ./shares {
  Turn, a_draw_counts_after_its_turn, asks, served_before, served_ahead, serving_only_grows,
  share_after, gets_none, has_share, later_turns_change_nothing, shortfall, shortfalls, turn_of,
  what_a_draw_gets,
}
import ./stock { Stocks }
import ./supplies { is_missing }
import ./week { Week, passed_shares_stand }

// Returns the week's plan with some draws bought, or bought again, and some portions topped up. The
// top-ups come last, since a draw that's bought whole frees its share. This settles the list's
// items, and `with_trips` then settles when each is bought.
pub fn with_shopping(week: Week) -> Plan {
  claim week.is_mended_by(result)
  claim result.nights == week.plan.nights and rebuys_only_lost(week.menu, week.plan, result)
  claim if week.is_mended_by(week.plan) { result == week.plan }

  // Each item is bought for its dinner's night, and none for a dinner that's skipped or has passed.
  claim every at, draw in week.menu.draws {
    if is_added(week, result, at) {
      result.night_of(draw.dinner) is some(night)
        and Int(night) >= week.next_night
        and result.bought.get(at) == some(night)
    }
  }

  // Each top-up adds just the grams that a coming dinner is short of, to a leftover that it gets
  // some of. Nothing else in the fridge changes.
  claim is_topped_up(week, result, week.menu.draws.size, result.stock)
  claim every at, draw in week.menu.draws { top_up(week, result, at) < draw.grams }

  // A dinner whose night has passed keeps just the grams that it had.
  claim every at in 0..week.menu.draws.size {
    if nights_before(week.menu, week.plan, at) < week.next_night {
      shortfall(week.menu, result, at) == shortfall(week.menu, week.plan, at)
    }
  }

  // Nothing is bought whole that needn't be: with it left off the list, a coming dinner gets none.
  claim every other: Plan {
    every item, _ in result.bought {
      if is_added(week, result, item) and leaves_off(week, result, item, other) {
        week.will_miss(other, item) and not week.is_mended_by(other)
      }
    }
  }

  replaced = with_purchases(week)
  plan = with_top_ups(week, replaced)
  proof top_ups_finish_the_job(week, replaced, plan)
  plan
}

// The grams that a coming dinner would be short of with `plan`'s purchases, if nothing more were
// topped up.
pub spec fn top_up(week: Week, plan: Plan, at: Size) -> Int {
  if nights_before(week.menu, plan, at) < week.next_night { return 0 }
  shortfall(week.menu, Plan { ..plan, stock: week.plan.stock }, at)
}

pub fn top_ups(week: Week, plan: Plan) -> List<Int> {
  claim result.size == week.menu.draws.size
  claim every at in 0..result.size { result[at] == top_up(week, plan, at) }

  short = shortfalls(week.menu, Plan { ..plan, stock: week.plan.stock })
  List.filled_by(short.size, at => {
    if week.is_coming(plan, week.menu.draws[at].dinner) { short[at] } else { 0 }
  })
}

pub spec fn is_listed(week: Week, plan: Plan, at: Size) -> Bool {
  is_added(week, plan, at) or top_up(week, plan, at) > 0
}

// Whether `items` has each draw that's listed once, with its dinner's night, soonest first.
pub spec fn is_list_of(week: Week, plan: Plan, items: [(Night, Size)]) -> Bool {
  draws = week.menu.draws
  (every (night, at) in items {
    at < draws.size and is_listed(week, plan, at) and plan.night_of(draws[at].dinner) == some(night)
  })
    and (every at, draw in draws {
      if is_listed(week, plan, at) and plan.night_of(draw.dinner) is some(night) {
        items.has((night, at))
      }
    })
    and every later in 0..items.size {
      every earlier in 0..later {
        Int(items[earlier].0) <= Int(items[later].0) and items[earlier].1 != items[later].1
      }
    }
}

// Whether the list has that food for that night's dinner.
pub spec fn is_wanted_on(week: Week, plan: Plan, food: Str, night: Night) -> Bool {
  any at, draw in week.menu.draws {
    is_listed(week, plan, at)
      and week.menu.portions[draw.portion].food == food
      and plan.night_of(draw.dinner) == some(night)
  }
}

pub spec fn is_first_wanted_on(week: Week, plan: Plan, food: Str, night: Night) -> Bool {
  is_wanted_on(week, plan, food, night) and every other: Night {
    if is_wanted_on(week, plan, food, other) { Int(night) <= Int(other) }
  }
}

// The draws that `plan` buys or tops up, each with its dinner's night, soonest first.
pub fn listed(week: Week, plan: Plan) -> List<(Night, Size)> {
  claim result == plan.servings(week.menu).filter(((_, at)) => is_listed(week, plan, at))
  claim is_list_of(week, plan, result)

  topped_up = top_ups(week, plan)
  plan.servings(week.menu).filter(((_, at)) => {
    is_new = plan.bought.has(at) and plan.bought.get(at) != week.plan.bought.get(at)
    is_new or topped_up[at] > 0
  })
}

// Whether `stock` is the week's, with the top-ups of the menu's first `lines` draws added.
pub spec fn is_topped_up(week: Week, plan: Plan, lines: Size, stock: Stocks) -> Bool {
  draws = week.menu.draws
  done = min(lines, draws.size)
  (every at in 0..done {
    if top_up(week, plan, at) > 0 {
      week.plan.stock.get(draws[at].portion) is some(was)
        and stock.get(draws[at].portion) is some(now)
        and now.set_aside == was.set_aside
        and now.removed == was.removed
        and now.had == was.had
        and now.topped_up == was.topped_up + top_up(week, plan, at)
    }
  })
    and every portion: Size {
      stock.get(portion) == week.plan.stock.get(portion)
        or any at in 0..done { draws[at].portion == portion and top_up(week, plan, at) > 0 }
    }
}

fn with_top_ups(week: Week, replaced: Plan) -> Plan {
  proved require misses_nothing(week, replaced)
  claim is_finish_of(week, replaced, result)

  var stocks = week.plan.stock
  for at, grams in top_ups(week, replaced) {
    invariant is_topped_up(week, replaced, at, stocks)

    if grams == 0 { continue }
    prove every earlier in 0..at {
      week.menu.draws[earlier].portion != week.menu.draws[at].portion
        or top_up(week, replaced, earlier) == 0
    } by {
      one_top_up_for_a_portion(week, replaced, earlier, at)
    }

    edit stock = stocks.get(week.menu.draws[at].portion)
      else panic("only a portion that has a report runs short")
    stock.top_up(grams)
  }

  Plan { ..replaced, stock: stocks }
}

// Buys the soonest draw that's missing and then looks again, since that often mends the rest of the
// chain.
fn with_purchases(week: Week) -> Plan {
  claim misses_nothing(week, result)
  claim result.nights == week.plan.nights and rebuys_only_lost(week.menu, week.plan, result)
  claim if week.is_mended_by(week.plan) { identical(result, week.plan) }
  claim every item: Size {
    if is_added(week, result, item) {
      is_needed(week, result, item)
        and result.bought.get(item) == result.night_of(week.menu.draws[item].dinner)
    }
  }

  var plan = week.plan
  while week.next_missing(plan) is some(at) {
    invariant identical(plan.stock, week.plan.stock) and plan.nights == week.plan.nights
    invariant rebuys_only_lost(week.menu, week.plan, plan)
    invariant every item: Size {
      if is_added(week, plan, item) {
        is_needed(week, plan, item)
          and plan.bought.get(item) == plan.night_of(week.menu.draws[item].dinner)
      }
    }

    spec before = plan
    plan.bought[at] = plan.night_of(week.menu.draws[at].dinner)
      else panic("only a dinner that's cooked loses anything")
    proof soonest_loss_is_needed(week, before, at, plan)
  }

  plan
}

// Whether `plan` buys the draw, and the subscriber hasn't bought it for that night already.
pub spec fn is_added(week: Week, plan: Plan, at: Size) -> Bool {
  plan.bought.has(at) and plan.bought.get(at) != week.plan.bought.get(at)
}

// Whether `other` is `plan` with `item` left off its list, so that any earlier purchase stands.
pub spec fn leaves_off(week: Week, plan: Plan, item: Size, other: Plan) -> Bool {
  other.nights == plan.nights
    and other.stock == plan.stock
    and other.bought.get(item) == week.plan.bought.get(item)
    and every at: Size { at == item or other.bought.get(at) == plan.bought.get(at) }
}

// ## Why no item is needless
// Each is missing when it's bought, and later ones take their turns after it, so they can't mend
// it.

// Whether no coming draw before the item is missing, and the item is missing unless it's bought,
// whatever is bought after it.
spec fn is_needed(week: Week, plan: Plan, item: Size) -> Bool {
  menu = week.menu
  turn = turn_of(menu, plan, item)
  item < menu.draws.size
    and turn.night >= week.next_night
    and (every at in 0..menu.draws.size {
      if turn_of(menu, plan, at).is_before(turn) { not week.will_miss(plan, at) }
    })
    and every other: Plan {
      if agree_before(menu, plan, other, turn)
          and other.bought.get(item) == week.plan.bought.get(item) {
        is_missing(menu, other, item)
      }
    }
}

// Whether the plans buy the same before `turn`, and run out of each portion at the same turns up to
// there.
spec fn agree_before(menu: Menu, plan: Plan, other: Plan, turn: Turn) -> Bool {
  plan.nights == other.nights
    and (every at in 0..menu.draws.size {
      if turn_of(menu, plan, at).is_before(turn) { plan.bought.get(at) == other.bought.get(at) }
    })
    and every at in 0..menu.draws.size {
      if not turn.is_before(turn_of(menu, plan, at)) {
        has_run_out(menu, plan, at) == has_run_out(menu, other, at)
      }
    }
}

// Whether none of the draw's portion is left for it when its turn comes.
spec fn has_run_out(menu: Menu, plan: Plan, at: Size) -> Bool {
  share_after(menu, plan, at, served_ahead(menu, plan, at)) == 0
}

proof fn soonest_loss_is_needed(week: Week, before: Plan, lost: Size, after: Plan) {
  require leaves_off(week, after, lost, before), week.will_miss(before, lost)

  spec menu = week.menu
  spec turn = turn_of(menu, before, lost)

  require every at in 0..menu.draws.size {
    if turn_of(menu, before, at).is_before(turn) { not week.will_miss(before, at) }
  }

  claim is_needed(week, after, lost)
  claim every item: Size {
    if is_needed(week, before, item) { is_needed(week, after, item) }
  }

  later_purchases_empty_nothing(menu, before, after, turn)
  prove every at in 0..menu.draws.size {
    if turn_of(menu, before, at).is_before(turn) {
      is_missing(menu, before, at) == is_missing(menu, after, at)
    }
  } by {
    later_purchases_change_nothing(menu, before, after, at)
  }

  prove every other: Plan {
    if agree_before(menu, before, other, turn)
        and other.bought.get(lost) == before.bought.get(lost) {
      is_missing(menu, other, lost)
    }
  } by {
    later_purchases_change_nothing(menu, before, other, lost)
  }
}

proof fn later_purchases_empty_nothing(menu: Menu, plan: Plan, other: Plan, turn: Turn) {
  require plan.nights == other.nights, plan.stock == other.stock
  require every at in 0..menu.draws.size {
    if turn_of(menu, plan, at).is_before(turn) { plan.bought.get(at) == other.bought.get(at) }
  }

  claim agree_before(menu, plan, other, turn)

  prove every at in 0..menu.draws.size {
    if not turn.is_before(turn_of(menu, plan, at)) {
      has_run_out(menu, plan, at) == has_run_out(menu, other, at)
    }
  } by {
    later_turns_change_nothing(menu, plan, other, menu.draws[at].portion, turn_of(menu, plan, at))
  }
}

proof fn later_purchases_change_nothing(menu: Menu, plan: Plan, other: Plan, at: Size) {
  require at < menu.draws.size, agree_before(menu, plan, other, turn_of(menu, plan, at))
  require plan.bought.get(at) == other.bought.get(at)
  decreases nights_before(menu, plan, at)
  claim is_served_alike(menu, plan, other, at)
  claim gets_none(menu, plan, at) == gets_none(menu, other, at)
  claim is_missing(menu, plan, at) == is_missing(menu, other, at)

  if has_share(menu, plan, at) { what_a_draw_gets(menu, plan, at) }

  prove every earlier in 0..menu.draws.size {
    if nights_before(menu, plan, earlier) < nights_before(menu, plan, at) {
      is_served_alike(menu, plan, other, earlier)
        and gets_none(menu, plan, earlier) == gets_none(menu, other, earlier)
    }
  } by {
    later_purchases_change_nothing(menu, plan, other, earlier)
  }
}

// ## Why the top-ups finish the job
// A draw that's topped up gets the last gram of its portion, before and after. So no other draw's
// share changes.

spec fn misses_nothing(week: Week, replaced: Plan) -> Bool {
  identical(replaced.stock, week.plan.stock)
    and every at in 0..week.menu.draws.size { not week.will_miss(replaced, at) }
}

spec fn is_finish_of(week: Week, replaced: Plan, plan: Plan) -> Bool {
  plan.nights == replaced.nights
    and identical(plan.bought, replaced.bought)
    and is_topped_up(week, replaced, week.menu.draws.size, plan.stock)
}

proof fn one_top_up_for_a_portion(week: Week, replaced: Plan, at: Size, other: Size) {
  spec menu = week.menu

  require misses_nothing(week, replaced), at < other < menu.draws.size

  claim menu.draws[at].portion != menu.draws[other].portion
    or top_up(week, replaced, at) == 0
    or top_up(week, replaced, other) == 0

  if top_up(week, replaced, at) > 0 and top_up(week, replaced, other) > 0 {
    a_draw_counts_after_its_turn(menu, replaced, at, turn_of(menu, replaced, other))
    a_draw_counts_after_its_turn(menu, replaced, other, turn_of(menu, replaced, at))
    what_a_draw_gets(menu, replaced, at)
    what_a_draw_gets(menu, replaced, other)
  }
}

proof fn a_top_up_helps_only_its_draw(week: Week, replaced: Plan, plan: Plan, at: Size) {
  spec menu = week.menu

  require misses_nothing(week, replaced), is_finish_of(week, replaced, plan), at < menu.draws.size

  claim has_run_out(menu, replaced, at) == has_run_out(menu, plan, at)
  claim shortfall(menu, plan, at) == shortfall(menu, replaced, at) - top_up(week, replaced, at)

  portion = menu.draws[at].portion
  own = turn_of(menu, replaced, at)
  if has_share(menu, replaced, at) {
    what_a_draw_gets(menu, replaced, at)
    what_a_draw_gets(menu, plan, at)
  }

  lines = range_list(0, menu.draws.size)
  if lines.find_where(
    other => menu.draws[other].portion == portion and top_up(week, replaced, other) > 0
  ) is some(topped) {
    a_top_up_changes_no_earlier_turn(week, replaced, plan, topped, turn_of(menu, replaced, topped))
    if turn_of(menu, replaced, topped).is_before(own) {
      what_a_draw_gets(menu, plan, topped)
      a_draw_counts_after_its_turn(menu, replaced, topped, own)
      a_draw_counts_after_its_turn(menu, plan, topped, own)
      prove has_run_out(menu, replaced, at) and has_run_out(menu, plan, at)

      // A draw that came later would get none, and so would have been bought whole.
      prove not has_share(menu, replaced, at)
    } else {
      a_top_up_changes_no_earlier_turn(week, replaced, plan, topped, own)
      if has_share(menu, replaced, at) and at != topped {
        a_draw_counts_after_its_turn(menu, replaced, at, turn_of(menu, replaced, topped))
        prove shortfall(menu, plan, at) == shortfall(menu, replaced, at)
        prove top_up(week, replaced, at) == 0
      }
    }
  } else {
    prove plan.stock.get(portion) == replaced.stock.get(portion)
    later_turns_change_nothing(menu, replaced, plan, portion, own)
  }
}

// Some is left when the topped draw's turn comes. So an earlier one that's short is held to what
// there was by its night, which the top-up doesn't change.
proof fn a_top_up_changes_no_earlier_turn(
  week: Week,
  replaced: Plan,
  plan: Plan,
  topped: Size,
  turn: Turn,
) {
  spec menu = week.menu

  require misses_nothing(week, replaced),
    is_finish_of(week, replaced, plan),
    topped < menu.draws.size
  require top_up(week, replaced, topped) > 0, not turn_of(menu, replaced, topped).is_before(turn)

  spec portion = menu.draws[topped].portion
  spec ahead = served_ahead(menu, replaced, topped)

  claim has_share(menu, replaced, topped)
    and replaced.stock.get(portion) is some(was)
    and plan.stock.get(portion) is some(now)
    and now.had == was.had
    and was.had.size <= nights_before(menu, replaced, topped)
    and served_before(menu, replaced, portion, turn) <= ahead < was.grams() < now.grams()
    and now.grams() == ahead + menu.draws[topped].grams
  claim served_before(menu, plan, portion, turn) == served_before(menu, replaced, portion, turn)

  prove not week.will_miss(replaced, topped) and has_share(menu, replaced, topped)
  what_a_draw_gets(menu, replaced, topped)
  serving_only_grows(menu, replaced, portion, turn, turn_of(menu, replaced, topped))
  prove replaced.stock.get(portion) is some(was)
    and plan.stock.get(portion) is some(now)
    and now.had == was.had
    and was.had.size <= nights_before(menu, replaced, topped)
    and ahead < was.grams() < now.grams()
    and now.grams() == ahead + menu.draws[topped].grams
  prove every at in 0..menu.draws.size {
    if asks(menu, replaced, portion, turn, at) > 0 {
      gone = served_ahead(menu, replaced, at)
      share_after(menu, replaced, at, gone) == share_after(menu, plan, at, gone)
    }
  } by {
    what_a_draw_gets(menu, replaced, at)
    a_draw_counts_after_its_turn(menu, replaced, at, turn_of(menu, replaced, topped))
  }

  later_turns_change_nothing(menu, replaced, plan, portion, turn)
}

proof fn top_ups_finish_the_job(week: Week, replaced: Plan, plan: Plan) {
  spec menu = week.menu

  require misses_nothing(week, replaced), is_finish_of(week, replaced, plan)
  require replaced.nights == week.plan.nights, rebuys_only_lost(menu, week.plan, replaced)
  require every item: Size {
    if is_added(week, replaced, item) { is_needed(week, replaced, item) }
  }

  claim week.is_mended_by(plan)
  claim every at in 0..menu.draws.size { top_up(week, plan, at) == top_up(week, replaced, at) }
  claim every at in 0..menu.draws.size {
    if nights_before(menu, week.plan, at) < week.next_night {
      shortfall(menu, plan, at) == shortfall(menu, week.plan, at)
    }
  }

  claim every other: Plan {
    every item, _ in plan.bought {
      if is_added(week, plan, item) and leaves_off(week, plan, item, other) {
        week.will_miss(other, item)
      }
    }
  }

  prove every at in 0..menu.draws.size {
    has_run_out(menu, replaced, at) == has_run_out(menu, plan, at)
      and shortfall(menu, plan, at) == shortfall(menu, replaced, at) - top_up(week, replaced, at)
  } by {
    a_top_up_helps_only_its_draw(week, replaced, plan, at)
  }

  prove every other: Plan {
    every item in 0..menu.draws.size {
      if leaves_off(week, plan, item, other) {
        agree_before(menu, replaced, other, turn_of(menu, replaced, item))
      }
    }
  } by {
    later_purchases_empty_nothing(menu, plan, other, turn_of(menu, replaced, item))
  }

  prove every at in 0..menu.draws.size { not week.will_miss(plan, at) } by {
    later_purchases_change_nothing(menu, replaced, plan, at)
  }

  prove every at, draw in menu.draws {
    if replaced.night_of(draw.dinner) is some(night) and Int(night) < week.next_night {
      shortfall(menu, replaced, at) == shortfall(menu, week.plan, at)
    }
  } by {
    passed_shares_stand(week, replaced, at)
  }
}
