// Tops up each portion that a coming dinner gets some of, but not enough.
import ./chains { Plan, nights_before }
import ./passed_nights { passed_shares_stand }
import ./purchase_nights { rebuys_only_lost }
import ./replacements {
  agree_before, has_run_out, is_added, is_needed, later_purchases_change_nothing,
  later_purchases_empty_nothing, leaves_off, misses_nothing,
}
import ./shares {
  Turn, a_draw_counts_after_its_turn, asks, has_share, later_turns_change_nothing, served_ahead,
  served_before, serving_only_grows, share_after, shortfall, shortfalls, turn_of, what_a_draw_gets,
}
import ./stock { Stocks }
import ./week { Week }

// Returns `replaced`, with the top-ups that its coming dinners still need.
pub fn with_top_ups(week: Week, replaced: Plan) -> Plan {
  proved require misses_nothing(week, replaced)
  claim is_finish_of(week, replaced, result)

  var stocks = week.plan.stock
  for at, grams in top_ups(week, replaced) {
    invariant is_topped_up(week, replaced, at, stocks)

    if grams == 0 { continue }
    prove every earlier in 0..at {
      week.menu.draws[earlier].portion != week.menu.draws[at].portion
        or top_up(week, replaced, earlier) == 0
    } by {
      one_top_up_for_a_portion(week, replaced, earlier, at)
    }

    edit stock = stocks.get(week.menu.draws[at].portion)
      else panic("only a portion that has a report runs short")
    stock.top_up(grams)
  }

  Plan { ..replaced, stock: stocks }
}

// The grams that a coming dinner would be short of with `plan`'s purchases, if nothing more were
// topped up.
pub spec fn top_up(week: Week, plan: Plan, at: Size) -> Int {
  if nights_before(week.menu, plan, at) < week.next_night { return 0 }
  shortfall(week.menu, Plan { ..plan, stock: week.plan.stock }, at)
}

pub fn top_ups(week: Week, plan: Plan) -> List<Int> {
  claim result.size == week.menu.draws.size
  claim every at in 0..result.size { result[at] == top_up(week, plan, at) }

  short = shortfalls(week.menu, Plan { ..plan, stock: week.plan.stock })
  List.filled_by(short.size, at => {
    if week.is_coming(plan, week.menu.draws[at].dinner) { short[at] } else { 0 }
  })
}

// Whether `stock` is the week's, with the top-ups of the menu's first `lines` draws added.
pub spec fn is_topped_up(week: Week, plan: Plan, lines: Size, stock: Stocks) -> Bool {
  draws = week.menu.draws
  done = min(lines, draws.size)
  (every at in 0..done {
    if top_up(week, plan, at) > 0 {
      week.plan.stock.get(draws[at].portion) is some(was)
        and stock.get(draws[at].portion) is some(now)
        and now.set_aside == was.set_aside
        and now.removed == was.removed
        and now.had == was.had
        and now.topped_up == was.topped_up + top_up(week, plan, at)
    }
  })
    and every portion: Size {
      stock.get(portion) == week.plan.stock.get(portion)
        or any at in 0..done { draws[at].portion == portion and top_up(week, plan, at) > 0 }
    }
}

// Whether `plan` is `replaced` with all of its top-ups.
pub spec fn is_finish_of(week: Week, replaced: Plan, plan: Plan) -> Bool {
  plan.nights == replaced.nights
    and identical(plan.bought, replaced.bought)
    and is_topped_up(week, replaced, week.menu.draws.size, plan.stock)
}

// ## Why the top-ups finish the job
// A draw that's topped up gets the last gram of its portion, before and after. So no other draw's
// share changes.

proof fn one_top_up_for_a_portion(week: Week, replaced: Plan, at: Size, other: Size) {
  spec menu = week.menu

  require misses_nothing(week, replaced), at < other < menu.draws.size

  claim menu.draws[at].portion != menu.draws[other].portion
    or top_up(week, replaced, at) == 0
    or top_up(week, replaced, other) == 0

  if top_up(week, replaced, at) > 0 and top_up(week, replaced, other) > 0 {
    a_draw_counts_after_its_turn(menu, replaced, at, turn_of(menu, replaced, other))
    a_draw_counts_after_its_turn(menu, replaced, other, turn_of(menu, replaced, at))
    what_a_draw_gets(menu, replaced, at)
    what_a_draw_gets(menu, replaced, other)
  }
}

proof fn a_top_up_helps_only_its_draw(week: Week, replaced: Plan, plan: Plan, at: Size) {
  spec menu = week.menu

  require misses_nothing(week, replaced), is_finish_of(week, replaced, plan), at < menu.draws.size

  claim has_run_out(menu, replaced, at) == has_run_out(menu, plan, at)
  claim shortfall(menu, plan, at) == shortfall(menu, replaced, at) - top_up(week, replaced, at)

  portion = menu.draws[at].portion
  own = turn_of(menu, replaced, at)
  if has_share(menu, replaced, at) {
    what_a_draw_gets(menu, replaced, at)
    what_a_draw_gets(menu, plan, at)
  }

  lines = range_list(0, menu.draws.size)
  if lines.find_where(
    other => menu.draws[other].portion == portion and top_up(week, replaced, other) > 0
  ) is some(topped) {
    a_top_up_changes_no_earlier_turn(week, replaced, plan, topped, turn_of(menu, replaced, topped))
    if turn_of(menu, replaced, topped).is_before(own) {
      what_a_draw_gets(menu, plan, topped)
      a_draw_counts_after_its_turn(menu, replaced, topped, own)
      a_draw_counts_after_its_turn(menu, plan, topped, own)
      prove has_run_out(menu, replaced, at) and has_run_out(menu, plan, at)

      // A draw that came later would get none, and so would have been bought whole.
      prove not has_share(menu, replaced, at)
    } else {
      a_top_up_changes_no_earlier_turn(week, replaced, plan, topped, own)
      if has_share(menu, replaced, at) and at != topped {
        a_draw_counts_after_its_turn(menu, replaced, at, turn_of(menu, replaced, topped))
        prove shortfall(menu, plan, at) == shortfall(menu, replaced, at)
        prove top_up(week, replaced, at) == 0
      }
    }
  } else {
    prove plan.stock.get(portion) == replaced.stock.get(portion)
    later_turns_change_nothing(menu, replaced, plan, portion, own)
  }
}

// Some is left when the topped draw's turn comes. So an earlier one that's short is held to what
// there was by its night, which the top-up doesn't change.
proof fn a_top_up_changes_no_earlier_turn(
  week: Week,
  replaced: Plan,
  plan: Plan,
  topped: Size,
  turn: Turn,
) {
  spec menu = week.menu

  require misses_nothing(week, replaced),
    is_finish_of(week, replaced, plan),
    topped < menu.draws.size
  require top_up(week, replaced, topped) > 0, not turn_of(menu, replaced, topped).is_before(turn)

  spec portion = menu.draws[topped].portion
  spec ahead = served_ahead(menu, replaced, topped)

  claim has_share(menu, replaced, topped)
    and replaced.stock.get(portion) is some(was)
    and plan.stock.get(portion) is some(now)
    and now.had == was.had
    and was.had.size <= nights_before(menu, replaced, topped)
    and served_before(menu, replaced, portion, turn) <= ahead < was.grams() < now.grams()
    and now.grams() == ahead + menu.draws[topped].grams
  claim served_before(menu, plan, portion, turn) == served_before(menu, replaced, portion, turn)

  prove not week.will_miss(replaced, topped) and has_share(menu, replaced, topped)
  what_a_draw_gets(menu, replaced, topped)
  serving_only_grows(menu, replaced, portion, turn, turn_of(menu, replaced, topped))
  prove replaced.stock.get(portion) is some(was)
    and plan.stock.get(portion) is some(now)
    and now.had == was.had
    and was.had.size <= nights_before(menu, replaced, topped)
    and ahead < was.grams() < now.grams()
    and now.grams() == ahead + menu.draws[topped].grams
  prove every at in 0..menu.draws.size {
    if asks(menu, replaced, portion, turn, at) > 0 {
      gone = served_ahead(menu, replaced, at)
      share_after(menu, replaced, at, gone) == share_after(menu, plan, at, gone)
    }
  } by {
    what_a_draw_gets(menu, replaced, at)
    a_draw_counts_after_its_turn(menu, replaced, at, turn_of(menu, replaced, topped))
  }

  later_turns_change_nothing(menu, replaced, plan, portion, turn)
}

pub proof fn top_ups_finish_the_job(week: Week, replaced: Plan, plan: Plan) {
  spec menu = week.menu

  require misses_nothing(week, replaced), is_finish_of(week, replaced, plan)
  require replaced.nights == week.plan.nights, rebuys_only_lost(menu, week.plan, replaced)
  require every item: Size {
    if is_added(week, replaced, item) { is_needed(week, replaced, item) }
  }

  claim week.is_mended_by(plan)
  claim every at in 0..menu.draws.size { top_up(week, plan, at) == top_up(week, replaced, at) }
  claim every at in 0..menu.draws.size {
    if nights_before(menu, week.plan, at) < week.next_night {
      shortfall(menu, plan, at) == shortfall(menu, week.plan, at)
    }
  }

  claim every other: Plan {
    every item, _ in plan.bought {
      if is_added(week, plan, item) and leaves_off(week, plan, item, other) {
        week.will_miss(other, item)
      }
    }
  }

  prove every at in 0..menu.draws.size {
    has_run_out(menu, replaced, at) == has_run_out(menu, plan, at)
      and shortfall(menu, plan, at) == shortfall(menu, replaced, at) - top_up(week, replaced, at)
  } by {
    a_top_up_helps_only_its_draw(week, replaced, plan, at)
  }

  prove every other: Plan {
    every item in 0..menu.draws.size {
      if leaves_off(week, plan, item, other) {
        agree_before(menu, replaced, other, turn_of(menu, replaced, item))
      }
    }
  } by {
    later_purchases_empty_nothing(menu, plan, other, turn_of(menu, replaced, item))
  }

  prove every at in 0..menu.draws.size { not week.will_miss(plan, at) } by {
    later_purchases_change_nothing(menu, replaced, plan, at)
  }

  prove every at, draw in menu.draws {
    if replaced.night_of(draw.dinner) is some(night) and Int(night) < week.next_night {
      shortfall(menu, replaced, at) == shortfall(menu, week.plan, at)
    }
  } by {
    passed_shares_stand(week, replaced, at)
  }
}
