// Buys fresh food in place of each draw that a coming dinner would get none of.
import ./chains { Plan, is_served_alike, nights_before }
import ./menu { Menu }
import ./purchase_nights { rebuys_only_lost }
import ./shares {
  Turn, gets_none, has_share, later_turns_change_nothing, served_ahead, share_after, turn_of,
  what_a_draw_gets,
}
import ./supplies { is_missing }
import ./week { Week }

// Buys the soonest draw that's missing and then looks again, since that often mends the rest of the
// chain.
pub fn with_replacements(week: Week) -> Plan {
  claim misses_nothing(week, result)
  claim result.nights == week.plan.nights and rebuys_only_lost(week.menu, week.plan, result)
  claim if week.is_mended_by(week.plan) { identical(result, week.plan) }
  claim every item: Size {
    if is_added(week, result, item) {
      is_needed(week, result, item)
        and result.bought.get(item) == result.night_of(week.menu.draws[item].dinner)
    }
  }

  var plan = week.plan
  while week.next_missing(plan) is some(at) {
    invariant identical(plan.stock, week.plan.stock) and plan.nights == week.plan.nights
    invariant rebuys_only_lost(week.menu, week.plan, plan)
    invariant every item: Size {
      if is_added(week, plan, item) {
        is_needed(week, plan, item)
          and plan.bought.get(item) == plan.night_of(week.menu.draws[item].dinner)
      }
    }

    spec before = plan
    plan.bought[at] = plan.night_of(week.menu.draws[at].dinner)
      else panic("only a dinner that's cooked loses anything")
    proof soonest_loss_is_needed(week, before, at, plan)
  }

  plan
}

// Whether all that the coming dinners still lack under `replaced` is some grams.
pub spec fn misses_nothing(week: Week, replaced: Plan) -> Bool {
  identical(replaced.stock, week.plan.stock)
    and every at in 0..week.menu.draws.size { not week.will_miss(replaced, at) }
}

// Whether `plan` buys the draw, and the subscriber hasn't bought it for that night already.
pub spec fn is_added(week: Week, plan: Plan, at: Size) -> Bool {
  plan.bought.has(at) and plan.bought.get(at) != week.plan.bought.get(at)
}

// Whether `other` is `plan` with `item` left off its list, so that any earlier purchase stands.
pub spec fn leaves_off(week: Week, plan: Plan, item: Size, other: Plan) -> Bool {
  other.nights == plan.nights
    and other.stock == plan.stock
    and other.bought.get(item) == week.plan.bought.get(item)
    and every at: Size { at == item or other.bought.get(at) == plan.bought.get(at) }
}

// ## Why no item is needless
// Each is missing when it's bought, and later ones take their turns after it, so they can't mend
// it.

// Whether no coming draw before the item is missing, and the item is missing unless it's bought,
// whatever is bought after it.
pub spec fn is_needed(week: Week, plan: Plan, item: Size) -> Bool {
  menu = week.menu
  turn = turn_of(menu, plan, item)
  item < menu.draws.size
    and turn.night >= week.next_night
    and (every at in 0..menu.draws.size {
      if turn_of(menu, plan, at).is_before(turn) { not week.will_miss(plan, at) }
    })
    and every other: Plan {
      if agree_before(menu, plan, other, turn)
          and other.bought.get(item) == week.plan.bought.get(item) {
        is_missing(menu, other, item)
      }
    }
}

// Whether the plans buy the same before `turn`, and run out of each portion at the same turns up to
// there.
pub spec fn agree_before(menu: Menu, plan: Plan, other: Plan, turn: Turn) -> Bool {
  plan.nights == other.nights
    and (every at in 0..menu.draws.size {
      if turn_of(menu, plan, at).is_before(turn) { plan.bought.get(at) == other.bought.get(at) }
    })
    and every at in 0..menu.draws.size {
      if not turn.is_before(turn_of(menu, plan, at)) {
        has_run_out(menu, plan, at) == has_run_out(menu, other, at)
      }
    }
}

// Whether none of the draw's portion is left for it when its turn comes.
pub spec fn has_run_out(menu: Menu, plan: Plan, at: Size) -> Bool {
  share_after(menu, plan, at, served_ahead(menu, plan, at)) == 0
}

proof fn soonest_loss_is_needed(week: Week, before: Plan, lost: Size, after: Plan) {
  require leaves_off(week, after, lost, before), week.will_miss(before, lost)

  spec menu = week.menu
  spec turn = turn_of(menu, before, lost)

  require every at in 0..menu.draws.size {
    if turn_of(menu, before, at).is_before(turn) { not week.will_miss(before, at) }
  }

  claim is_needed(week, after, lost)
  claim every item: Size {
    if is_needed(week, before, item) { is_needed(week, after, item) }
  }

  later_purchases_empty_nothing(menu, before, after, turn)
  prove every at in 0..menu.draws.size {
    if turn_of(menu, before, at).is_before(turn) {
      is_missing(menu, before, at) == is_missing(menu, after, at)
    }
  } by {
    later_purchases_change_nothing(menu, before, after, at)
  }

  prove every other: Plan {
    if agree_before(menu, before, other, turn)
        and other.bought.get(lost) == before.bought.get(lost) {
      is_missing(menu, other, lost)
    }
  } by {
    later_purchases_change_nothing(menu, before, other, lost)
  }
}

pub proof fn later_purchases_empty_nothing(menu: Menu, plan: Plan, other: Plan, turn: Turn) {
  require plan.nights == other.nights, plan.stock == other.stock
  require every at in 0..menu.draws.size {
    if turn_of(menu, plan, at).is_before(turn) { plan.bought.get(at) == other.bought.get(at) }
  }

  claim agree_before(menu, plan, other, turn)

  prove every at in 0..menu.draws.size {
    if not turn.is_before(turn_of(menu, plan, at)) {
      has_run_out(menu, plan, at) == has_run_out(menu, other, at)
    }
  } by {
    later_turns_change_nothing(menu, plan, other, menu.draws[at].portion, turn_of(menu, plan, at))
  }
}

pub proof fn later_purchases_change_nothing(menu: Menu, plan: Plan, other: Plan, at: Size) {
  require at < menu.draws.size, agree_before(menu, plan, other, turn_of(menu, plan, at))
  require plan.bought.get(at) == other.bought.get(at)
  decreases nights_before(menu, plan, at)
  claim is_served_alike(menu, plan, other, at)
  claim gets_none(menu, plan, at) == gets_none(menu, other, at)
  claim is_missing(menu, plan, at) == is_missing(menu, other, at)

  if has_share(menu, plan, at) { what_a_draw_gets(menu, plan, at) }

  prove every earlier in 0..menu.draws.size {
    if nights_before(menu, plan, earlier) < nights_before(menu, plan, at) {
      is_served_alike(menu, plan, other, earlier)
        and gets_none(menu, plan, earlier) == gets_none(menu, other, earlier)
    }
  } by {
    later_purchases_change_nothing(menu, plan, other, earlier)
  }
}
