// Remembers why orders failed, so that a search needn't follow every chain of every order. Whether
// a dinner gets its ingredients depends only on the nights of its lineage: itself, the dinners that
// it draws on, and theirs in turn. So one failure rules out every order that has those nights.
// Running short also depends on who else takes a share, so that's never recorded as a failure.
import ./chains { Plan, is_served_alike, nights_before }
import ./menu { Menu, Night }
import ./passed_nights { moves_no_passed_dinner, passed_shares_stand }
import ./purchase_nights { PurchaseNights }
import ./shares { gets_none, shortfall }
import ./week { Week }

pub type DeadEnds { lineages: List<List<Size>>, failed: Set<(Size, List<Night?>)> = Set() }

// Whether each order that's ruled out would leave a coming dinner with a loss.
pub spec fn DeadEnds.are_true_of(self, week: Week) -> Bool {
  @lineages.size == week.menu.dinners.size
    and (every dinner, members in @lineages {
      members.has(dinner) and is_lineage(week.menu, week.plan.bought, members)
    })
    and every (dinner, nights) in @failed {
      dinner < @lineages.size and is_dead_end(week, @lineages[dinner], nights)
    }
}

// Whether every order fails that has each of `members` on its one of `nights`.
spec fn is_dead_end(week: Week, members: [Size], nights: [Night?]) -> Bool {
  nights.size == members.size and every plan: Plan {
    if only_moves_coming(week, plan)
        and (every at, member in members { plan.night_of(member) == nights[at] }) {
      not week.is_mended_by(plan)
    }
  }
}

// Whether `plan` differs from the week's only in the nights of dinners that are still to come.
pub spec fn only_moves_coming(week: Week, plan: Plan) -> Bool {
  plan.bought == week.plan.bought
    and plan.stock == week.plan.stock
    and moves_no_passed_dinner(week, plan)
}

// Whether `members` has each dinner that any of them draws on.
spec fn is_lineage(menu: Menu, bought: PurchaseNights, members: [Size]) -> Bool {
  every at, draw in menu.draws {
    if members.has(draw.dinner) and not bought.has(at) {
      members.has(menu.portions[draw.portion].dinner)
    }
  }
}

pub fn DeadEnds.new(menu: Menu, bought: PurchaseNights) -> DeadEnds {
  claim every week: Week {
    if week.menu == menu and week.plan.bought == bought { result.are_true_of(week) }
  }

  DeadEnds { lineages: List.filled_by(menu.dinners.size, dinner => lineage(menu, bought, dinner)) }
}

fn lineage(menu: Menu, bought: PurchaseNights, dinner: Size) -> List<Size> {
  claim result.has(dinner) and is_lineage(menu, bought, result)

  var found: List<Size> = [dinner], next = 0
  while next < found.size {
    invariant every at, draw in menu.draws {
      if found[..next].has(draw.dinner) and not bought.has(at) { found.has(menu.source_of(draw)) }
    }

    draws = menu.draws_of(found[next])
    for done, at in draws {
      invariant every line in 0..done {
        bought.has(draws[line]) or found.has(menu.source_of(menu.draws[draws[line]]))
      }

      if not bought.has(at) { found.push_unique(menu.source_of(menu.draws[at])) }
    }

    next += 1
  }

  found
}

// Records that the draw `lost`, of a dinner that's still to come, is missing in this order.
pub fn DeadEnds.add(edit self, week: Week, plan: Plan, lost: Size) {
  proved require @are_true_of(week), only_moves_coming(week, plan), not week.is_short_under(plan)
  proved require week.will_miss(plan, lost)
  claim @are_true_of(week)

  key = @key(week.menu.draws[lost].dinner, plan.nights)
  spec members = @lineages[key.0]
  prove every other: Plan {
    if only_moves_coming(week, other)
        and (every at, member in members { other.night_of(member) == key.1[at] }) {
      not week.is_mended_by(other)
    }
  } by {
    a_failure_recurs(week, plan, other, members, lost)
  }

  @failed.add(key)
}

pub fn DeadEnds.rule_out(self, nights: [Night?]) -> Bool {
  claim every week: Week {
    every plan: Plan {
      if result and @are_true_of(week) and plan.nights == nights and only_moves_coming(week, plan) {
        not week.is_mended_by(plan)
      }
    }
  }

  any dinner in 0..@lineages.size { @failed.has(@key(dinner, nights)) }
}

fn DeadEnds.key(self, dinner: Size, nights: [Night?]) -> (Size, List<Night?>) {
  claim result.0 == dinner and result.1.size == @lineages[dinner].size
  claim every at, member in @lineages[dinner] {
    member < nights.size and result.1[at] == nights[member]
  }

  (dinner, @lineages[dinner].map(member => nights[member]))
}

// An order that keeps the lineage's nights either runs short too, or gives it the same shares.
proof fn a_failure_recurs(week: Week, plan: Plan, other: Plan, members: [Size], lost: Size) {
  spec menu = week.menu

  require only_moves_coming(week, plan),
    only_moves_coming(week, other),
    not week.is_short_under(plan)
  require week.will_miss(plan, lost), members.has(menu.draws[lost].dinner)
  require is_lineage(menu, plan.bought, members)
  require every member in members { plan.night_of(member) == other.night_of(member) }

  claim not week.is_mended_by(other)

  if week.is_mended_by(other) {
    prove every at, draw in menu.draws {
      if members.has(draw.dinner) { shortfall(menu, plan, at) == shortfall(menu, other, at) }
    } by {
      if plan.night_of(draw.dinner) is some(night) and Int(night) < week.next_night {
        passed_shares_stand(week, plan, at)
        passed_shares_stand(week, other, at)
      }
    }

    only_the_lineage_matters(menu, plan, other, members, lost)
    prove week.will_miss(other, lost)
  }
}

proof fn only_the_lineage_matters(menu: Menu, plan: Plan, other: Plan, members: [Size], at: Size) {
  require at < menu.draws.size, members.has(menu.draws[at].dinner)
  require plan.bought == other.bought, is_lineage(menu, plan.bought, members)
  require every member in members { plan.night_of(member) == other.night_of(member) }
  require every taken, draw in menu.draws {
    if members.has(draw.dinner) {
      gets_none(menu, plan, taken) == gets_none(menu, other, taken)
    }
  }

  decreases nights_before(menu, plan, at)
  claim is_served_alike(menu, plan, other, at)

  prove every earlier in 0..menu.draws.size {
    if members.has(menu.draws[earlier].dinner)
        and nights_before(menu, plan, earlier) < nights_before(menu, plan, at) {
      is_served_alike(menu, plan, other, earlier)
    }
  } by {
    only_the_lineage_matters(menu, plan, other, members, earlier)
  }
}
