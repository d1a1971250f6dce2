// One subscriber's week of a menu, as their skips, moves and reports have left it.
import ./chains { Plan, as_planned, nights_before }
import ./menu { Menu, Night }
import ./purchase_nights {
  are_kept_nights, follows_kept_nights, is_settled, makes_nothing_younger, rebuys_only_lost, settle,
}
import ./shares { shortfall, shortfalls, turn_of }
import ./stock { has_holds_lifted, have_holds_lifted, holds_end_by, lift_holds }
import ./supplies { is_lost, is_missing, supplies }

pub type Week {
  pub readonly menu: Menu,
  pub readonly plan: Plan,
  pub readonly skipped: Set<Night>,
  pub readonly pinned: Set<Size>,  // The dinners that the subscriber moved to where they are.
  pub readonly today: Int,  // Days since the week's Monday, which is negative before it begins.
  pub readonly next_night: Int,  // The first night that hasn't passed, counted in the same way.
}
  claim fits(@menu, @skipped, @plan.nights)
  claim @next_night == if has_report_on(@menu, @plan, @today) { @today + 1 } else { @today }
  claim holds_end_by(@plan.stock, @next_night)
  claim is_settled(@menu, @plan, @today)
  // Nothing that's done to a week changes its menu or its date, or forgets a purchase.
  claim every method { @menu == old @menu and @today == old @today }
  claim every method { follows_kept_nights(@menu, @today, old @plan, @plan) }
  claim every method { makes_nothing_younger(@menu, @today, old @plan, @plan) }

// Whether there's a report on anything that the dinner of that day sets aside.
pub spec fn has_report_on(menu: Menu, plan: Plan, day: Int) -> Bool {
  any at in 0..menu.portions.size {
    plan.stock.has(at)
      and plan.night_of(menu.portions[at].dinner) is some(night)
      and Int(night) == day
  }
}

// Tonight counts as passed while its dinner has a report, since that dinner has been cooked.
fn first_to_come(menu: Menu, plan: Plan, today: Int) -> Int {
  claim result == if has_report_on(menu, plan, today) { today + 1 } else { today }

  has_report = any at, portion in menu.portions {
    plan.stock.has(at) and plan.night_of(portion.dinner) is some(night) and Int(night) == today
  }

  if has_report { today + 1 } else { today }
}

// Works out what follows from the plan and the date, and returns the first night that hasn't
// passed. Whatever makes or changes a Week ends with this, though each step has work to do only for
// some.
fn catch_up(menu: Menu, edit plan: Plan, today: Int) -> Int {
  claim plan.nights == old plan.nights
  claim result == first_to_come(menu, old plan, today)
    and result == first_to_come(menu, plan, today)
  claim are_kept_nights(menu, old plan, today, plan.bought) and is_settled(menu, plan, today)
  claim have_holds_lifted(old plan.stock, result, plan.stock) and holds_end_by(plan.stock, result)
  claim if is_settled(menu, old plan, today) { identical(plan.bought, old plan.bought) }
  claim if holds_end_by(old plan.stock, result) { identical(plan.stock, old plan.stock) }

  // A dinner's day may have come, or the dinner may have been put on tonight.
  settle(menu, edit plan, today)
  next_night = first_to_come(menu, plan, today)

  // A skip may have opened tonight again, or the clock that saved the week was ahead of this one.
  lift_holds(edit plan.stock, next_night)
  next_night
}

// Whether each dinner that's cooked has a night to itself, and that night isn't skipped.
pub fn fits(menu: Menu, skipped: Set<Night>, nights: [Night?]) -> Bool {
  nights.size == menu.dinners.size and every dinner in 0..nights.size {
    if nights[dinner] is some(night) {
      not skipped.has(night) and every other in 0..dinner { nights[other] != some(night) }
    } else {
      true
    }
  }
}

// The same rule from the subscriber's side, which holds only if `fits` is right.
pub proof fn no_night_is_overbooked(week: Week, night: Night, dinner: Size, other: Size) {
  require week.plan.night_of(dinner) == some(night)
  claim not week.skipped.has(night)
  claim if week.plan.night_of(other) == some(night) { other == dinner }
}

pub fn Week.begin(take menu: Menu, today: Int) -> Week {
  claim result.menu == menu and result.plan == as_planned(menu) and result.today == today
  claim result.skipped.is_empty() and result.pinned.is_empty()

  plan = as_planned(menu)
  Week.resume(menu, plan, Set(), Set(), today)
}

pub fn Week.resume(
  take menu: Menu,
  take plan: Plan,
  take skipped: Set<Night>,
  take pinned: Set<Size>,
  today: Int,
) -> Week {
  require fits(menu, skipped, plan.nights)
  claim result.menu == menu and result.today == today
  claim result.plan.nights == plan.nights
  claim have_holds_lifted(plan.stock, result.next_night, result.plan.stock)
  claim are_kept_nights(menu, plan, today, result.plan.bought)
  claim if is_settled(menu, plan, today) and holds_end_by(plan.stock, result.next_night) {
    result.plan == plan
  }

  claim identical(result.skipped, skipped) and identical(result.pinned, pinned)

  next_night = catch_up(menu, edit plan, today)
  Week { menu, plan, skipped, pinned, today, next_night }
}

pub fn Week.has_passed(self, night: Night) -> Bool { Int(night) < @next_night }

// Whether under `plan`, every dinner that's still to come has all that it takes.
pub spec fn Week.is_mended_by(self, plan: Plan) -> Bool {
  every at, draw in @menu.draws {
    if plan.night_of(draw.dinner) is some(night) and Int(night) >= @next_night {
      not is_lost(@menu, plan, at)
    }
  }
}

// Whether under `plan`, a dinner that's still to come gets fewer grams than it takes.
pub spec fn Week.is_short_under(self, plan: Plan) -> Bool {
  any at in 0..@menu.draws.size {
    shortfall(@menu, plan, at) > 0 and nights_before(@menu, plan, at) >= @next_night
  }
}

// This is only about grams. `needs_mending` asks about every kind of loss.
pub fn Week.runs_short(self, plan: Plan) -> Bool {
  claim result == @is_short_under(plan)

  any at, grams in shortfalls(@menu, plan) {
    grams > 0 and @is_coming(plan, @menu.draws[at].dinner)
  }
}

pub fn Week.is_coming(self, plan: Plan, dinner: Size) -> Bool {
  plan.night_of(dinner) is some(night) and not @has_passed(night)
}

// Whether the draw is missing under `plan`, from a dinner that's still to come.
pub spec fn Week.will_miss(self, plan: Plan, at: Size) -> Bool {
  is_missing(@menu, plan, at) and nights_before(@menu, plan, at) >= @next_night
}

// Returns the first such draw, soonest first and then in the menu's order.
pub fn Week.next_missing(self, plan: Plan) -> Size? {
  claim if result is some(at) { @will_miss(plan, at) }
  claim if result is some(at) { plan.bought.get(at) != plan.night_of(@menu.draws[at].dinner) }
  claim every other in 0..@menu.draws.size {
    if @will_miss(plan, other) {
      result is some(at) and not turn_of(@menu, plan, other).is_before(turn_of(@menu, plan, at))
    }
  }

  var soonest: (Night, Size)? = none
  for at, supply in supplies(@menu, plan) {
    invariant if soonest is some((first, found)) {
      found < at and Int(first) == nights_before(@menu, plan, found)
    }

    draw = @menu.draws[at]
    night = plan.night_of(draw.dinner) else continue
    if not supply.leaves_nothing(draw) or @has_passed(night) { continue }
    if soonest is some((earlier, _)) and Int(earlier) <= Int(night) { continue }
    soonest = (night, at)
  }

  soonest.map(((_, at)) => at)
}

pub fn Week.needs_mending(self) -> Bool {
  claim result != @is_mended_by(@plan)

  @runs_short(@plan) or @next_missing(@plan) is not none
}

pub fn Week.adopt(edit self, take plan: Plan) {
  proved require fits(@menu, @skipped, plan.nights), rebuys_only_lost(@menu, @plan, plan)
  proved require holds_end_by(plan.stock, first_to_come(@menu, plan, @today))
  claim @plan.nights == plan.nights and identical(@plan.stock, plan.stock)
  claim are_kept_nights(@menu, plan, @today, @plan.bought)
  claim if is_settled(@menu, plan, @today) { identical(@plan, plan) }
  claim identical(@skipped, old @skipped) and identical(@pinned, old @pinned)

  @plan = plan
  @next_night = catch_up(@menu, edit @plan, @today)
}

// The night may have passed, since people often say that they didn't cook only the next morning.
pub fn Week.skip(edit self, night: Night) {
  claim every dinner, before in old @plan.nights {
    @plan.nights[dinner] == if before == some(night) { none } else { before }
  }

  // It keeps each purchase and each earlier skip, and each move but one to this night.
  claim identical(@plan.bought, old @plan.bought)
  claim every other: Night {
    @skipped.has(other) == (other == night or (old @skipped).has(other))
  }

  claim every dinner: Size {
    @pinned.has(dinner)
      == ((old @pinned).has(dinner) and (old @plan).night_of(dinner) != some(night))
  }

  // It forgets the reports and top-ups of what that night's dinner set aside, and no others. If it
  // opens tonight again, then tonight's next dinner may have all that there is.
  claim every at, portion in @menu.portions {
    is_skipped = (old @plan).night_of(portion.dinner) == some(night)
    if is_skipped {
      not @plan.stock.has(at)
    } else {
      has_holds_lifted((old @plan.stock).get(at), @next_night, @plan.stock.get(at))
    }
  }

  if @plan.dinner_on(night) is some(dinner) {
    @plan.nights[dinner] = none
    @plan.stock.retain((at, _) => @menu.portions[at].dinner != dinner)
    _ = @pinned.swap_remove(dinner)
  }

  @skipped.add(night)
  @next_night = catch_up(@menu, edit @plan, @today)
}

pub type MoveRefusal = night_passed | already_cooked | night_taken

// A dinner that's already on that night trades places with this one. Moving to a night that was
// skipped opens it again.
pub fn Week.move(edit self, dinner: Size, to: Night) {
  require dinner < @menu.dinners.size
  claim if succeeds { @plan.nights[dinner] == some(to) and @pinned.has(dinner) }
  claim if fails { identical(self, old self) }

  // No dinner is lost, and none that has been cooked is made younger by moving it.
  claim every other, before in old @plan.nights {
    if before is some(night) {
      @plan.nights[other] is some(now) and if (old self).has_passed(night) { now == night }
    }
  }

  // It's refused for just these reasons.
  spec was_on = (old @plan.nights)[dinner]
  claim fails
    == (Int(to) < old @next_night
      or (was_on is some(night) and Int(night) < old @next_night)
      or (was_on is none and (old @plan.nights).has(some(to))))

  // The only other dinner that moves is the one that it trades places with.
  claim if succeeds {
    every other, before in old @plan.nights {
      other == dinner or @plan.nights[other] == if before == some(to) { was_on } else { before }
    }
  }

  // It keeps each purchase and report, and each skip or move but one of the night that it goes to.
  claim are_kept_nights(@menu, Plan { ..@plan, bought: old @plan.bought }, @today, @plan.bought)
  claim identical(@plan.stock, old @plan.stock)
  claim if succeeds {
    every night: Night {
      @skipped.has(night) == (night != to and (old @skipped).has(night))
    }
  }

  claim if succeeds {
    every other: Size {
      other == dinner
        or @pinned.has(other)
          == ((old @pinned).has(other) and (old @plan).night_of(other) != some(to))
    }
  }

  from = @plan.nights[dinner]
  if @has_passed(to) { fail MoveRefusal.night_passed }
  if from is some(night) and @has_passed(night) { fail MoveRefusal.already_cooked }

  if @plan.dinner_on(to) is some(displaced) {
    if from is none { fail MoveRefusal.night_taken }
    @plan.nights[displaced] = from
    _ = @pinned.swap_remove(displaced)
  }

  @plan.nights[dinner] = to
  @pinned.add(dinner)
  _ = @skipped.swap_remove(to)
  @next_night = catch_up(@menu, edit @plan, @today)
}
