// The repairs that a subscriber is offered when a dinner that's still to come has lost something.
import json { Json }
import ./kitchen/chains { Plan }
import ./kitchen/menu { Menu, Night }
import ./kitchen/purchase_nights { are_kept_nights, is_settled, settling_changes_no_meal }
import ./kitchen/reorder { is_in_order, may_offer, reordered }
import ./kitchen/shares { shortfall }
import ./kitchen/shopping { with_shopping_list }
import ./kitchen/stock { holds_end_by }
import ./kitchen/supplies { is_lost }
import ./kitchen/top_ups { is_topped_up }
import ./kitchen/week { Week, has_report_on, passed_shares_stand }
import ./offer_ids { offer_id }
import ./order_offer { OrderOffer, order_offer }
import ./shopping_offer { ShoppingOffer, shopping_offer }

pub data Offers { order: OrderOffer?, shopping: ShoppingOffer? }
pub Offers is Json { writes_null = true }

pub fn for_week(week: Week) -> Offers {
  // There's a shopping list just when a coming dinner has a loss, and an order too if one is found.
  claim (result.shopping is none) == week.is_mended_by(week.plan)
  claim (result.order is none) == (week.is_mended_by(week.plan) or reordered(week) is none)
  claim if result.shopping is some(shopping) {
    shopping.id == offer_id(week, with_shopping_list(week))
      and shopping.shows(week, with_shopping_list(week))
  }

  claim if result.order is some(order) {
    reordered(week) is some(plan)
      and may_offer(week, plan)
      and order.id == offer_id(week, plan)
      and order.shows(week, plan)
  }

  if not week.needs_mending() { return Offers { order: none, shopping: none } }
  Offers {
    order: reordered(week).map(plan => order_offer(week, plan)),
    shopping: shopping_offer(week, with_shopping_list(week)),
  }
}

pub data NoSuchOffer {}

pub fn accept(edit week: Week, id: Str) {
  claim if succeeds { week.is_mended_by(week.plan) } else { identical(week, old week) }

  // Just the offers that `for_week` shows are accepted, and each does what it showed.
  claim if for_week(old week) returns shown {
    succeeds
      == ((shown.shopping is some(shopping) and shopping.id == id)
        or (shown.order is some(order) and order.id == id))
  }

  claim if succeeds and for_week(old week) returns shown {
    (shown.shopping is some(shopping) and shopping.id == id and shopping.shows(old week, week.plan))
      or (shown.order is some(order)
        and order.id == id
        and reordered(old week) is some(plan)
        and order.shows(old week, plan)
        and is_adopted(old week, plan, week.plan)
        and is_in_order(week.menu, week.plan))
  }

  // It never has me cook on a night that I skipped, undoes my move, or changes a night that has
  // passed, even by buying for it.
  claim identical(week.skipped, old week.skipped) and identical(week.pinned, old week.pinned)
  claim every night in old week.skipped { not week.plan.nights.has(some(night)) }
  claim every dinner in old week.pinned {
    week.plan.night_of(dinner) == (old week.plan).night_of(dinner)
  }

  claim if succeeds { leaves_the_past(old week, week.plan) }

  if not week.needs_mending() { fail NoSuchOffer {} }

  shopping = with_shopping_list(week)
  prove leaves_the_past(week, shopping)
  proof a_list_keeps_the_date(week, shopping)
  prove is_settled(week.menu, shopping, week.today)
  if offer_id(week, shopping) == id { return week.adopt(shopping) }

  if reordered(week) is some(order) and offer_id(week, order) == id {
    proof an_order_keeps_the_date(week, order)
    spec before = week
    spec offered = order
    week.adopt(order)
    proof an_order_is_as_offered(before, offered, week)
    return
  }

  fail NoSuchOffer {}
}

// Whether each night that has passed keeps its dinner, its purchases and just the grams that it
// had.
spec fn leaves_the_past(week: Week, plan: Plan) -> Bool {
  opaque

  menu = week.menu
  (every night: Night {
    if week.has_passed(night) { is_night_unchanged(menu, week.plan, plan, night) }
  })
    and every at, draw in menu.draws {
      if week.plan.night_of(draw.dinner) is some(night) and week.has_passed(night) {
        shortfall(menu, plan, at) == shortfall(menu, week.plan, at)
      }
    }
}

// Whether `after` is the order, but for the purchases of a dinner that it brings forward to
// tonight.
spec fn is_adopted(week: Week, order: Plan, after: Plan) -> Bool {
  opaque

  after.nights == order.nights
    and after.stock == order.stock
    and are_kept_nights(week.menu, order, week.today, after.bought)
}

proof fn an_order_is_as_offered(week: Week, order: Plan, after: Week) {
  spec menu = week.menu

  require may_offer(week, order), is_adopted(week, order, after.plan)
  require after.menu == menu, after.today == week.today

  claim after.is_mended_by(after.plan) and is_in_order(menu, after.plan)
  claim leaves_the_past(week, after.plan)

  prove after.next_night >= week.next_night
  prove every at in 0..menu.draws.size {
    is_lost(menu, order, at) == is_lost(menu, after.plan, at)
      and shortfall(menu, order, at) == shortfall(menu, after.plan, at)
  } by {
    settling_changes_no_meal(menu, order, after.plan, week.today, at)
  }

  prove every at, draw in menu.draws {
    if week.plan.night_of(draw.dinner) is some(night) and week.has_passed(night) {
      shortfall(menu, order, at) == shortfall(menu, week.plan, at)
    }
  } by {
    passed_shares_stand(week, order, at)
  }
}

// Whether the same nights would have passed under `plan`, and it holds nothing back from the
// others.
spec fn keeps_the_date(week: Week, plan: Plan) -> Bool {
  (if has_report_on(week.menu, week.plan, week.today) {
    has_report_on(week.menu, plan, week.today)
  }) and holds_end_by(plan.stock, week.next_night)
}

proof fn a_list_keeps_the_date(week: Week, plan: Plan) {
  require plan.nights == week.plan.nights,
    is_topped_up(week, plan, week.menu.draws.size, plan.stock)
  claim keeps_the_date(week, plan)
}

proof fn an_order_keeps_the_date(week: Week, plan: Plan) {
  require may_offer(week, plan)
  claim keeps_the_date(week, plan)
}

spec fn is_night_unchanged(menu: Menu, before: Plan, after: Plan, night: Night) -> Bool {
  (every dinner in 0..menu.dinners.size {
    (before.night_of(dinner) == some(night)) == (after.night_of(dinner) == some(night))
  })
    and every at, draw in menu.draws {
      if before.night_of(draw.dinner) == some(night) {
        before.bought.get(at) == after.bought.get(at)
      }
    }
}
