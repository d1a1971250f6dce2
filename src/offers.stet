// The repairs that a subscriber is offered when a dinner that's still to come has lost something.
import json { Json }
import ./kitchen/adopting {
  a_list_reopens_no_night, an_order_is_as_offered, an_order_reopens_no_night, is_adopted,
}
import ./kitchen/passed_nights { changes_no_passed_night }
import ./kitchen/purchase_nights { is_settled }
import ./kitchen/reorder { is_in_order, may_offer, reordered }
import ./kitchen/shopping { with_shopping_list }
import ./kitchen/week { Week }
import ./offer_ids { offer_id }
import ./order_offer { OrderOffer, order_offer }
import ./shopping_offer { ShoppingOffer, shopping_offer }

pub data Offers { order: OrderOffer?, shopping: ShoppingOffer? }
pub Offers is Json { writes_null = true }

pub fn for_week(week: Week) -> Offers {
  // There's a shopping list just when a coming dinner has a loss, and an order too if one is found.
  claim (result.shopping is none) == week.is_mended_by(week.plan)
  claim (result.order is none) == (week.is_mended_by(week.plan) or reordered(week) is none)
  claim if result.shopping is some(shopping) {
    shopping.id == offer_id(week, with_shopping_list(week))
      and shopping.shows(week, with_shopping_list(week))
  }

  claim if result.order is some(order) {
    reordered(week) is some(plan)
      and may_offer(week, plan)
      and order.id == offer_id(week, plan)
      and order.shows(week, plan)
  }

  if not week.needs_mending() { return Offers { order: none, shopping: none } }
  Offers {
    order: reordered(week).map(plan => order_offer(week, plan)),
    shopping: shopping_offer(week, with_shopping_list(week)),
  }
}

pub data NoSuchOffer {}

pub fn accept(edit week: Week, id: Str) {
  claim if succeeds { week.is_mended_by(week.plan) } else { identical(week, old week) }

  // Just the offers that `for_week` shows are accepted, and each does what it showed.
  claim if for_week(old week) returns shown {
    succeeds
      == ((shown.shopping is some(shopping) and shopping.id == id)
        or (shown.order is some(order) and order.id == id))
  }

  claim if succeeds and for_week(old week) returns shown {
    (shown.shopping is some(shopping) and shopping.id == id and shopping.shows(old week, week.plan))
      or (shown.order is some(order)
        and order.id == id
        and reordered(old week) is some(plan)
        and order.shows(old week, plan)
        and is_adopted(old week, plan, week.plan)
        and is_in_order(week.menu, week.plan))
  }

  // It never has me cook on a night that I skipped, undoes my move, or changes a night that has
  // passed, even by buying for it.
  claim identical(week.skipped, old week.skipped) and identical(week.pinned, old week.pinned)
  claim every night in old week.skipped { not week.plan.nights.has(some(night)) }
  claim every dinner in old week.pinned {
    week.plan.night_of(dinner) == (old week.plan).night_of(dinner)
  }

  claim if succeeds { changes_no_passed_night(old week, week.plan) }

  if not week.needs_mending() { fail NoSuchOffer {} }

  shopping = with_shopping_list(week)
  prove changes_no_passed_night(week, shopping)
  proof a_list_reopens_no_night(week, shopping)
  prove is_settled(week.menu, shopping, week.today)
  if offer_id(week, shopping) == id { return week.adopt(shopping) }

  if reordered(week) is some(order) and offer_id(week, order) == id {
    proof an_order_reopens_no_night(week, order)
    spec before = week
    spec offered = order
    week.adopt(order)
    proof an_order_is_as_offered(before, offered, week)
    return
  }

  fail NoSuchOffer {}
}
