// The repairs that a subscriber is offered when a dinner that's still to come has lost something.
import codec
import json { Json }
import sha256
import ./kitchen/chains { Plan }
import ./kitchen/menu { Night }
import ./kitchen/reorder { reordered }
import ./kitchen/shopping { with_shopping }
import ./kitchen/week { Week }

// Offers aren't stored. An id stands for the plan before and after, so it stops matching if the
// week, the limits or the date have changed what would be offered.
fn offer_id(week: Week, plan: Plan) -> Text {
  codec.hex(sha256.sha256(spelled_out(week.plan) + spelled_out(plan))[..8])
}

fn spelled_out(plan: Plan) -> Text { json.encode(plan.nights) + json.encode(plan.bought) }

pub data NoSuchOffer {}

pub fn accept(edit week: Week, id: Str) {
  claim if succeeds { week.is_mended_by(week.plan) } else { identical(week, old week) }

  if not week.needs_mending() { fail NoSuchOffer {} }

  shopping = with_shopping(week)
  if offer_id(week, shopping) == id { return week.adopt(shopping) }
  if reordered(week) is some(order) and offer_id(week, order) == id { return week.adopt(order) }
  fail NoSuchOffer {}
}

pub data Offers { order: OrderOffer?, shopping: ShoppingOffer? }
pub Offers is Json { writes_null = true }

pub fn for_week(week: Week) -> Offers {
  if not week.needs_mending() { return Offers { order: none, shopping: none } }
  Offers {
    order: reordered(week).map(plan => order_offer(week, plan)),
    shopping: shopping_offer(week, with_shopping(week)),
  }
}

// `drops` has the dinners that are being cooked now, and would give way to others.
pub data OrderOffer { id: Text, nights: List<Sitting>, drops: List<Text> }
pub data Sitting { night: Night, dinner: Text }

fn order_offer(week: Week, plan: Plan) -> OrderOffer {
  proved require plan.is_for(week.menu)

  dinners = week.menu.dinners
  var drops = List<Text>()
  for (_, dinner) in week.plan.sittings() {
    if plan.night_of(dinner) is none { drops.push(dinners[dinner].name) }
  }

  nights = plan.sittings().map(((night, dinner)) => Sitting { night, dinner: dinners[dinner].name })
  OrderOffer { id: offer_id(week, plan), nights, drops }
}

pub data ShoppingOffer { id: Text, items: List<Purchase> }
pub data Purchase { food: Text, grams: Int, night: Night, dinner: Text }

fn shopping_offer(week: Week, plan: Plan) -> ShoppingOffer {
  proved require plan.is_for(week.menu)

  menu = week.menu
  var items = List<Purchase>()
  for (night, dinner) in plan.sittings() {
    for at in menu.draws_of(dinner) {
      if not plan.bought.has(at) or week.plan.bought.has(at) { continue }
      draw = menu.draws[at]
      items.push(Purchase {
        food: menu.food_of(draw),
        grams: draw.grams,
        night,
        dinner: menu.dinners[dinner].name,
      })
    }
  }

  ShoppingOffer { id: offer_id(week, plan), items }
}
