// The repairs that a subscriber is offered when a dinner that's still to come has lost something.
import codec
import json { Json }
import sha256
import ./kitchen/chains { Plan }
import ./kitchen/items { is_listed, listed }
import ./kitchen/menu { Menu, Night }
import ./kitchen/purchase_nights {
  are_kept_nights, is_settled, nights_aged_from, settling_changes_no_meal,
}
import ./kitchen/reorder { is_in_order, may_offer, reordered }
import ./kitchen/replacements { is_added }
import ./kitchen/shares { shortfall }
import ./kitchen/shopping { with_shopping_list }
import ./kitchen/stock { holds_end_by }
import ./kitchen/supplies { is_lost }
import ./kitchen/top_ups { is_topped_up, top_up, top_ups }
import ./kitchen/totals { Total, are_totals_of, grams_of, totals }
import ./kitchen/week { Week, has_report_on, passed_shares_stand }

// Offers aren't stored. An id stands for the plan before and after, so it stops matching if the
// week, the limits or the date have changed what would be offered.
fn offer_id(week: Week, plan: Plan) -> Text {
  codec.hex(sha256.sha256(spelled_out(week.menu, week.plan) + spelled_out(week.menu, plan))[..8])
}

// A line as the subscriber sees it. What it had on passed nights only matters to an offer through
// the plan that the offer leads to.
data Figures is Json { set_aside: Int, topped_up: Int, removed: Int }

// A week with no reports has the ids that it had before there were any. Each purchase is spelled
// with the night that it ages from, so that an id doesn't change just because that day comes.
fn spelled_out(menu: Menu, plan: Plan) -> Text {
  figures = plan.stock.map((at, stock) => {
    (at, Figures { set_aside: stock.set_aside, topped_up: stock.topped_up, removed: stock.removed })
  })

  stock = if figures.is_empty() { "" } else { json.encode(figures) }
  json.encode(plan.nights) + json.encode(nights_aged_from(menu, plan)) + stock
}

pub data NoSuchOffer {}

pub fn accept(edit week: Week, id: Str) {
  claim if succeeds { week.is_mended_by(week.plan) } else { identical(week, old week) }

  // Just the offers that `for_week` shows are accepted, and each does what it showed.
  claim if for_week(old week) returns shown {
    succeeds
      == ((shown.shopping is some(shopping) and shopping.id == id)
        or (shown.order is some(order) and order.id == id))
  }

  claim if succeeds and for_week(old week) returns shown {
    (shown.shopping is some(shopping) and shopping.id == id and shopping.shows(old week, week.plan))
      or (shown.order is some(order)
        and order.id == id
        and reordered(old week) is some(plan)
        and order.shows(old week, plan)
        and is_adopted(old week, plan, week.plan)
        and is_in_order(week.menu, week.plan))
  }

  // It never has me cook on a night that I skipped, undoes my move, or changes a night that has
  // passed, even by buying for it.
  claim identical(week.skipped, old week.skipped) and identical(week.pinned, old week.pinned)
  claim every night in old week.skipped { not week.plan.nights.has(some(night)) }
  claim every dinner in old week.pinned {
    week.plan.night_of(dinner) == (old week.plan).night_of(dinner)
  }

  claim if succeeds { leaves_the_past(old week, week.plan) }

  if not week.needs_mending() { fail NoSuchOffer {} }

  shopping = with_shopping_list(week)
  prove leaves_the_past(week, shopping)
  proof a_list_keeps_the_date(week, shopping)
  prove is_settled(week.menu, shopping, week.today)
  if offer_id(week, shopping) == id { return week.adopt(shopping) }

  if reordered(week) is some(order) and offer_id(week, order) == id {
    proof an_order_keeps_the_date(week, order)
    spec before = week
    spec offered = order
    week.adopt(order)
    proof an_order_is_as_offered(before, offered, week)
    return
  }

  fail NoSuchOffer {}
}

// Whether each night that has passed keeps its dinner, its purchases and just the grams that it
// had.
spec fn leaves_the_past(week: Week, plan: Plan) -> Bool {
  opaque

  menu = week.menu
  (every night: Night {
    if week.has_passed(night) { is_night_unchanged(menu, week.plan, plan, night) }
  })
    and every at, draw in menu.draws {
      if week.plan.night_of(draw.dinner) is some(night) and week.has_passed(night) {
        shortfall(menu, plan, at) == shortfall(menu, week.plan, at)
      }
    }
}

// Whether `after` is the order, but for the purchases of a dinner that it brings forward to
// tonight.
spec fn is_adopted(week: Week, order: Plan, after: Plan) -> Bool {
  opaque

  after.nights == order.nights
    and after.stock == order.stock
    and are_kept_nights(week.menu, order, week.today, after.bought)
}

proof fn an_order_is_as_offered(week: Week, order: Plan, after: Week) {
  spec menu = week.menu

  require may_offer(week, order), is_adopted(week, order, after.plan)
  require after.menu == menu, after.today == week.today

  claim after.is_mended_by(after.plan) and is_in_order(menu, after.plan)
  claim leaves_the_past(week, after.plan)

  prove after.next_night >= week.next_night
  prove every at in 0..menu.draws.size {
    is_lost(menu, order, at) == is_lost(menu, after.plan, at)
      and shortfall(menu, order, at) == shortfall(menu, after.plan, at)
  } by {
    settling_changes_no_meal(menu, order, after.plan, week.today, at)
  }

  prove every at, draw in menu.draws {
    if week.plan.night_of(draw.dinner) is some(night) and week.has_passed(night) {
      shortfall(menu, order, at) == shortfall(menu, week.plan, at)
    }
  } by {
    passed_shares_stand(week, order, at)
  }
}

// Whether the same nights would have passed under `plan`, and it holds nothing back from the
// others.
spec fn keeps_the_date(week: Week, plan: Plan) -> Bool {
  (if has_report_on(week.menu, week.plan, week.today) {
    has_report_on(week.menu, plan, week.today)
  }) and holds_end_by(plan.stock, week.next_night)
}

proof fn a_list_keeps_the_date(week: Week, plan: Plan) {
  require plan.nights == week.plan.nights,
    is_topped_up(week, plan, week.menu.draws.size, plan.stock)
  claim keeps_the_date(week, plan)
}

proof fn an_order_keeps_the_date(week: Week, plan: Plan) {
  require may_offer(week, plan)
  claim keeps_the_date(week, plan)
}

spec fn is_night_unchanged(menu: Menu, before: Plan, after: Plan, night: Night) -> Bool {
  (every dinner in 0..menu.dinners.size {
    (before.night_of(dinner) == some(night)) == (after.night_of(dinner) == some(night))
  })
    and every at, draw in menu.draws {
      if before.night_of(draw.dinner) == some(night) {
        before.bought.get(at) == after.bought.get(at)
      }
    }
}

pub data Offers { order: OrderOffer?, shopping: ShoppingOffer? }
pub Offers is Json { writes_null = true }

pub fn for_week(week: Week) -> Offers {
  // There's a shopping list just when a coming dinner has a loss, and an order too if one is found.
  claim (result.shopping is none) == week.is_mended_by(week.plan)
  claim (result.order is none) == (week.is_mended_by(week.plan) or reordered(week) is none)
  claim if result.shopping is some(shopping) {
    shopping.id == offer_id(week, with_shopping_list(week))
      and shopping.shows(week, with_shopping_list(week))
  }

  claim if result.order is some(order) {
    reordered(week) is some(plan)
      and may_offer(week, plan)
      and order.id == offer_id(week, plan)
      and order.shows(week, plan)
  }

  if not week.needs_mending() { return Offers { order: none, shopping: none } }
  Offers {
    order: reordered(week).map(plan => order_offer(week, plan)),
    shopping: shopping_offer(week, with_shopping_list(week)),
  }
}

// `drops` has the dinners that are being cooked now, and would give way to others.
pub data OrderOffer { id: Text, nights: List<Sitting>, drops: List<Text> }
pub data Sitting { night: Night, dinner: Text }

// Whether it tells all that `plan` would change, and nothing that isn't so.
spec fn OrderOffer.shows(self, week: Week, plan: Plan) -> Bool {
  opaque

  dinners = week.menu.dinners
  plan.bought == week.plan.bought
    and plan.stock == week.plan.stock
    and (every at, dinner in dinners {
      if plan.night_of(at) is some(night) {
        any sitting in @nights { sitting.night == night and sitting.dinner == dinner.name }
      } else {
        week.plan.night_of(at) is none or @drops.has(dinner.name)
      }
    })
    and (every sitting in @nights {
      any at, dinner in dinners {
        sitting.dinner == dinner.name and plan.night_of(at) == some(sitting.night)
      }
    })
    and (every name in @drops {
      any at, dinner in dinners {
        name == dinner.name and week.plan.night_of(at) is not none and plan.night_of(at) is none
      }
    })
    and (every line in 1..@nights.size { Int(@nights[line - 1].night) < Int(@nights[line].night) })
}

fn order_offer(week: Week, plan: Plan) -> OrderOffer {
  proved require plan.is_for(week.menu),
    plan.bought == week.plan.bought,
    plan.stock == week.plan.stock
  claim result.id == offer_id(week, plan) and result.shows(week, plan)

  dinners = week.menu.dinners
  var drops = List<Text>()
  sittings = week.plan.sittings()
  for done, (_, dinner) in sittings {
    invariant every line in 0..done {
      plan.night_of(sittings[line].1) is not none or drops.has(dinners[sittings[line].1].name)
    }

    if plan.night_of(dinner) is none { drops.push(dinners[dinner].name) }
  }

  nights = plan.sittings().map(((night, dinner)) => Sitting { night, dinner: dinners[dinner].name })
  OrderOffer { id: offer_id(week, plan), nights, drops }
}

pub data ShoppingOffer { id: Text, items: List<Item>, totals: List<Total> }

// What one take needs from a shop. Its `night` is its dinner's, and the totals say when to buy it.
pub data Item is Json { food: Text, grams: Int, night: Night, dinner: Text, top_up: Bool }

// Whether it replaces the whole draw, or else makes up just the grams that it's short of.
spec fn Item.is_for(self, week: Week, plan: Plan, at: Size) -> Bool {
  opaque

  menu = week.menu
  draw = menu.draws.get(at) else return false
  @food == menu.portions[draw.portion].food
    and plan.night_of(draw.dinner) == some(@night)
    and @dinner == menu.dinners[draw.dinner].name
    and if @top_up {
      @grams == top_up(week, plan, at) and not plan.bought.has(at)
    } else {
      @grams == draw.grams and plan.bought.get(at) is some(trip) and Int(trip) <= Int(@night)
    }
}

// Whether `plan` moves no dinner, and this has one item for each draw that it adds or tops up, and
// totals for just what it buys on each night.
spec fn ShoppingOffer.shows(self, week: Week, plan: Plan) -> Bool {
  opaque

  menu = week.menu
  plan.nights == week.plan.nights
    and is_topped_up(week, plan, menu.draws.size, plan.stock)
    and (every at in 0..menu.draws.size {
      if is_listed(week, plan, at) {
        any item in @items { item.is_for(week, plan, at) }
      }
    })
    and (every item in @items {
      any at in 0..menu.draws.size { is_listed(week, plan, at) and item.is_for(week, plan, at) }
    })
    and @items.size == plan.servings(menu).count(((_, at)) => is_listed(week, plan, at))
    and are_totals_of(week, plan, @totals)
    and @adds_up()
}

// For each food, the totals add up to just the grams of its items.
spec fn ShoppingOffer.adds_up(self) -> Bool {
  every food: Text {
    @totals.sum(total => if total.food == food { total.grams } else { 0 })
      == @items.sum(item => if item.food == food { item.grams } else { 0 })
  }
}

fn shopping_offer(week: Week, plan: Plan) -> ShoppingOffer {
  proved require plan.nights == week.plan.nights
  proved require is_topped_up(week, plan, week.menu.draws.size, plan.stock)
  proved require every at, draw in week.menu.draws {
    if is_added(week, plan, at) {
      plan.night_of(draw.dinner) is some(night)
        and plan.bought.get(at) is some(trip)
        and Int(trip) <= Int(night)
    }
  }

  claim result.id == offer_id(week, plan) and result.shows(week, plan)

  (wanted, topped_up) = (listed(week, plan), top_ups(week, plan))
  items = wanted.map(((night, at)) => item_for(week, at, night, topped_up[at]))
  prove every food: Text {
    items.sum(item => if item.food == food { item.grams } else { 0 })
      == wanted.sum(((_, at)) => grams_of(week, plan, at, food))
  } by {
    items_add_up(week, plan, wanted, items, food)
  }

  ShoppingOffer { id: offer_id(week, plan), items, totals: totals(week, plan) }
}

proof fn items_add_up(week: Week, plan: Plan, wanted: [(Night, Size)], items: [Item], food: Text) {
  require items.size == wanted.size
  require every line, (_, at) in wanted {
    is_listed(week, plan, at) and items[line].is_for(week, plan, at)
  }

  claim items.sum(item => if item.food == food { item.grams } else { 0 })
    == wanted.sum(((_, at)) => grams_of(week, plan, at, food))

  if items.size > 0 {
    items_add_up(week, plan, wanted[..items.size - 1], items[..items.size - 1], food)
  }
}

// The draw is bought whole if there's nothing to top up.
fn item_for(week: Week, at: Size, night: Night, top_up_grams: Int) -> Item {
  claim every plan: Plan {
    if plan.night_of(week.menu.draws[at].dinner) == some(night)
        and top_up_grams == top_up(week, plan, at)
        and (top_up_grams > 0 or (plan.bought.get(at) is some(trip) and Int(trip) <= Int(night))) {
      result.is_for(week, plan, at)
    }
  }

  draw = week.menu.draws[at]
  Item {
    food: week.menu.food_of(draw),
    grams: if top_up_grams > 0 { top_up_grams } else { draw.grams },
    night,
    dinner: week.menu.dinners[draw.dinner].name,
    top_up: top_up_grams > 0,
  }
}
