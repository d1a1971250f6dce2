// Shows a subscriber the shopping list that's on offer.
import json { Json }
import ./kitchen/chains { Plan }
import ./kitchen/items { is_listed, listed }
import ./kitchen/menu { Night }
import ./kitchen/replacements { is_added }
import ./kitchen/top_ups { is_topped_up, top_up, top_ups }
import ./kitchen/totals { Total, are_totals_of, grams_of, totals }
import ./kitchen/week { Week }
import ./offer_ids { offer_id }

pub data ShoppingOffer { id: Text, items: List<Item>, totals: List<Total> }

// What one take needs from a shop. Its `night` is its dinner's, and the totals say when to buy it.
pub data Item is Json { food: Text, grams: Int, night: Night, dinner: Text, top_up: Bool }

// Whether it replaces the whole draw, or else makes up just the grams that it's short of.
spec fn Item.is_for(self, week: Week, plan: Plan, at: Size) -> Bool {
  opaque

  menu = week.menu
  draw = menu.draws.get(at) else return false
  @food == menu.portions[draw.portion].food
    and plan.night_of(draw.dinner) == some(@night)
    and @dinner == menu.dinners[draw.dinner].name
    and if @top_up {
      @grams == top_up(week, plan, at) and not plan.bought.has(at)
    } else {
      @grams == draw.grams and plan.bought.get(at) is some(trip) and Int(trip) <= Int(@night)
    }
}

// Whether `plan` moves no dinner, and this has one item for each draw that it adds or tops up, and
// totals for just what it buys on each night.
pub spec fn ShoppingOffer.shows(self, week: Week, plan: Plan) -> Bool {
  opaque

  menu = week.menu
  plan.nights == week.plan.nights
    and is_topped_up(week, plan, menu.draws.size, plan.stock)
    and (every at in 0..menu.draws.size {
      if is_listed(week, plan, at) {
        any item in @items { item.is_for(week, plan, at) }
      }
    })
    and (every item in @items {
      any at in 0..menu.draws.size { is_listed(week, plan, at) and item.is_for(week, plan, at) }
    })
    and @items.size == plan.servings(menu).count(((_, at)) => is_listed(week, plan, at))
    and are_totals_of(week, plan, @totals)
    and @adds_up()
}

// For each food, the totals add up to just the grams of its items.
spec fn ShoppingOffer.adds_up(self) -> Bool {
  every food: Text {
    @totals.sum(total => if total.food == food { total.grams } else { 0 })
      == @items.sum(item => if item.food == food { item.grams } else { 0 })
  }
}

pub fn shopping_offer(week: Week, plan: Plan) -> ShoppingOffer {
  proved require plan.nights == week.plan.nights
  proved require is_topped_up(week, plan, week.menu.draws.size, plan.stock)
  proved require every at, draw in week.menu.draws {
    if is_added(week, plan, at) {
      plan.night_of(draw.dinner) is some(night)
        and plan.bought.get(at) is some(trip)
        and Int(trip) <= Int(night)
    }
  }

  claim result.id == offer_id(week, plan) and result.shows(week, plan)

  (wanted, topped_up) = (listed(week, plan), top_ups(week, plan))
  items = wanted.map(((night, at)) => item_for(week, at, night, topped_up[at]))
  prove every food: Text {
    items.sum(item => if item.food == food { item.grams } else { 0 })
      == wanted.sum(((_, at)) => grams_of(week, plan, at, food))
  } by {
    items_add_up(week, plan, wanted, items, food)
  }

  ShoppingOffer { id: offer_id(week, plan), items, totals: totals(week, plan) }
}

// The draw is bought whole if there's nothing to top up.
fn item_for(week: Week, at: Size, night: Night, top_up_grams: Int) -> Item {
  claim every plan: Plan {
    if plan.night_of(week.menu.draws[at].dinner) == some(night)
        and top_up_grams == top_up(week, plan, at)
        and (top_up_grams > 0 or (plan.bought.get(at) is some(trip) and Int(trip) <= Int(night))) {
      result.is_for(week, plan, at)
    }
  }

  draw = week.menu.draws[at]
  Item {
    food: week.menu.food_of(draw),
    grams: if top_up_grams > 0 { top_up_grams } else { draw.grams },
    night,
    dinner: week.menu.dinners[draw.dinner].name,
    top_up: top_up_grams > 0,
  }
}

proof fn items_add_up(week: Week, plan: Plan, wanted: [(Night, Size)], items: [Item], food: Text) {
  require items.size == wanted.size
  require every line, (_, at) in wanted {
    is_listed(week, plan, at) and items[line].is_for(week, plan, at)
  }

  claim items.sum(item => if item.food == food { item.grams } else { 0 })
    == wanted.sum(((_, at)) => grams_of(week, plan, at, food))

  if items.size > 0 {
    items_add_up(week, plan, wanted[..items.size - 1], items[..items.size - 1], food)
  }
}
