// Tells planners and subscribers what each dinner gets and loses, by name and in order of night.
import json { Json }
import time { Date }
import ./kitchen/chains { Plan, contains }
import ./kitchen/fridge { Line }
import ./kitchen/history { Lot }
import ./kitchen/menu { Draw, Menu, Night }
import ./kitchen/supplies { Loss, Supply, is_lost, is_supply_of, is_why_lost, supplies }
import ./kitchen/week { Week }

pub data Meal is Json { night: Night, dinner: Text, takes: List<Ingredient> }

pub type Status = leftover | bought | lost
pub data Ingredient { food: Text, from: Text, grams: Int, status: Status, history: Wear? = none }

// Each number is that of the worst food in the leftover, as it's served.
pub data Wear { age_days: Int, reheats: Int, days_left: Int, reheats_left: Int }

// Whether no food anywhere up the draw's chains is worse than `wear` says, and each of its numbers
// is true of one of them.
spec fn is_wear_of(menu: Menu, plan: Plan, at: Size, night: Night, wear: Wear) -> Bool {
  (every lot: Lot {
    if contains(menu, plan, at, lot) {
      Int(night) - Int(lot.cooked_on) <= wear.age_days
        and lot.reheats <= wear.reheats
        and Int(lot.cooked_on) + lot.limits.keep_days - Int(night) >= wear.days_left
        and lot.limits.max_reheats - lot.reheats >= wear.reheats_left
    }
  })
    and (any lot: Lot {
      contains(menu, plan, at, lot) and Int(night) - Int(lot.cooked_on) == wear.age_days
    })
    and (any lot: Lot {
      contains(menu, plan, at, lot) and lot.reheats == wear.reheats
    })
    and (any lot: Lot {
      contains(menu, plan, at, lot)
        and Int(lot.cooked_on) + lot.limits.keep_days - Int(night) == wear.days_left
    })
    and (any lot: Lot {
      contains(menu, plan, at, lot) and lot.limits.max_reheats - lot.reheats == wear.reheats_left
    })
}

spec fn is_ingredient_of(menu: Menu, plan: Plan, at: Size, shown: Ingredient) -> Bool {
  draw = menu.draws.get(at) else return false
  night = plan.night_of(draw.dinner) else return false
  portion = menu.portions[draw.portion]
  shown.food == portion.food
    and shown.from == menu.dinners[portion.dinner].name
    and shown.grams == draw.grams
    and (shown.status is :bought) == (plan.bought.has(at) and not is_lost(menu, plan, at))
    and (shown.status is :lost) == is_lost(menu, plan, at)
    and (shown.status is :leftover) == (shown.history is not none)
    and if shown.history is some(wear) { is_wear_of(menu, plan, at, night, wear) }
}

spec fn is_meal_of(menu: Menu, plan: Plan, dinner: Size, shown: Meal) -> Bool {
  cooked = menu.dinners.get(dinner) else return false
  draws = menu.draws_of(dinner)
  shown.dinner == cooked.name
    and plan.night_of(dinner) == some(shown.night)
    and shown.takes.size == draws.size
    and every line, at in draws { is_ingredient_of(menu, plan, at, shown.takes[line]) }
}

pub fn meals(menu: Menu, plan: Plan) -> List<Meal> {
  proved require plan.is_for(menu)

  // Each dinner that's cooked is shown once, with all that it takes.
  spec sittings = plan.sittings()
  claim result.size == sittings.size
  claim every line, (_, dinner) in sittings { is_meal_of(menu, plan, dinner, result[line]) }

  supplied = supplies(menu, plan)
  plan.sittings().map(((night, dinner)) => Meal {
    night,
    dinner: menu.dinners[dinner].name,
    takes: menu.draws_of(dinner).map(at => ingredient(menu, at, supplied[at], night)),
  })
}

fn ingredient(menu: Menu, at: Size, supply: Supply, night: Night) -> Ingredient {
  claim every plan: Plan {
    if is_supply_of(menu, plan, at, supply)
        and plan.night_of(menu.draws[at].dinner) == some(night) {
      is_ingredient_of(menu, plan, at, result)
    }
  }

  draw = menu.draws[at]
  (food, from, grams) = (menu.food_of(draw), source_name(menu, draw), draw.grams)
  match supply {
    :not_needed => panic("a dinner that's cooked needs all of its ingredients")
    :bought => Ingredient { food, from, grams, status: :bought }
    :lost(_) => Ingredient { food, from, grams, status: :lost }
    :leftover(history) => {
      wear = Wear {
        age_days: history.oldest.age_on(night),
        reheats: history.most_reheated.reheats,
        days_left: history.days_left(night),
        reheats_left: history.reheats_left(),
      }

      Ingredient { food, from, grams, status: :leftover, history: wear }
    }
  }
}

pub type Reason =
  | source_not_cooked
  | source_not_earlier
  | source_lacks_ingredient
  | too_old
  | reheated_too_often
  | not_enough

pub data LostIngredient is Json {
  night: Night,
  dinner: Text,
  food: Text,
  from: Text,
  grams: Int,
  reason: Reason,
  grams_short: Int?,
  detail: Text,
}

// Whether the draw is lost, and `shown` names it and gives a true reason.
spec fn is_loss_of(menu: Menu, plan: Plan, at: Size, shown: LostIngredient) -> Bool {
  draw = menu.draws.get(at) else return false
  portion = menu.portions[draw.portion]
  is_lost(menu, plan, at)
    and plan.night_of(draw.dinner) == some(shown.night)
    and shown.dinner == menu.dinners[draw.dinner].name
    and shown.food == portion.food
    and shown.from == menu.dinners[portion.dinner].name
    and shown.grams == draw.grams
    and (shown.grams_short is not none) == (shown.reason is :not_enough)
    and match shown.reason {
      :source_not_cooked => is_why_lost(menu, plan, at, shown.night, :source_not_cooked)
      :source_not_earlier => is_why_lost(menu, plan, at, shown.night, :source_not_earlier)
      :source_lacks_ingredient => is_why_lost(menu, plan, at, shown.night, :source_lacks_ingredient)
      :too_old => any lot: Lot { is_why_lost(menu, plan, at, shown.night, :too_old(lot)) }
      :reheated_too_often => any lot: Lot {
        is_why_lost(menu, plan, at, shown.night, :reheated_too_often(lot))
      }
      :not_enough => shown.grams_short is some(grams)
        and is_why_lost(menu, plan, at, shown.night, :not_enough(grams))
    }
}

pub fn losses(menu: Menu, plan: Plan) -> List<LostIngredient> {
  // Every ingredient that's lost is shown, and no other.
  claim every at in 0..menu.draws.size {
    if is_lost(menu, plan, at) {
      any shown in result { is_loss_of(menu, plan, at, shown) }
    }
  }

  claim every shown in result {
    any at in 0..menu.draws.size { is_loss_of(menu, plan, at, shown) }
  }

  claim result.size == plan.servings(menu).count(((_, at)) => is_lost(menu, plan, at))

  supplied = supplies(menu, plan)
  var found = List<LostIngredient>()
  for (night, at) in plan.servings(menu) {
    if supplied[at] is :lost(loss) { found.push(lost_ingredient(menu, at, loss, night)) }
  }

  found
}

fn lost_ingredient(menu: Menu, at: Size, loss: Loss, night: Night) -> LostIngredient {
  claim every plan: Plan {
    if is_supply_of(menu, plan, at, :lost(loss))
        and plan.night_of(menu.draws[at].dinner) == some(night) {
      is_loss_of(menu, plan, at, result)
    }
  }

  draw = menu.draws[at]
  from = source_name(menu, draw)
  (reason, detail) = explain(menu, loss, from, night)
  LostIngredient {
    night,
    dinner: menu.dinners[draw.dinner].name,
    food: menu.food_of(draw),
    from,
    grams: draw.grams,
    reason,
    grams_short: if loss is :not_enough(grams) { some(grams) } else { none },
    detail,
  }
}

fn explain(menu: Menu, loss: Loss, source: Str, night: Night) -> (Reason, Text) {
  match loss {
    :source_not_cooked => (:source_not_cooked, "{source} isn't being cooked.")
    :source_not_earlier => (:source_not_earlier, "{source} isn't cooked on an earlier night.")
    :source_lacks_ingredient => (:source_lacks_ingredient, "{source} has lost an ingredient.")
    :too_old(lot) => {
      (food, age) = (menu.portions[lot.portion].food, lot.age_on(night).with_noun("day", "days"))
      (:too_old, "The {food} would be {age} old, and its limit is {lot.limits.keep_days}.")
    }
    :reheated_too_often(lot) => {
      (food, times) = (menu.portions[lot.portion].food, lot.reheats.with_noun("time", "times"))
      limit = lot.limits.max_reheats
      (:reheated_too_often, "The {food} would be reheated {times}, and its limit is {limit}.")
    }
    :not_enough(grams) => (:not_enough, "What's left from {source} is {grams} g short.")
  }
}

fn source_name(menu: Menu, draw: Draw) -> Str { menu.dinners[menu.source_of(draw)].name }

// `use_by` and `reheats_left` are those of the worst food in it, before anyone reheats it.
pub data FridgeLine is Json {
  dinner: Text,
  food: Text,
  set_aside: Int,
  topped_up: Int,
  removed: Int,
  used: Int,
  reserved: Int,
  spare: Int,
  use_by: Date,
  reheats_left: Int,
}

// Whether `shown` has the line's grams, and the limits of the worst food in it.
spec fn shows_line(menu: Menu, monday: Date, line: Line, shown: FridgeLine) -> Bool {
  portion = menu.portions.get(line.portion) else return false
  shown.dinner == menu.dinners[portion.dinner].name
    and shown.food == portion.food
    and shown.set_aside == line.stock.set_aside
    and shown.topped_up == line.stock.topped_up
    and shown.removed == line.stock.removed
    and shown.used == line.used
    and shown.reserved == line.reserved
    and shown.set_aside + shown.topped_up
      == shown.removed + shown.used + shown.reserved + shown.spare
    and monday.plus_days(line.history.first_to_expire.use_by()) == some(shown.use_by)
    and shown.reheats_left == line.history.reheats_left()
}

pub fn fridge_lines(week: Week, monday: Date) -> List<FridgeLine> {
  claim result.size == fridge.lines(week).size
  claim every at, line in fridge.lines(week) { shows_line(week.menu, monday, line, result[at]) }

  // My dinners never get more of a leftover than I really have.
  claim every shown in result {
    shown.set_aside + shown.topped_up == shown.removed + shown.used + shown.reserved + shown.spare
      and min(shown.set_aside, min(shown.topped_up, shown.removed)) >= 0
      and if week.menu.has_enough() { min(shown.used, min(shown.reserved, shown.spare)) >= 0 }
  }

  lines = fridge.lines(week)
  prove every line in lines {
    if week.menu.has_enough() {
      line.used >= 0 and line.reserved >= 0 and line.used + line.reserved <= line.stock.grams()
    }
  } by {
    fridge.no_line_is_overdrawn(week, line)
  }

  lines.map(line => fridge_line(week.menu, monday, line))
}

fn fridge_line(menu: Menu, monday: Date, line: Line) -> FridgeLine {
  claim shows_line(menu, monday, line, result)

  portion = menu.portions[line.portion]
  FridgeLine {
    dinner: menu.dinners[portion.dinner].name,
    food: portion.food,
    set_aside: line.stock.set_aside,
    topped_up: line.stock.topped_up,
    removed: line.stock.removed,
    used: line.used,
    reserved: line.reserved,
    spare: line.spare(),
    use_by: monday.plus_days(line.history.first_to_expire.use_by())
      else panic("only a week that has begun has lines, and it's long before the year 9999"),
    reheats_left: line.history.reheats_left(),
  }
}

pub data Shortage is Json { dinner: Text, food: Text, grams_set_aside: Int, grams_taken: Int }

pub fn shortages(menu: Menu) -> List<Shortage> {
  menu.overdrawn().map(at => {
    portion = menu.portions[at]
    Shortage {
      dinner: menu.dinners[portion.dinner].name,
      food: portion.food,
      grams_set_aside: portion.grams,
      grams_taken: menu.grams_taken(at),
    }
  })
}
