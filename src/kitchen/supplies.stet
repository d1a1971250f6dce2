// Decides whether each dinner gets what it takes, and why not.
import ./chains { Plan, arrives, as_planned, contains, follow, is_history_of, nights_before }
import ./history { History, Lot }
import ./menu { Draw, Menu, Night }
import ./shares { gets_none, shortfall, shortfalls }

// A lot here is the food that's past its limit, which may be from far up the chain.
pub type Loss =
  | source_not_cooked
  | source_not_earlier
  | source_lacks_ingredient
  | too_old(Lot)
  | reheated_too_often(Lot)
  | not_enough(grams_short: Int)

// A draw is `not_needed` if its own dinner isn't cooked.
pub type Supply = not_needed | bought | leftover(History) | lost(Loss)

// Whether the draw is lost altogether, and isn't just short of some grams.
pub fn Supply.leaves_nothing(self, draw: Draw) -> Bool {
  if self is :lost(:not_enough(grams_short)) { grams_short == draw.grams } else { self is :lost(_) }
}

// Whether the draw arrives, and every food in it is within its own limits on `night`.
pub spec fn is_safe(menu: Menu, plan: Plan, at: Size, night: Night) -> Bool {
  arrives(menu, plan, at) and every lot: Lot {
    if contains(menu, plan, at, lot) {
      Int(night) - Int(lot.cooked_on) <= lot.limits.keep_days
        and lot.reheats <= lot.limits.max_reheats
    }
  }
}

// Whether its dinner is cooked, and gets none of it that's fit to eat.
pub spec fn is_missing(menu: Menu, plan: Plan, at: Size) -> Bool {
  draw = menu.draws.get(at) else return false
  night = plan.night_of(draw.dinner) else return false
  not is_safe(menu, plan, at, night) or gets_none(menu, plan, at)
}

pub spec fn is_lost(menu: Menu, plan: Plan, at: Size) -> Bool {
  is_missing(menu, plan, at) or shortfall(menu, plan, at) > 0
}

// Whether `supply` is what becomes of the draw, with its whole history or a true reason.
pub spec fn is_supply_of(menu: Menu, plan: Plan, at: Size, supply: Supply) -> Bool {
  draw = menu.draws.get(at) else return false
  night = plan.night_of(draw.dinner) else return supply is :not_needed
  match supply {
    :not_needed => false
    :bought => plan.bought.has(at) and not is_lost(menu, plan, at)
    :leftover(history) => not plan.bought.has(at)
      and not is_lost(menu, plan, at)
      and is_history_of(menu, plan, at, history)
    :lost(loss) => is_lost(menu, plan, at) and is_why_lost(menu, plan, at, night, loss)
  }
}

pub spec fn is_why_lost(menu: Menu, plan: Plan, at: Size, night: Night, loss: Loss) -> Bool {
  draw = menu.draws.get(at) else return false
  if plan.bought.has(at) and loss is not :too_old(_) { return false }

  source = plan.night_of(menu.portions[draw.portion].dinner)
  match loss {
    :source_not_cooked => source is none
    :source_not_earlier => source is some(cooked_on) and Int(cooked_on) >= Int(night)
    :source_lacks_ingredient =>
      source is some(cooked_on) and Int(cooked_on) < Int(night) and not arrives(menu, plan, at)
    :too_old(lot) =>
      contains(menu, plan, at, lot) and Int(night) - Int(lot.cooked_on) > lot.limits.keep_days
    :reheated_too_often(lot) =>
      contains(menu, plan, at, lot) and lot.reheats > lot.limits.max_reheats
    :not_enough(grams) =>
      is_safe(menu, plan, at, night) and grams > 0 and grams == shortfall(menu, plan, at)
  }
}

// Returns what becomes of each draw.
pub fn supplies(menu: Menu, plan: Plan) -> List<Supply> {
  claim result.size == menu.draws.size
  claim every at in 0..result.size { (result[at] is :lost(_)) == is_lost(menu, plan, at) }
  claim every at, draw in menu.draws {
    result[at].leaves_nothing(draw) == is_missing(menu, plan, at)
  }

  claim every at in 0..result.size { is_supply_of(menu, plan, at, result[at]) }

  (histories, short) = (follow(menu, plan), shortfalls(menu, plan))
  var found = List<Supply>()
  for at, traced in histories { found.push(judge(menu, plan, at, traced, short[at])) }

  found
}

fn judge(menu: Menu, plan: Plan, at: Size, traced: History?, grams_short: Int) -> Supply {
  proved require is_history_of(menu, plan, at, traced), grams_short == shortfall(menu, plan, at)
  claim (result is :lost(_)) == is_lost(menu, plan, at)
  claim is_supply_of(menu, plan, at, result)

  draw = menu.draws[at]
  night = plan.night_of(draw.dinner) else return :not_needed
  is_bought = plan.bought.has(at)
  if not is_bought {
    cooked_on = plan.night_of(menu.source_of(draw)) else return :lost(:source_not_cooked)
    if Int(cooked_on) >= Int(night) { return :lost(:source_not_earlier) }
  }

  history = traced else return :lost(:source_lacks_ingredient)
  if history.days_left(night) < 0 { return :lost(:too_old(history.first_to_expire)) }
  if history.reheats_left() < 0 { return :lost(:reheated_too_often(history.least_reheatable)) }
  if grams_short > 0 { return :lost(:not_enough(grams_short)) }
  if is_bought { :bought } else { :leftover(history) }
}

// Whether the menu works on the nights that its planner chose.
pub fn is_valid(menu: Menu) -> Bool {
  claim result
    == (menu.has_enough()
      and every at in 0..menu.draws.size { not is_lost(menu, as_planned(menu), at) })

  menu.overdrawn().is_empty()
    and not supplies(menu, as_planned(menu)).any(supply => supply is :lost(_))
}

// The harm that the rules are against: a food that's too old or too often reheated for one dinner
// is hidden in a new dish, and served at a later one.
pub proof fn a_new_dish_never_rescues_a_leftover(
  menu: Menu,
  plan: Plan,
  leftover: Size,
  dish: Size,
) {
  require leftover < menu.draws.size, dish < menu.draws.size
  require menu.source_of(menu.draws[dish]) == menu.draws[leftover].dinner
  require not menu.portions[menu.draws[dish].portion].is_cooked_apart, not plan.bought.has(dish)
  require plan.night_of(menu.draws[dish].dinner) is not none
  claim if is_missing(menu, plan, leftover) { is_missing(menu, plan, dish) }

  prove every lot: Lot {
    if arrives(menu, plan, dish) and contains(menu, plan, leftover, lot) {
      contains(menu, plan, dish, Lot {
        ..lot,
        reheats: lot.reheats + if menu.draws[dish].is_reheated { 1 } else { 0 },
      })
    }
  }
}

// Whether each of these draws after the first is of a dish that was made from the one before.
pub spec fn is_chain(menu: Menu, plan: Plan, draws: [Size]) -> Bool {
  draws.size > 0 and (every at in draws { at < menu.draws.size }) and every link in 1..draws.size {
    portion = menu.portions[menu.draws[draws[link]].portion]
    portion.dinner == menu.draws[draws[link - 1]].dinner
      and not portion.is_cooked_apart
      and not plan.bought.has(draws[link])
  }
}

// Whichever nights the dinners are on, the food that I bought is never served more than its
// `keep_days` after the night that I bought it for, alone or in another dish.
pub proof fn bought_food_never_keeps_longer(
  menu: Menu,
  plan: Plan,
  chain: [Size],
  bought_for: Night,
) {
  require is_chain(menu, plan, chain), plan.bought.get(chain[0]) == some(bought_for)

  spec served = chain[chain.size - 1]
  spec use_by = Int(bought_for) + menu.portions[menu.draws[chain[0]].portion].limits.keep_days

  claim if nights_before(menu, plan, served) > use_by { is_lost(menu, plan, served) }

  a_purchase_stays_in_its_chain(menu, plan, chain, bought_for)
}

proof fn a_purchase_stays_in_its_chain(menu: Menu, plan: Plan, chain: [Size], bought_for: Night) {
  require is_chain(menu, plan, chain), plan.bought.get(chain[0]) == some(bought_for)

  spec served = chain[chain.size - 1]
  spec limits = menu.portions[menu.draws[chain[0]].portion].limits

  claim if arrives(menu, plan, served) {
    any lot: Lot {
      contains(menu, plan, served, lot)
        and lot.limits == limits
        and Int(lot.cooked_on) <= Int(bought_for)
    }
  }

  if chain.size > 1 {
    a_purchase_stays_in_its_chain(menu, plan, chain[..chain.size - 1], bought_for)
    prove every lot: Lot {
      if arrives(menu, plan, served) and contains(menu, plan, chain[chain.size - 2], lot) {
        contains(menu, plan, served, Lot {
          ..lot,
          reheats: lot.reheats + if menu.draws[served].is_reheated { 1 } else { 0 },
        })
      }
    }
  } else if plan.night_of(menu.draws[served].dinner) is some(night) {
    prove contains(menu, plan, served, Lot {
      portion: menu.draws[served].portion,
      limits,
      cooked_on: if Int(night) < Int(bought_for) { night } else { bought_for },
      reheats: 0,
    })
  }
}
