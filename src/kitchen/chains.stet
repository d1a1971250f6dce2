// Follows each leftover from the dinner that first cooked it, through every dish that it goes into.
import ./history { History, Lot }
import ./menu { Menu, Night, week_end }
import ./purchase_nights { PurchaseNights, ages_from }
import ./shares { are_shortfalls, gets_none, shortfalls }
import ./stock { Stocks }

// One way to cook a menu. `nights` has each dinner's night, or none if it isn't cooked. `bought`
// has the draws that are replaced by food from a shop, and `stock` the portions that have a report.
pub data Plan { nights: List<Night?>, bought: PurchaseNights = Map(), stock: Stocks = Map() }

// Whether it has a place for each of the menu's dinners, and no two share a night.
pub spec fn Plan.is_for(self, menu: Menu) -> Bool {
  @nights.size == menu.dinners.size and @has_one_dinner_a_night()
}

pub spec fn Plan.has_one_dinner_a_night(self) -> Bool {
  every dinner, night in @nights {
    night is none or every other in 0..dinner { @nights[other] != night }
  }
}

pub fn as_planned(menu: Menu) -> Plan {
  claim result.bought.is_empty() and result.stock.is_empty() and result.is_for(menu)
  claim every at, dinner in menu.dinners { result.night_of(at) == some(dinner.night) }

  Plan { nights: menu.dinners.map(dinner => some(dinner.night)) }
}

pub fn Plan.night_of(self, dinner: Size) -> Night? {
  claim result == if dinner < @nights.size { @nights[dinner] } else { none }

  try @nights.get(dinner)
}

pub fn Plan.dinner_on(self, night: Night) -> Size? { @nights.find(some(night)) }

// The nights that have a dinner, in order, each with its dinner.
pub fn Plan.sittings(self) -> List<(Night, Size)> {
  proved require @has_one_dinner_a_night()
  claim every (night, dinner) in result { @night_of(dinner) == some(night) }
  claim every dinner, cooked_on in @nights {
    if cooked_on is some(night) { result.has((night, dinner)) }
  }

  claim every later in 0..result.size {
    every earlier in 0..later { Int(result[earlier].0) < Int(result[later].0) }
  }

  Night.all.filter_map(night => some((night, try @dinner_on(night))))
}

// The draws of the dinners that are cooked, each once and with its night, in order of night.
pub fn Plan.servings(self, menu: Menu) -> List<(Night, Size)> {
  claim every (night, at) in result {
    at < menu.draws.size and @night_of(menu.draws[at].dinner) == some(night)
  }

  claim every at, draw in menu.draws {
    if @night_of(draw.dinner) is some(night) { result.has((night, at)) }
  }

  claim every later in 0..result.size {
    every earlier in 0..later {
      Int(result[earlier].0) <= Int(result[later].0) and result[earlier].1 != result[later].1
    }
  }

  var found = List<(Night, Size)>()
  for at, draw in menu.draws {
    invariant every later in 0..found.size {
      found[later].1 < at and every earlier in 0..later { found[earlier].1 != found[later].1 }
    }

    if @night_of(draw.dinner) is some(night) { found.push((night, at)) }
  }

  found.sort_by(((night, _)) => Int(night))
  found
}

// ## What a chain means
// These look back from a draw, along every chain that leads to it.

// Whether every dinner in those chains is cooked before the one that draws on it, and gets some of
// all that it takes. The draw itself may still get none.
pub spec fn arrives(menu: Menu, plan: Plan, at: Size) -> Bool {
  decreases nights_before(menu, plan, at)

  draw = menu.draws.get(at) else return false
  night = plan.night_of(draw.dinner) else return false
  if plan.bought.has(at) { return true }

  portion = menu.portions[draw.portion]
  cooked_on = plan.night_of(portion.dinner) else return false
  if Int(cooked_on) >= Int(night) { return false }
  portion.is_cooked_apart or every earlier in 0..menu.draws.size {
    if menu.draws[earlier].dinner == portion.dinner {
      arrives(menu, plan, earlier) and not gets_none(menu, plan, earlier)
    }
  }
}

// Whether `lot` is in the draw as it's served. A lot keeps the night on which it was first cooked
// through every dish, and each reheating along the way adds to its count. Bought food counts as
// cooked on the night that it was bought for, or on its dinner's if that's earlier.
pub spec fn contains(menu: Menu, plan: Plan, at: Size, lot: Lot) -> Bool {
  decreases nights_before(menu, plan, at)
  claim if result { lot.reheats <= nights_before(menu, plan, at) }

  draw = menu.draws.get(at) else return false
  night = plan.night_of(draw.dinner) else return false
  portion = menu.portions[draw.portion]
  is_own = lot.portion == draw.portion and lot.limits == portion.limits
  if plan.bought.get(at) is some(bought_for) {
    return is_own and Int(lot.cooked_on) == min(Int(bought_for), Int(night)) and lot.reheats == 0
  }

  cooked_on = plan.night_of(portion.dinner) else return false
  reheats = lot.reheats - if draw.is_reheated { 1 } else { 0 }
  if Int(cooked_on) >= Int(night) or reheats < 0 { return false }
  if is_own and lot.cooked_on == cooked_on and reheats == 0 { return true }
  not portion.is_cooked_apart and any earlier in 0..menu.draws.size {
    menu.draws[earlier].dinner == portion.dinner
      and contains(menu, plan, earlier, Lot { ..lot, reheats })
  }
}

pub spec fn nights_before(menu: Menu, plan: Plan, at: Size) -> Int {
  draw = menu.draws.get(at) else return 0
  night = plan.night_of(draw.dinner) else return 0
  Int(night)
}

pub spec fn is_served_alike(menu: Menu, plan: Plan, other: Plan, at: Size) -> Bool {
  arrives(menu, plan, at) == arrives(menu, other, at) and every lot: Lot {
    contains(menu, plan, at, lot) == contains(menu, other, at, lot)
  }
}

// Whether `traced` has the worst of all that's in the draw, or is none if that doesn't arrive.
pub spec fn is_history_of(menu: Menu, plan: Plan, at: Size, traced: History?) -> Bool {
  history = traced else return not arrives(menu, plan, at)
  arrives(menu, plan, at)
    and (every lot: Lot {
      if contains(menu, plan, at, lot) { history.covers(lot) }
    })
    and (every lot: Lot {
      if history.names(lot) { contains(menu, plan, at, lot) }
    })
}

// Whether the portion's dinner is cooked, and gets some of all that goes into it.
pub spec fn is_made(menu: Menu, plan: Plan, at: Size) -> Bool {
  portion = menu.portions.get(at) else return false
  plan.night_of(portion.dinner) is not none
    and (portion.is_cooked_apart or every taken, draw in menu.draws {
      if draw.dinner == portion.dinner {
        arrives(menu, plan, taken) and not gets_none(menu, plan, taken)
      }
    })
}

// Whether `lot` is in the portion as it's set aside.
pub spec fn portion_contains(menu: Menu, plan: Plan, at: Size, lot: Lot) -> Bool {
  portion = menu.portions.get(at) else return false
  cooked_on = plan.night_of(portion.dinner) else return false
  lot == Lot { portion: at, limits: portion.limits, cooked_on, reheats: 0 }
    or (not portion.is_cooked_apart and any taken, draw in menu.draws {
      draw.dinner == portion.dinner and contains(menu, plan, taken, lot)
    })
}

// Whether `traced` has the worst of all that's in the portion, or is none if that isn't made.
pub spec fn is_history_of_portion(menu: Menu, plan: Plan, at: Size, traced: History?) -> Bool {
  history = traced else return not is_made(menu, plan, at)
  is_made(menu, plan, at)
    and (every lot: Lot {
      if portion_contains(menu, plan, at, lot) { history.covers(lot) }
    })
    and (every lot: Lot {
      if history.names(lot) { portion_contains(menu, plan, at, lot) }
    })
}

// No report or top-up makes a leftover younger or less reheated, in a dinner or in the fridge.
pub proof fn stock_changes_no_history(menu: Menu, plan: Plan, other: Plan, lot: Lot) {
  require plan.nights == other.nights, plan.bought == other.bought
  claim every at: Size {
    contains(menu, plan, at, lot) == contains(menu, other, at, lot)
  }

  claim every at: Size {
    portion_contains(menu, plan, at, lot) == portion_contains(menu, other, at, lot)
  }

  prove every at: Size {
    contains(menu, plan, at, lot) == contains(menu, other, at, lot)
  } by {
    stock_changes_no_lot(menu, plan, other, at)
  }
}

pub proof fn stock_changes_no_lot(menu: Menu, plan: Plan, other: Plan, at: Size) {
  require plan.nights == other.nights, plan.bought == other.bought
  decreases nights_before(menu, plan, at)
  claim every lot: Lot {
    contains(menu, plan, at, lot) == contains(menu, other, at, lot)
  }

  prove every earlier in 0..menu.draws.size {
    if nights_before(menu, plan, earlier) < nights_before(menu, plan, at) {
      every lot: Lot {
        contains(menu, plan, earlier, lot) == contains(menu, other, earlier, lot)
      }
    }
  } by {
    stock_changes_no_lot(menu, plan, other, earlier)
  }
}

// ## Following the chains

// All that a dinner takes, mixed together.
type Pot = lacks_something | no_leftovers | leftovers(History)

spec fn is_pot_of(menu: Menu, plan: Plan, dinner: Size, draws_done: Size, pot: Pot) -> Bool {
  done = min(draws_done, menu.draws.size)
  match pot {
    :lacks_something => any at in 0..done {
      menu.draws[at].dinner == dinner and (not arrives(menu, plan, at) or gets_none(menu, plan, at))
    }
    :no_leftovers => every at in 0..done { menu.draws[at].dinner != dinner }
    :leftovers(history) => (every at in 0..done {
      if menu.draws[at].dinner == dinner {
        arrives(menu, plan, at) and not gets_none(menu, plan, at) and every lot: Lot {
          if contains(menu, plan, at, lot) { history.covers(lot) }
        }
      }
    })
      and every lot: Lot {
        if history.names(lot) {
          any at in 0..done {
            menu.draws[at].dinner == dinner and contains(menu, plan, at, lot)
          }
        }
      }
  }
}

spec fn has_pots_before(menu: Menu, plan: Plan, pots: [Pot], night: Int) -> Bool {
  pots.size == menu.dinners.size and every dinner in 0..pots.size {
    if plan.night_of(dinner) is some(cooked_on) and Int(cooked_on) < night {
      is_pot_of(menu, plan, dinner, menu.draws.size, pots[dinner])
    }
  }
}

// Returns each draw's history, or none for one that doesn't arrive.
pub fn follow(menu: Menu, plan: Plan) -> List<History?> {
  claim result.size == menu.draws.size
  claim every at in 0..result.size { is_history_of(menu, plan, at, result[at]) }

  pots = fill_pots(menu, plan)
  var histories = List<History?>()
  for at in 0..menu.draws.size { histories.push(history_of(menu, plan, pots, at)) }

  histories
}

// Returns each portion's history as it's set aside, or none for one that isn't made.
pub fn follow_portions(menu: Menu, plan: Plan) -> List<History?> {
  claim result.size == menu.portions.size
  claim every at in 0..result.size { is_history_of_portion(menu, plan, at, result[at]) }

  pots = fill_pots(menu, plan)
  List.filled_by(menu.portions.size, at => history_of_portion(menu, plan, pots, at))
}

fn fill_pots(menu: Menu, plan: Plan) -> List<Pot> {
  claim has_pots_before(menu, plan, result, week_end)

  short = shortfalls(menu, plan)
  var pots = List.filled(menu.dinners.size, Pot.lacks_something)
  for night in 0..week_end {
    invariant has_pots_before(menu, plan, pots, night)

    for dinner in 0..menu.dinners.size {
      if plan.night_of(dinner) is some(cooked_on) and Int(cooked_on) == night {
        pots[dinner] = fill_pot(menu, plan, short, pots, dinner)
      }
    }
  }

  pots
}

fn fill_pot(menu: Menu, plan: Plan, short: [Int], pots: [Pot], dinner: Size) -> Pot {
  proved require are_shortfalls(menu, plan, short)
  proved require plan.night_of(dinner) is some(night)
    and has_pots_before(menu, plan, pots, Int(night))
  claim is_pot_of(menu, plan, dinner, menu.draws.size, result)

  var pot = Pot.no_leftovers
  for at, draw in menu.draws {
    invariant pot is not :lacks_something and is_pot_of(menu, plan, dinner, at, pot)

    if draw.dinner != dinner { continue }
    if short[at] == draw.grams { return :lacks_something }
    added = history_of(menu, plan, pots, at) else return :lacks_something
    pot = :leftovers(if pot is :leftovers(others) { others.mixed_with(added) } else { added })
  }

  pot
}

fn history_of(menu: Menu, plan: Plan, pots: [Pot], at: Size) -> History? {
  proved require has_pots_before(menu, plan, pots, nights_before(menu, plan, at))
  claim is_history_of(menu, plan, at, result)

  draw = menu.draws[at]
  night = try plan.night_of(draw.dinner)
  if plan.bought.get(at) is some(bought_for) {
    return freshly_cooked(menu, draw.portion, ages_from(bought_for, night))
  }

  cooked_on = try plan.night_of(menu.source_of(draw))
  if Int(cooked_on) >= Int(night) { return none }

  set_aside = try history_of_portion(menu, plan, pots, draw.portion)
  if draw.is_reheated { set_aside.reheated() } else { set_aside }
}

fn history_of_portion(menu: Menu, plan: Plan, pots: [Pot], at: Size) -> History? {
  proved require at < menu.portions.size
  proved require if plan.night_of(menu.portions[at].dinner) is some(night) {
    has_pots_before(menu, plan, pots, Int(night) + 1)
  }

  claim is_history_of_portion(menu, plan, at, result)

  portion = menu.portions[at]
  own = freshly_cooked(menu, at, try plan.night_of(portion.dinner))
  match if portion.is_cooked_apart { Pot.no_leftovers } else { pots[portion.dinner] } {
    :lacks_something => none
    :no_leftovers => own
    :leftovers(earlier) => earlier.mixed_with(own)
  }
}

fn freshly_cooked(menu: Menu, portion: Size, cooked_on: Night) -> History {
  History.of_only(Lot { portion, limits: menu.portions[portion].limits, cooked_on, reheats: 0 })
}
