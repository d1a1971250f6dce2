// Shares out what's really left of each portion, among the dinners that take from it.
import json { Json }
import ./chains { Plan, nights_before }
import ./menu { Menu, Night }

pub type ReportedGrams = Int where 0 <= it <= 1_000_000

// What the subscriber has reported of a portion, and bought to top it up.
pub data Stock is Json { set_aside: ReportedGrams, topped_up: Size = 0, removed: ReportedGrams = 0 }
  where removed <= set_aside + topped_up

// The portions that have a report. The others go by the planner's figures, of which a published
// menu has enough, and so aren't rationed.
pub type Stocks = Map<Size, Stock>

// What there is for the menu's dinners.
pub fn Stock.grams(self) -> Size { @set_aside + @topped_up - @removed }

// ## What a share means

// Whether the draw gets a share of its portion, even if that's past its limits by then.
pub spec fn has_share(menu: Menu, plan: Plan, at: Int) -> Bool {
  draw = menu.draws.get(at) else return false
  night = plan.night_of(draw.dinner) else return false
  cooked_on = plan.night_of(menu.portions[draw.portion].dinner) else return false
  Int(cooked_on) < Int(night) and not plan.bought.has(at)
}

// Draws take turns, soonest first and then in the menu's order. A night begins at its line 0.
pub spec data Turn { night: Int, line: Int }

pub spec fn turn_of(menu: Menu, plan: Plan, at: Size) -> Turn {
  Turn { night: nights_before(menu, plan, at), line: at }
}

pub spec fn Turn.is_before(self, other: Turn) -> Bool {
  @night < other.night or (@night == other.night and @line < other.line)
}

// What the draw asks of `portion`, if it comes before `turn`.
pub spec fn asks(menu: Menu, plan: Plan, portion: Size, turn: Turn, at: Int) -> Int {
  draw = menu.draws.get(at) else return 0
  is_ahead = has_share(menu, plan, at) and turn_of(menu, plan, at).is_before(turn)
  if is_ahead and draw.portion == portion { draw.grams } else { 0 }
}

pub spec fn asked_before(menu: Menu, plan: Plan, portion: Size, turn: Turn) -> Int {
  range_list(0, menu.draws.size).sum(at => asks(menu, plan, portion, turn, at))
}

// The grams that the draw doesn't get. It gets what it asks for, or all that remains.
pub spec fn shortfall(menu: Menu, plan: Plan, at: Size) -> Int {
  draw = menu.draws.get(at) else return 0
  stock = plan.stock.get(draw.portion) else return 0
  if not has_share(menu, plan, at) { return 0 }

  ahead = asked_before(menu, plan, draw.portion, turn_of(menu, plan, at))
  draw.grams - min(draw.grams, max(stock.grams() - ahead, 0))
}

pub spec fn gets_none(menu: Menu, plan: Plan, at: Size) -> Bool {
  menu.draws.get(at) is some(draw) and shortfall(menu, plan, at) == draw.grams
}

// What the draw gets of `portion`, if it comes before `turn`.
pub spec fn gets(menu: Menu, plan: Plan, portion: Size, turn: Turn, at: Int) -> Int {
  asked = asks(menu, plan, portion, turn, at)
  if asked > 0 { asked - shortfall(menu, plan, at) } else { 0 }
}

pub spec fn served_before(menu: Menu, plan: Plan, portion: Size, turn: Turn) -> Int {
  range_list(0, menu.draws.size).sum(at => gets(menu, plan, portion, turn, at))
}

// Whether `short` has the grams that each draw is short of.
pub spec fn are_shortfalls(menu: Menu, plan: Plan, short: [Int]) -> Bool {
  short.size == menu.draws.size
    and every at in 0..short.size { short[at] == shortfall(menu, plan, at) }
}

// ## Sharing

fn is_sharing(menu: Menu, plan: Plan, at: Size) -> Bool {
  claim result == has_share(menu, plan, at)

  draw = menu.draws[at]
  plan.night_of(draw.dinner) is some(night)
    and plan.night_of(menu.source_of(draw)) is some(cooked_on)
    and Int(cooked_on) < Int(night)
    and not plan.bought.has(at)
}

pub fn shortfalls(menu: Menu, plan: Plan) -> List<Int> {
  claim are_shortfalls(menu, plan, result)

  var short = List.filled(menu.draws.size, 0)
  if plan.stock.is_empty() { return short }

  var asked = List.filled(menu.portions.size, 0)
  for night in 0..Night.all.size {
    for at, draw in menu.draws {
      if not (plan.night_of(draw.dinner) is some(own) and Int(own) == night) { continue }
      if not is_sharing(menu, plan, at) { continue }

      if plan.stock.get(draw.portion) is some(stock) {
        short[at] = (asked[draw.portion] + draw.grams - stock.grams()).clamp(0, draw.grams)
      }

      asked[draw.portion] += draw.grams
    }
  }

  short
}

// The grams of a portion that go to the dinners before a night, which counts from 0 for Monday.
pub fn grams_served(menu: Menu, plan: Plan, short: [Int], portion: Size, before: Int) -> Int {
  proved require are_shortfalls(menu, plan, short)
  claim result == served_before(menu, plan, portion, Turn { night: before, line: 0 })

  var served = 0
  for at, draw in menu.draws {
    if draw.portion != portion or not is_sharing(menu, plan, at) { continue }
    if plan.night_of(draw.dinner) is some(night) and Int(night) < before {
      served += draw.grams - short[at]
    }
  }

  served
}
