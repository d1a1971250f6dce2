// Shares out what's really left of each portion, among the dinners that take from it.
import json { Json }
import ./chains { Plan, nights_before }
import ./menu { Menu, Night }

pub type ReportedGrams = Int where 0 <= it <= 1_000_000

// What the subscriber has reported of a portion, and bought to top it up.
pub data Stock is Json { set_aside: ReportedGrams, topped_up: Size = 0, removed: ReportedGrams = 0 }
  where removed <= set_aside + topped_up

// The portions that have a report. The others go by the planner's figures, of which a published
// menu has enough, and so aren't rationed.
pub type Stocks = Map<Size, Stock>

// What there is for the menu's dinners.
pub fn Stock.grams(self) -> Int { @set_aside + @topped_up - @removed }

// ## What a share means

// Whether the draw gets a share of its portion, even if that's past its limits by then.
pub spec fn has_share(menu: Menu, plan: Plan, at: Int) -> Bool {
  draw = menu.draws.get(at) else return false
  night = plan.night_of(draw.dinner) else return false
  cooked_on = plan.night_of(menu.portions[draw.portion].dinner) else return false
  Int(cooked_on) < Int(night) and not plan.bought.has(at)
}

// Draws take turns, soonest first and then in the menu's order. A night begins at its line 0.
pub spec data Turn { night: Int, line: Int }

pub spec fn turn_of(menu: Menu, plan: Plan, at: Size) -> Turn {
  Turn { night: nights_before(menu, plan, at), line: at }
}

pub spec fn Turn.is_before(self, other: Turn) -> Bool {
  @night < other.night or (@night == other.night and @line < other.line)
}

// What the draw asks of `portion`, if it comes before `turn`.
pub spec fn asks(menu: Menu, plan: Plan, portion: Size, turn: Turn, at: Int) -> Int {
  draw = menu.draws.get(at) else return 0
  is_ahead = has_share(menu, plan, at) and turn_of(menu, plan, at).is_before(turn)
  if is_ahead and draw.portion == portion { draw.grams } else { 0 }
}

pub spec fn asked_before(menu: Menu, plan: Plan, portion: Size, turn: Turn) -> Int {
  opaque

  claim result >= 0

  range_list(0, menu.draws.size).sum(at => asks(menu, plan, portion, turn, at))
}

// The grams that the draw doesn't get. It gets what it asks for, or all that remains.
pub spec fn shortfall(menu: Menu, plan: Plan, at: Size) -> Int {
  opaque

  claim result == 0
    or (has_share(menu, plan, at)
      and plan.stock.has(menu.draws[at].portion)
      and 0 < result <= menu.draws[at].grams)

  draw = menu.draws.get(at) else return 0
  stock = plan.stock.get(draw.portion) else return 0
  if not has_share(menu, plan, at) { return 0 }

  ahead = asked_before(menu, plan, draw.portion, turn_of(menu, plan, at))
  draw.grams - min(draw.grams, max(stock.grams() - ahead, 0))
}

pub spec fn gets_none(menu: Menu, plan: Plan, at: Size) -> Bool {
  menu.draws.get(at) is some(draw) and shortfall(menu, plan, at) == draw.grams
}

// What the draw gets of `portion`, if it comes before `turn`.
pub spec fn gets(menu: Menu, plan: Plan, portion: Size, turn: Turn, at: Int) -> Int {
  asked = asks(menu, plan, portion, turn, at)
  if asked > 0 { asked - shortfall(menu, plan, at) } else { 0 }
}

pub spec fn served_before(menu: Menu, plan: Plan, portion: Size, turn: Turn) -> Int {
  opaque

  range_list(0, menu.draws.size).sum(at => gets(menu, plan, portion, turn, at))
}

// Whether `short` has the grams that each draw is short of.
pub spec fn are_shortfalls(menu: Menu, plan: Plan, short: [Int]) -> Bool {
  short.size == menu.draws.size
    and every at in 0..short.size { short[at] == shortfall(menu, plan, at) }
}

// ## Sharing

fn is_sharing(menu: Menu, plan: Plan, at: Size) -> Bool {
  claim result == has_share(menu, plan, at)

  draw = menu.draws[at]
  plan.night_of(draw.dinner) is some(night)
    and plan.night_of(menu.source_of(draw)) is some(cooked_on)
    and Int(cooked_on) < Int(night)
    and not plan.bought.has(at)
}

pub fn shortfalls(menu: Menu, plan: Plan) -> List<Int> {
  claim are_shortfalls(menu, plan, result)

  var short = List.filled(menu.draws.size, 0)
  if plan.stock.is_empty() { return short }

  var asked = List.filled(menu.portions.size, 0)
  for night in 0..Night.all.size {
    for at, draw in menu.draws {
      invariant is_shared_until(menu, plan, Turn { night, line: at }, asked, short)

      proof one_more_turn(menu, plan, night, at)

      if not (plan.night_of(draw.dinner) is some(own) and Int(own) == night) { continue }
      if not is_sharing(menu, plan, at) { continue }

      if plan.stock.get(draw.portion) is some(stock) {
        short[at] = (asked[draw.portion] + draw.grams - stock.grams()).clamp(0, draw.grams)
      }

      asked[draw.portion] += draw.grams
    }

    proof one_more_night(menu, plan, night)
  }

  short
}

// The grams of a portion that go to the dinners before a night, which counts from 0 for Monday.
pub fn grams_served(menu: Menu, plan: Plan, short: [Int], portion: Size, before: Int) -> Int {
  proved require are_shortfalls(menu, plan, short)
  claim result == served_before(menu, plan, portion, Turn { night: before, line: 0 })

  spec turn = Turn { night: before, line: 0 }
  var served = 0
  for at, draw in menu.draws {
    invariant served == range_list(0, at).sum(done => gets(menu, plan, portion, turn, done))

    is_before = plan.night_of(draw.dinner) is some(night) and Int(night) < before
    grams = if draw.portion == portion and is_before and is_sharing(menu, plan, at) {
      draw.grams - short[at]
    } else {
      0
    }

    prove grams == gets(menu, plan, portion, turn, at)
    served += grams
  }

  served
}

// ## Why the shares add up

// The harm that the rules are against: the dinners get more of a leftover than there is. They also
// get all that they ask for, while it lasts.
pub proof fn no_more_is_served_than_there_is(menu: Menu, plan: Plan, portion: Size, turn: Turn) {
  require turn.line == 0 or (turn.night >= 0 and 0 <= turn.line <= menu.draws.size)
  decreases (max(turn.night, 0), turn.line)

  spec asked = asked_before(menu, plan, portion, turn)
  claim served_before(menu, plan, portion, turn)
    == if plan.stock.get(portion) is some(stock) { min(asked, stock.grams()) } else { asked }

  if turn.line > 0 {
    at = turn.line - 1
    previous = Turn { night: turn.night, line: at }
    no_more_is_served_than_there_is(menu, plan, portion, previous)
    one_more_turn(menu, plan, turn.night, at)
    if asks(menu, plan, portion, turn, at) != asks(menu, plan, portion, previous, at) {
      prove turn_of(menu, plan, at) == previous and menu.draws[at].portion == portion
      prove gets(menu, plan, portion, previous, at) == 0
      what_a_draw_gets(menu, plan, at)
      prove gets(menu, plan, portion, turn, at)
        == if plan.stock.get(portion) is some(stock) {
          min(
            menu.draws[at].grams,
            max(stock.grams() - asked_before(menu, plan, portion, previous), 0),
          )
        } else {
          menu.draws[at].grams
        }
    } else {
      prove gets(menu, plan, portion, previous, at) == gets(menu, plan, portion, turn, at)
    }
  } else if turn.night > 0 {
    no_more_is_served_than_there_is(menu, plan, portion, Turn {
      night: turn.night - 1,
      line: menu.draws.size,
    })

    one_more_night(menu, plan, turn.night - 1)
  }
}

// `shortfall` is opaque, which keeps its sum out of the proofs that don't need it.
pub proof fn what_a_draw_gets(menu: Menu, plan: Plan, at: Size) {
  require has_share(menu, plan, at)

  spec draw = menu.draws[at]
  spec ahead = asked_before(menu, plan, draw.portion, turn_of(menu, plan, at))

  claim if plan.stock.get(draw.portion) is some(stock) {
    shortfall(menu, plan, at) == draw.grams - min(draw.grams, max(stock.grams() - ahead, 0))
  }
}

pub proof fn equal_plans_share_alike(menu: Menu, plan: Plan, other: Plan, at: Size) {
  require plan.nights == other.nights, plan.bought == other.bought, at < menu.draws.size
  require plan.stock.get(menu.draws[at].portion) == other.stock.get(menu.draws[at].portion)
  claim shortfall(menu, plan, at) == shortfall(menu, other, at)

  later_turns_change_nothing(menu, plan, other, menu.draws[at].portion, turn_of(menu, plan, at))
}

// It doesn't matter to the shares which night a purchase is for.
pub proof fn trips_change_no_share(menu: Menu, plan: Plan, other: Plan, at: Size) {
  require plan.nights == other.nights, plan.stock == other.stock
  require every item: Size { plan.bought.has(item) == other.bought.has(item) }
  claim shortfall(menu, plan, at) == shortfall(menu, other, at)

  if at < menu.draws.size {
    later_turns_change_nothing(menu, plan, other, menu.draws[at].portion, turn_of(menu, plan, at))
  }
}

pub proof fn no_more_is_asked_than_planned(menu: Menu, plan: Plan, portion: Size, turn: Turn) {
  require menu.has_enough(), portion < menu.portions.size
  claim asked_before(menu, plan, portion, turn) <= menu.portions[portion].grams
}

pub proof fn asking_only_grows(menu: Menu, plan: Plan, portion: Size, turn: Turn, later: Turn) {
  require not later.is_before(turn) or later.night >= Night.all.size
  claim asked_before(menu, plan, portion, turn) <= asked_before(menu, plan, portion, later)
}

// What a draw asks for counts at every later turn, and at no earlier one.
pub proof fn a_draw_counts_after_its_turn(menu: Menu, plan: Plan, at: Size, turn: Turn) {
  require has_share(menu, plan, at)

  spec draw = menu.draws[at]
  spec own = turn_of(menu, plan, at)
  spec ahead = asked_before(menu, plan, draw.portion, own)
  spec asked = asked_before(menu, plan, draw.portion, turn)

  claim if own.is_before(turn) { ahead + draw.grams <= asked } else { asked <= ahead }

  if own.is_before(turn) {
    one_more_turn(menu, plan, own.night, at)
    asking_only_grows(menu, plan, draw.portion, Turn { night: own.night, line: at + 1 }, turn)
  }
}

// Whether the same draws have a share before `turn` in both plans.
pub spec fn share_alike_before(menu: Menu, plan: Plan, other: Plan, turn: Turn) -> Bool {
  every at in 0..menu.draws.size {
    (has_share(menu, plan, at) and turn_of(menu, plan, at).is_before(turn))
      == (has_share(menu, other, at) and turn_of(menu, other, at).is_before(turn))
  }
}

pub proof fn later_turns_change_nothing(
  menu: Menu,
  plan: Plan,
  other: Plan,
  portion: Size,
  turn: Turn,
) {
  require share_alike_before(menu, plan, other, turn)
  claim asked_before(menu, plan, portion, turn) == asked_before(menu, other, portion, turn)
}

// Whether `asked` has what's asked of each portion before `turn`, and `short` is right up to there.
spec fn is_shared_until(menu: Menu, plan: Plan, turn: Turn, asked: [Int], short: [Int]) -> Bool {
  asked.size == menu.portions.size
    and short.size == menu.draws.size
    and (every portion in 0..asked.size {
      asked[portion] == asked_before(menu, plan, portion, turn)
    })
    and every at in 0..short.size {
      short[at]
        == if turn_of(menu, plan, at).is_before(turn) { shortfall(menu, plan, at) } else { 0 }
    }
}

proof fn one_more_turn(menu: Menu, plan: Plan, night: Int, at: Size) {
  require at < menu.draws.size

  spec turn = Turn { night, line: at }
  spec next = Turn { night, line: at + 1 }

  claim every portion: Size {
    asked_before(menu, plan, portion, next)
      == asked_before(menu, plan, portion, turn)
        + asks(menu, plan, portion, next, at)
        - asks(menu, plan, portion, turn, at)
  } by {
    sum_differs_at(
      range_list(0, menu.draws.size),
      at,
      other => asks(menu, plan, portion, turn, other),
      other => asks(menu, plan, portion, next, other),
    )
  }

  claim every portion: Size {
    served_before(menu, plan, portion, next)
      == served_before(menu, plan, portion, turn)
        + gets(menu, plan, portion, next, at)
        - gets(menu, plan, portion, turn, at)
  } by {
    prove every other in 0..menu.draws.size {
      other == at
        or asks(menu, plan, portion, turn, other) == asks(menu, plan, portion, next, other)
    }

    sum_differs_at(
      range_list(0, menu.draws.size),
      at,
      other => gets(menu, plan, portion, turn, other),
      other => gets(menu, plan, portion, next, other),
    )
  }
}

proof fn one_more_night(menu: Menu, plan: Plan, night: Int) {
  spec last = Turn { night, line: menu.draws.size }
  spec next = Turn { night: night + 1, line: 0 }

  claim every portion: Size {
    asked_before(menu, plan, portion, next) == asked_before(menu, plan, portion, last)
  }

  claim every portion: Size {
    served_before(menu, plan, portion, next) == served_before(menu, plan, portion, last)
  }
}
