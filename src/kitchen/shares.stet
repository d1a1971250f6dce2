// Shares out what's really left of each portion, among the dinners that take from it.
import ./chains { Plan, nights_before }
import ./menu { Menu, Night, week_end }

// ## What a share means

// Whether the draw gets a share of its portion, even if that's past its limits by then.
pub spec fn has_share(menu: Menu, plan: Plan, at: Int) -> Bool {
  draw = menu.draws.get(at) else return false
  night = plan.night_of(draw.dinner) else return false
  cooked_on = plan.night_of(menu.portions[draw.portion].dinner) else return false
  Int(cooked_on) < Int(night) and not plan.bought.has(at)
}

// Draws take turns, soonest first and then in the menu's order. A night begins at its line 0.
pub spec data Turn { night: Int, line: Int }

pub spec fn turn_of(menu: Menu, plan: Plan, at: Size) -> Turn {
  Turn { night: nights_before(menu, plan, at), line: at }
}

pub spec fn Turn.is_before(self, other: Turn) -> Bool {
  @night < other.night or (@night == other.night and @line < other.line)
}

// What the draw asks of `portion`, if it comes before `turn`.
pub spec fn asks(menu: Menu, plan: Plan, portion: Size, turn: Turn, at: Int) -> Int {
  draw = menu.draws.get(at) else return 0
  is_ahead = has_share(menu, plan, at) and turn_of(menu, plan, at).is_before(turn)
  if is_ahead and draw.portion == portion { draw.grams } else { 0 }
}

pub spec fn asked_before(menu: Menu, plan: Plan, portion: Size, turn: Turn) -> Int {
  opaque

  claim result >= 0

  range_list(0, menu.draws.size).sum(at => asks(menu, plan, portion, turn, at))
}

// The grams that the draw gets, if `gone` were served before its turn. That's what it asks for, or
// all that remains of what there was by its night.
pub spec fn share_after(menu: Menu, plan: Plan, at: Size, gone: Int) -> Int {
  draw = menu.draws.get(at) else return 0
  stock = plan.stock.get(draw.portion) else return draw.grams
  min(draw.grams, max(stock.grams_by(nights_before(menu, plan, at)) - gone, 0))
}

// What the draws before `turn` take of `portion`, one after another. It always equals
// `served_before`, but that's a sum of shares, and so can't be used to say what a share is.
spec fn gone_before(menu: Menu, plan: Plan, portion: Size, turn: Turn) -> Int {
  opaque

  decreases (max(turn.night, 0), max(turn.line, 0))

  if turn.line <= 0 {
    if turn.night <= 0 { return 0 }
    return gone_before(menu, plan, portion, Turn { night: turn.night - 1, line: menu.draws.size })
  }

  at = turn.line - 1
  previous = Turn { night: turn.night, line: at }
  gone = gone_before(menu, plan, portion, previous)
  if asks(menu, plan, portion, turn, at) == asks(menu, plan, portion, previous, at) { return gone }
  gone + share_after(menu, plan, at, gone)
}

// The grams that the draw doesn't get.
pub spec fn shortfall(menu: Menu, plan: Plan, at: Size) -> Int {
  opaque

  claim result == 0
    or (has_share(menu, plan, at)
      and plan.stock.has(menu.draws[at].portion)
      and 0 < result <= menu.draws[at].grams)

  draw = menu.draws.get(at) else return 0
  if not has_share(menu, plan, at) { return 0 }

  gone = gone_before(menu, plan, draw.portion, turn_of(menu, plan, at))
  draw.grams - share_after(menu, plan, at, gone)
}

pub spec fn gets_none(menu: Menu, plan: Plan, at: Size) -> Bool {
  menu.draws.get(at) is some(draw) and shortfall(menu, plan, at) == draw.grams
}

// What the draw gets of `portion`, if it comes before `turn`.
pub spec fn gets(menu: Menu, plan: Plan, portion: Size, turn: Turn, at: Int) -> Int {
  asked = asks(menu, plan, portion, turn, at)
  if asked > 0 { asked - shortfall(menu, plan, at) } else { 0 }
}

// `gone_before` as a sum over the draws, which is the form that claims and proofs use.
// `what_is_gone_was_served` shows that the two agree.
pub spec fn served_before(menu: Menu, plan: Plan, portion: Size, turn: Turn) -> Int {
  opaque

  claim result >= 0

  range_list(0, menu.draws.size).sum(at => gets(menu, plan, portion, turn, at))
}

// What's been served of the draw's portion when its turn comes.
pub spec fn served_ahead(menu: Menu, plan: Plan, at: Size) -> Int {
  draw = menu.draws.get(at) else return 0
  served_before(menu, plan, draw.portion, turn_of(menu, plan, at))
}

// Whether `short` has the grams that each draw is short of.
pub spec fn are_shortfalls(menu: Menu, plan: Plan, short: [Int]) -> Bool {
  short.size == menu.draws.size
    and every at in 0..short.size { short[at] == shortfall(menu, plan, at) }
}

// ## Sharing

fn is_sharing(menu: Menu, plan: Plan, at: Size) -> Bool {
  claim result == has_share(menu, plan, at)

  draw = menu.draws[at]
  plan.night_of(draw.dinner) is some(night)
    and plan.night_of(menu.source_of(draw)) is some(cooked_on)
    and Int(cooked_on) < Int(night)
    and not plan.bought.has(at)
}

pub fn shortfalls(menu: Menu, plan: Plan) -> List<Int> {
  claim are_shortfalls(menu, plan, result)

  var short = List.filled(menu.draws.size, 0)
  if plan.stock.is_empty() { return short }

  var served = List.filled(menu.portions.size, 0)
  for night in 0..week_end {
    for at, draw in menu.draws {
      invariant is_shared_until(menu, plan, Turn { night, line: at }, served, short)

      proof one_more_turn(menu, plan, night, at)

      if not (plan.night_of(draw.dinner) is some(own) and Int(own) == night) { continue }
      if not is_sharing(menu, plan, at) { continue }

      proof what_a_draw_gets(menu, plan, at)

      if plan.stock.get(draw.portion) is some(stock) {
        short[at] = (served[draw.portion] + draw.grams - stock.grams_by(night)).clamp(0, draw.grams)
      }

      served[draw.portion] += draw.grams - short[at]
    }

    proof one_more_night(menu, plan, night)
  }

  short
}

// The grams of a portion that go to the dinners before a night, which counts from 0 for Monday, and
// to that night's draws before `line`.
pub fn grams_served(
  menu: Menu,
  plan: Plan,
  short: [Int],
  portion: Size,
  before: Int,
  line: Size = 0,
) -> Int {
  proved require are_shortfalls(menu, plan, short)
  claim result == served_before(menu, plan, portion, Turn { night: before, line })

  var served = 0
  for at, draw in menu.draws {
    is_before = plan.night_of(draw.dinner) is some(night) and (Int(night), at) < (before, line)
    grams = if draw.portion == portion and is_before and is_sharing(menu, plan, at) {
      draw.grams - short[at]
    } else {
      0
    }

    served += grams
  }

  served
}

// ## Why the shares add up

// The harm that the rules are against: the dinners get more of a leftover than there is. Unless
// some turned up late, they also get all that they ask for, while it lasts.
pub proof fn no_more_is_served_than_there_is(menu: Menu, plan: Plan, portion: Size, turn: Turn) {
  require turn.line == 0 or (turn.night >= 0 and 0 <= turn.line <= menu.draws.size)
  decreases (max(turn.night, 0), turn.line)

  spec asked = asked_before(menu, plan, portion, turn)
  spec served = served_before(menu, plan, portion, turn)
  claim if plan.stock.get(portion) is some(stock) {
    served <= min(asked, stock.grams())
      and if stock.had.is_empty() { served == min(asked, stock.grams()) }
  } else {
    served == asked
  }

  if turn.line > 0 {
    at = turn.line - 1
    previous = Turn { night: turn.night, line: at }
    no_more_is_served_than_there_is(menu, plan, portion, previous)
    one_more_turn(menu, plan, turn.night, at)
    if asks(menu, plan, portion, turn, at) != asks(menu, plan, portion, previous, at) {
      prove turn_of(menu, plan, at) == previous and menu.draws[at].portion == portion
      prove gets(menu, plan, portion, previous, at) == 0
      what_a_draw_gets(menu, plan, at)
      prove gets(menu, plan, portion, turn, at)
        == share_after(menu, plan, at, served_before(menu, plan, portion, previous))
    }
  } else if turn.night > 0 {
    no_more_is_served_than_there_is(menu, plan, portion, Turn {
      night: turn.night - 1,
      line: menu.draws.size,
    })

    one_more_night(menu, plan, turn.night - 1)
  }
}

// Restates `shortfall`, which is opaque, by what's been served ahead of the draw. So no other proof
// has to know of `gone_before`.
pub proof fn what_a_draw_gets(menu: Menu, plan: Plan, at: Size) {
  require has_share(menu, plan, at)
  claim shortfall(menu, plan, at)
    == menu.draws[at].grams - share_after(menu, plan, at, served_ahead(menu, plan, at))

  what_is_gone_was_served(menu, plan, menu.draws[at].portion, turn_of(menu, plan, at))
}

proof fn what_is_gone_was_served(menu: Menu, plan: Plan, portion: Size, turn: Turn) {
  require turn.night >= 0 and 0 <= turn.line <= menu.draws.size
  decreases (turn.night, turn.line)
  claim gone_before(menu, plan, portion, turn) == served_before(menu, plan, portion, turn)

  if turn.line > 0 {
    at = turn.line - 1
    previous = Turn { night: turn.night, line: at }
    what_is_gone_was_served(menu, plan, portion, previous)
    one_more_turn(menu, plan, turn.night, at)
  } else if turn.night > 0 {
    what_is_gone_was_served(menu, plan, portion, Turn {
      night: turn.night - 1,
      line: menu.draws.size,
    })

    one_more_night(menu, plan, turn.night - 1)
  }
}

pub proof fn equal_plans_share_alike(menu: Menu, plan: Plan, other: Plan, at: Size) {
  require plan.nights == other.nights, plan.bought == other.bought, at < menu.draws.size
  require plan.stock.get(menu.draws[at].portion) == other.stock.get(menu.draws[at].portion)
  claim shortfall(menu, plan, at) == shortfall(menu, other, at)

  later_turns_change_nothing(menu, plan, other, menu.draws[at].portion, Turn {
    night: week_end,
    line: 0,
  })
}

// It doesn't matter to the shares which night a purchase is for.
pub proof fn trips_change_no_share(menu: Menu, plan: Plan, other: Plan, at: Size) {
  require plan.nights == other.nights, plan.stock == other.stock
  require every item: Size { plan.bought.has(item) == other.bought.has(item) }
  claim shortfall(menu, plan, at) == shortfall(menu, other, at)

  if at < menu.draws.size {
    later_turns_change_nothing(menu, plan, other, menu.draws[at].portion, Turn {
      night: week_end,
      line: 0,
    })
  }
}

// However its dinners are skipped, moved or bought for, a menu that has enough never asks for more
// of a portion than its planner set aside.
pub proof fn no_more_is_asked_than_planned(menu: Menu, plan: Plan, portion: Size, turn: Turn) {
  require menu.has_enough(), portion < menu.portions.size
  claim asked_before(menu, plan, portion, turn) <= menu.portions[portion].grams
}

pub proof fn serving_only_grows(menu: Menu, plan: Plan, portion: Size, turn: Turn, later: Turn) {
  require not later.is_before(turn) or later.night >= week_end
  claim served_before(menu, plan, portion, turn) <= served_before(menu, plan, portion, later)
}

// What a draw gets counts at every later turn, and at no earlier one.
pub proof fn a_draw_counts_after_its_turn(menu: Menu, plan: Plan, at: Size, turn: Turn) {
  require has_share(menu, plan, at)

  spec draw = menu.draws[at]
  spec own = turn_of(menu, plan, at)
  spec ahead = served_ahead(menu, plan, at)
  spec served = served_before(menu, plan, draw.portion, turn)

  claim if own.is_before(turn) {
    ahead + draw.grams - shortfall(menu, plan, at) <= served
  } else {
    served <= ahead
  }

  if own.is_before(turn) {
    one_more_turn(menu, plan, own.night, at)
    serving_only_grows(menu, plan, draw.portion, Turn { night: own.night, line: at + 1 }, turn)
  } else {
    serving_only_grows(menu, plan, draw.portion, turn, own)
  }
}

// Whether the same draws on `portion` take their turns before `turn` in both plans, and each would
// get as much from the other's stock.
pub spec fn share_alike_before(
  menu: Menu,
  plan: Plan,
  other: Plan,
  portion: Size,
  turn: Turn,
) -> Bool {
  every at in 0..menu.draws.size {
    asks(menu, plan, portion, turn, at) == asks(menu, other, portion, turn, at)
      and if asks(menu, plan, portion, turn, at) > 0 {
        gone = served_ahead(menu, plan, at)
        nights_before(menu, plan, at) == nights_before(menu, other, at)
          and share_after(menu, plan, at, gone) == share_after(menu, other, at, gone)
      }
  }
}

pub proof fn later_turns_change_nothing(
  menu: Menu,
  plan: Plan,
  other: Plan,
  portion: Size,
  turn: Turn,
) {
  require share_alike_before(menu, plan, other, portion, turn)
  decreases (max(turn.night, 0), max(turn.line, 0))
  claim served_before(menu, plan, portion, turn) == served_before(menu, other, portion, turn)
  claim every at in 0..menu.draws.size {
    if asks(menu, plan, portion, turn, at) > 0 {
      shortfall(menu, plan, at) == shortfall(menu, other, at)
    }
  }

  prove every at in 0..menu.draws.size {
    if asks(menu, plan, portion, turn, at) > 0 {
      shortfall(menu, plan, at) == shortfall(menu, other, at)
    }
  } by {
    later_turns_change_nothing(menu, plan, other, portion, turn_of(menu, plan, at))
    what_a_draw_gets(menu, plan, at)
  }
}

// Whether `served` has what's served of each portion before `turn`, and `short` is right up to
// there.
spec fn is_shared_until(menu: Menu, plan: Plan, turn: Turn, served: [Int], short: [Int]) -> Bool {
  served.size == menu.portions.size
    and short.size == menu.draws.size
    and (every portion in 0..served.size {
      served[portion] == served_before(menu, plan, portion, turn)
    })
    and every at in 0..short.size {
      short[at]
        == if turn_of(menu, plan, at).is_before(turn) { shortfall(menu, plan, at) } else { 0 }
    }
}

proof fn one_more_turn(menu: Menu, plan: Plan, night: Int, at: Size) {
  require at < menu.draws.size

  spec turn = Turn { night, line: at }
  spec next = Turn { night, line: at + 1 }

  claim every portion: Size {
    asked_before(menu, plan, portion, next)
      == asked_before(menu, plan, portion, turn)
        + asks(menu, plan, portion, next, at)
        - asks(menu, plan, portion, turn, at)
  } by {
    sum_differs_at(
      range_list(0, menu.draws.size),
      at,
      other => asks(menu, plan, portion, turn, other),
      other => asks(menu, plan, portion, next, other),
    )
  }

  claim every portion: Size {
    served_before(menu, plan, portion, next)
      == served_before(menu, plan, portion, turn)
        + gets(menu, plan, portion, next, at)
        - gets(menu, plan, portion, turn, at)
  } by {
    prove every other in 0..menu.draws.size {
      other == at
        or asks(menu, plan, portion, turn, other) == asks(menu, plan, portion, next, other)
    }

    sum_differs_at(
      range_list(0, menu.draws.size),
      at,
      other => gets(menu, plan, portion, turn, other),
      other => gets(menu, plan, portion, next, other),
    )
  }
}

proof fn one_more_night(menu: Menu, plan: Plan, night: Int) {
  spec last = Turn { night, line: menu.draws.size }
  spec next = Turn { night: night + 1, line: 0 }

  claim every portion: Size {
    asked_before(menu, plan, portion, next) == asked_before(menu, plan, portion, last)
  }

  claim every portion: Size {
    served_before(menu, plan, portion, next) == served_before(menu, plan, portion, last)
  }
}
