// Adds up a shopping list: how much of each food to buy, and when.
import ./chains { Plan }
import ./items { is_first_wanted_on, is_list_of, is_listed, listed }
import ./menu { Night }
import ./replacements { is_added }
import ./top_ups { top_up, top_ups }
import ./week { Week }

pub data Total { food: Text, grams: Int, night: Night }

// The grams of that food that going from the week's plan to `plan` buys for the draw.
pub spec fn grams_of(week: Week, plan: Plan, at: Size, food: Str) -> Int {
  draw = week.menu.draws.get(at) else return 0
  if week.menu.portions[draw.portion].food != food { return 0 }
  if is_added(week, plan, at) { draw.grams } else { top_up(week, plan, at) }
}

// Those that are bought on `night`. A top-up has no night in the plan, and goes on its food's first
// trip.
spec fn grams_for(week: Week, plan: Plan, at: Size, food: Str, night: Night) -> Int {
  is_on_night = if plan.bought.get(at) is some(bought_for) {
    bought_for == night
  } else {
    is_first_wanted_on(week, plan, food, night)
  }

  if is_on_night { grams_of(week, plan, at, food) } else { 0 }
}

spec fn grams_on(totals: [Total], food: Str, night: Night) -> Int {
  totals.sum(total => if total.food == food and total.night == night { total.grams } else { 0 })
}

// Whether no total is empty, or has another's food and night.
spec fn are_gathered(totals: [Total]) -> Bool {
  every at, total in totals {
    total.grams > 0 and every other in 0..at {
      totals[other].food != total.food or totals[other].night != total.night
    }
  }
}

// Whether `plan` buys just what the totals show, for the nights that they show.
pub spec fn are_totals_of(week: Week, plan: Plan, totals: [Total]) -> Bool {
  opaque

  are_gathered(totals) and every food: Text {
    every night: Night {
      grams_on(totals, food, night)
        == plan.servings(week.menu).sum(((_, at)) => grams_for(week, plan, at, food, night))
    }
  }
}

// Returns what it takes to go from the week's plan to `plan`, in the order of the list's items.
pub fn totals(week: Week, plan: Plan) -> List<Total> {
  claim are_totals_of(week, plan, result)

  spec wanted = plan.servings(week.menu).filter(((_, at)) => is_listed(week, plan, at))
  claim every food: Text {
    result.sum(total => if total.food == food { total.grams } else { 0 })
      == wanted.sum(((_, at)) => grams_of(week, plan, at, food))
  }

  (items, topped_up) = (listed(week, plan), top_ups(week, plan))
  pieces = items.map(((_, at)) => piece_of(week, plan, items, at, topped_up[at]))
  prove are_pieces_of(week, plan, items, pieces)
  prove every food: Text {
    pieces.sum(piece => if piece.food == food { piece.grams } else { 0 })
      == items.sum(((_, at)) => grams_of(week, plan, at, food))
  } by {
    pieces_add_up(week, plan, items, pieces, food, :monday)
  }

  prove every food: Text {
    every night: Night {
      grams_on(pieces, food, night)
        == plan.servings(week.menu).sum(((_, at)) => grams_for(week, plan, at, food, night))
    }
  } by {
    pieces_add_up(week, plan, items, pieces, food, night)
    filter_sum(
      plan.servings(week.menu),
      ((_, at)) => is_listed(week, plan, at),
      ((_, at)) => grams_for(week, plan, at, food, night),
    )
  }

  gathered(pieces)
}

// Whether `piece` has all that's bought for the draw, and nothing else.
spec fn is_piece_of(week: Week, plan: Plan, at: Size, piece: Total) -> Bool {
  piece.grams > 0 and every food: Text {
    grams_of(week, plan, at, food) == (if piece.food == food { piece.grams } else { 0 })
      and every night: Night {
        grams_for(week, plan, at, food, night)
          == if piece.food == food and piece.night == night { piece.grams } else { 0 }
      }
  }
}

spec fn are_pieces_of(week: Week, plan: Plan, items: [(Night, Size)], pieces: [Total]) -> Bool {
  pieces.size == items.size
    and every line in 0..items.size { is_piece_of(week, plan, items[line].1, pieces[line]) }
}

proof fn pieces_add_up(
  week: Week,
  plan: Plan,
  items: [(Night, Size)],
  pieces: [Total],
  food: Text,
  night: Night,
) {
  require are_pieces_of(week, plan, items, pieces)
  claim pieces.sum(piece => if piece.food == food { piece.grams } else { 0 })
    == items.sum(((_, at)) => grams_of(week, plan, at, food))
  claim grams_on(pieces, food, night)
    == items.sum(((_, at)) => grams_for(week, plan, at, food, night))

  if items.size > 0 {
    pieces_add_up(week, plan, items[..items.size - 1], pieces[..items.size - 1], food, night)
  }
}

fn piece_of(week: Week, plan: Plan, items: [(Night, Size)], at: Size, top_up_grams: Int) -> Total {
  proved require is_list_of(week, plan, items), top_up_grams == top_up(week, plan, at)
  proved require at < week.menu.draws.size, is_listed(week, plan, at)
  claim is_piece_of(week, plan, at, result)

  menu = week.menu
  food = menu.food_of(menu.draws[at])
  if plan.bought.get(at) is some(night) {
    return Total { food, grams: menu.draws[at].grams, night }
  }

  (night, _) = items.first_where(((_, other)) => menu.food_of(menu.draws[other]) == food)
    else panic("the top-up itself is on the list")
  Total { food, grams: top_up_grams, night }
}

// Adds together the pieces that have the same food and night, in the place of the first.
fn gathered(pieces: [Total]) -> List<Total> {
  proved require every piece in pieces { piece.grams > 0 }
  claim are_gathered(result)
  claim every food: Text {
    every night: Night {
      grams_on(result, food, night) == grams_on(pieces, food, night)
    }
  }

  claim every food: Text {
    result.sum(total => if total.food == food { total.grams } else { 0 })
      == pieces.sum(piece => if piece.food == food { piece.grams } else { 0 })
  }

  var found = List<Total>()
  for piece in pieces {
    if found.find_where(total => total.food == piece.food and total.night == piece.night)
        is some(at) {
      found[at].grams += piece.grams
    } else {
      found.push(piece)
    }
  }

  found
}
