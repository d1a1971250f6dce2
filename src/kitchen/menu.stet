// A menu: its dinners, what each sets aside, and what each takes from the others. Dinners, portions
// and draws refer to each other by their positions in the menu's lists.
import json { Json }
import sql { Row }

pub type Night = monday | tuesday | wednesday | thursday | friday | saturday | sunday
pub Night is Json
pub Night is Row

// Nights are also counted from 0 for Monday, and this is the count that comes after Sunday.
pub const week_end = Night.all.size
expect week_end == 7

pub type Grams = Int where 1 <= it <= 1_000_000
pub type Limit = Int where 0 <= it <= 1_000

// What the company allows for a food. One that's cooked on Monday and keeps for 3 days may be eaten
// on Thursday, but not on Friday.
pub data Limits is Json, Row { keep_days: Limit, max_reheats: Limit }

// `night` is the one that the planner chose.
pub data Dinner is Row { name: Text, night: Night }

// Food that a dinner sets aside, which the API lists in `sets_aside`. It has in it all that the
// dinner takes, unless it's cooked apart.
pub data Portion is Row {
  dinner: Size,
  food: Text,
  limits: Limits,
  grams: Grams,
  is_cooked_apart: Bool,
}

// Some of a portion, which `dinner` takes as an ingredient. The API calls this a take.
pub data Draw is Row { dinner: Size, portion: Size, grams: Grams, is_reheated: Bool }

pub data Menu { dinners: List<Dinner>, portions: List<Portion>, draws: List<Draw> }
  where every portion in portions { portion.dinner < dinners.size },
    every draw in draws { draw.dinner < dinners.size and draw.portion < portions.size },
    every at, dinner in dinners {
      every other in 0..at { dinners[other].night != dinner.night }
    }

// The dinner that a draw takes from.
pub fn Menu.source_of(self, draw: Draw) -> Size { @portions[draw.portion].dinner }

pub fn Menu.food_of(self, draw: Draw) -> Str { @portions[draw.portion].food }

// Returns each of the dinner's draws once, in the menu's order.
pub fn Menu.draws_of(self, dinner: Size) -> List<Size> {
  claim every at in result { at < @draws.size and @draws[at].dinner == dinner }
  claim every at, draw in @draws {
    if draw.dinner == dinner { result.has(at) }
  }

  claim every later in 0..result.size {
    every earlier in 0..later { result[earlier] < result[later] }
  }

  var found = List<Size>()
  for at, draw in @draws {
    if draw.dinner == dinner { found.push(at) }
  }

  found
}

// Whether each portion is enough for all of the dinners that take from it.
pub spec fn Menu.has_enough(self) -> Bool {
  every at in 0..@portions.size {
    @draws.filter(draw => draw.portion == at).sum(draw => draw.grams) <= @portions[at].grams
  }
}

pub fn Menu.grams_taken(self, portion: Size) -> Int {
  claim result == @draws.filter(draw => draw.portion == portion).sum(draw => draw.grams)

  @draws.sum(draw => if draw.portion == portion { draw.grams } else { 0 })
}

// The portions that are too small for all of the dinners that take from them.
pub fn Menu.overdrawn(self) -> List<Size> {
  claim result.is_empty() == @has_enough()
  claim every portion in result { portion < @portions.size }
  claim every portion in 0..@portions.size {
    result.has(portion) == (@grams_taken(portion) > @portions[portion].grams)
  }

  var found = List<Size>()
  for at, portion in @portions {
    if @grams_taken(at) > portion.grams { found.push(at) }
  }

  found
}
