// A menu as planners write it, in which dinners and foods go by their names.
import error
import json { Json }
import ./kitchen/menu { Dinner, Draw, Grams, Limits, Menu, Night, Portion }
import ./names { Name }

const max_lines = 20

type Lines<T> = List<T> where it.size <= max_lines
type Dinners = List<DinnerForm> where 1 <= it.size <= 7

pub data MenuForm is Json { name: Name, dinners: Dinners }

pub data DinnerForm is Json {
  name: Name,
  night: Night,
  sets_aside: Lines<SetAside> = [],
  takes: Lines<Taken> = [],
}

// Each default is the one that can't make a leftover look fresher than it is.
pub data SetAside { food: Name, grams: Grams, cooked_apart: Bool = false }
pub data Taken { food: Name, from: Name, grams: Grams, reheated: Bool = true }

pub fn MenuForm.foods(self) -> List<Text> {
  @dinners.flat_map(dinner => dinner.sets_aside.map(line => Text(line.food)))
}

// Fails with 400 if a name is badly written, or stands for nothing or for two things. Whether the
// menu works is a separate question, so that a planner can save one that doesn't yet.
pub fn MenuForm.resolve(self, limits: Map<Text, Limits>) -> Menu {
  names.check_new("name", @name)
  dinners = @resolve_dinners()
  portions = @resolve_portions(limits)
  draws = @resolve_draws(portions)
  Menu { dinners, portions, draws }
}

fn MenuForm.resolve_dinners(self) -> List<Dinner> {
  var dinners = List<Dinner>()
  for at, form in @dinners {
    names.check_new("dinners[{at}].name", form.name)
    if dinners.any(other => other.name == form.name) {
      fail invalid("dinners[{at}].name", "another dinner has that name")
    }

    if dinners.any(other => other.night == form.night) {
      fail invalid("dinners[{at}].night", "another dinner is on that night")
    }

    dinners.push(Dinner { name: form.name, night: form.night })
  }

  dinners
}

fn MenuForm.resolve_portions(self, known: Map<Text, Limits>) -> List<Portion> {
  var portions = List<Portion>()
  for dinner, form in @dinners {
    for at, line in form.sets_aside {
      field = "dinners[{dinner}].sets_aside[{at}].food"
      limits = known.get(line.food) else fail invalid(field, "that food has no limits yet")
      if find_portion(portions, dinner, line.food) is not none {
        fail invalid(field, "the dinner already sets that food aside")
      }

      portions.push(Portion {
        dinner,
        food: line.food,
        limits,
        grams: line.grams,
        is_cooked_apart: line.cooked_apart,
      })
    }
  }

  portions
}

fn MenuForm.resolve_draws(self, portions: [Portion]) -> List<Draw> {
  var draws = List<Draw>()
  for dinner, form in @dinners {
    for at, line in form.takes {
      field = "dinners[{dinner}].takes[{at}]"
      source = @dinners.find_where(other => other.name == line.from)
        else fail invalid("{field}.from", "the menu has no dinner of that name")
      portion = find_portion(portions, source, line.food)
        else fail invalid("{field}.food", "that dinner doesn't set this food aside")
      draws.push(Draw { dinner, portion, grams: line.grams, is_reheated: line.reheated })
    }
  }

  draws
}

pub fn find_portion(portions: [Portion], dinner: Size, food: Str) -> Size? {
  portions.find_where(portion => portion.dinner == dinner and portion.food == food)
}

fn invalid(field: Str, take reason: error.Sentence) -> error.Error {
  error.with_field(error.bad_request(reason), field)
}

// The reverse of `resolve`.
pub fn dinner_forms(menu: Menu) -> List<DinnerForm> {
  var forms = menu.dinners.map(dinner => DinnerForm { name: dinner.name, night: dinner.night })
  for portion in menu.portions {
    forms[portion.dinner].sets_aside.push(SetAside {
      food: portion.food,
      grams: portion.grams,
      cooked_apart: portion.is_cooked_apart,
    })
  }

  for draw in menu.draws {
    forms[draw.dinner].takes.push(Taken {
      food: menu.portions[draw.portion].food,
      from: menu.dinners[menu.source_of(draw)].name,
      grams: draw.grams,
      reheated: draw.is_reheated,
    })
  }

  forms
}
