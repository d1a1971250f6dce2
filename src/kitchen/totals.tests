import ./menu { Limits, Portion }
import ./samples { taco_week, with_chicken }
import ./shopping { with_shopping_list }

fn offered(week: Week) -> List<Total> { totals(week, with_shopping_list(week)) }

fn chicken(grams: Int, night: Night) -> Total { Total { food: "chicken", grams, night } }

test "a later top-up is bought on its food's first trip" {
  var menu = taco_week(Limits { keep_days: 3, max_reheats: 0 })
  menu.draws[2].is_reheated = false
  menu.portions[1].is_cooked_apart = true

  var week = Week.begin(menu, today: 1)
  week.adopt(with_chicken(week.plan, set_aside: 280))
  expect offered(week) == [chicken(420, :tuesday)]
}

test "foods are told apart by their exact names, whichever portions they replace" {
  food = each("chicken", "Chicken")
  var menu = taco_week()
  menu.portions.push(Portion { ..menu.portions[0], food })
  menu.draws[2].portion = 2

  var week = Week.begin(menu, today: 0)
  week.skip(:monday)
  expect offered(week)
    == if food == "chicken" {
      [chicken(700, :tuesday)]
    } else {
      [chicken(400, :tuesday), Total { food, grams: 300, night: :wednesday }]
    }
}

test "an earlier purchase is in no total" {
  var week = Week.begin(taco_week(), today: 0)
  week.skip(:monday)
  week.adopt(Plan { ..copy week.plan, bought: Map.of_pairs([(0, :tuesday)]) })
  expect offered(week) == [chicken(300, :wednesday)]
}
