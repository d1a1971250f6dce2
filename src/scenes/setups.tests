// The menus and the weeks that scenes start from.
import json
import random
import sql
import server/db
import server/scenarios { TestClient, kill, start, wait }
import server/test_db
import ../kitchen/chains { as_planned, follow }
import ../kitchen/menu { Menu }
import ../kitchen/model
import ../menu_form { DinnerForm, MenuForm, dinner_forms }
import ./readers { items, losses }
import ./requests {
  accept, add_account, add_planner, add_week, admin, publish, roast_week_json, set_limits, skip,
  this_monday,
}

// ## Menus

pub fn roast_form() -> MenuForm { json.decode<MenuForm>(roast_week_json) }

// The roast week with 700 g of chicken, of which Wednesday's tacos take 300 g.
pub fn taco_form() -> MenuForm {
  tacos = `{"name": "Tacos", "night": "wednesday",`
    + `"takes": [{"food": "chicken", "from": "Roast", "grams": 300}]}`
  var form = roast_form()
  form.dinners[0].sets_aside[0].grams = 700
  form.dinners.push(json.decode<DinnerForm>(tacos))
  form
}

// The soup already takes 400 g of the 500 g.
pub fn with_chicken_in_the_risotto(grams: Int) -> Text {
  roast_week_json.replace("750", `750}, {"food": "chicken", "from": "Roast", "grams": ` + "{grams}")
}

// Publishes a menu under loose limits, and then sets its own, which may make it invalid.
pub fn publish_random_menu(edit rng: random.Rng) -> (Int, Menu) {
  var menu = model.random_menu(edit rng, 2 + rng.below(6))
  while follow(menu, as_planned(menu)).has(none) {
    menu = model.random_menu(edit rng, menu.dinners.size)
  }

  for portion in menu.portions { _ = set_limits(admin(), portion.food, 9, 9) }
  form = json.encode(MenuForm { name: "Random", dinners: dinner_forms(menu) })
  id = publish(admin(), form)
  for portion in menu.portions {
    _ = set_limits(admin(), portion.food, portion.limits.keep_days, portion.limits.max_reheats)
  }

  (id, Menu { ..menu, draws: menu.draws.sorted_by(draw => draw.dinner) })
}

// ## Weeks

// Returns a subscriber, and the path of her week of that menu.
pub fn subscribe(
  form: MenuForm = roast_form(),
  starts_on: Str = this_monday,
) -> (TestClient, Text) {
  ann = add_account("ann", :subscriber)
  week = add_week(ann, publish(add_planner(), json.encode(form)), starts_on)
  (ann, week)
}

// Like `subscribe`, but she has skipped Monday's roast, and bought all of her chicken for Tuesday.
pub fn buy_chicken(form: MenuForm, starts_on: Str) -> (TestClient, Text) {
  (ann, week) = subscribe(form, starts_on)
  shown = skip(ann, week, "monday")
  wanted = form.dinners.flat_map(dinner => {
    chicken = dinner.takes.filter(taken => taken.food == "chicken")
    chicken.map(taken => "{taken.grams} chicken {dinner.night.name} {dinner.name} false")
  })

  expect items(shown) == wanted.join(", ")
  expect losses(accept(ann, week, shown, "shopping")) == ""
  (ann, week)
}

// Time passes quickest while the server is off.
pub fn pass_time(duration: Duration) {
  kill()
  wait(duration)
  start([])
}

// ## Rows

// The admin's roast weeks, from before a purchase had a night. In week 1, the soup was moved to
// Wednesday after its chicken was bought. In week 2, the broth and then the chicken were bought,
// and the soup was skipped. Nothing was bought in week 3.
pub const old_weeks: Sql = """
  insert into food values ('chicken', 3, 2), ('broth', 4, 2);
  insert into menu (name) values ('Roast week');
  insert into dinner
  values (1, 0, 'Roast', 'monday'), (1, 1, 'Soup', 'tuesday'), (1, 2, 'Risotto', 'thursday');
  insert into portion values (1, 0, 0, 'chicken', 500, false), (1, 1, 1, 'broth', 900, false);
  insert into draw values (1, 0, 1, 0, 400, true), (1, 1, 2, 1, 750, true);
  set constraints all immediate;
  update menu set status = 'published';
  insert into week (subscriber_id, menu_id, starts_on, time_zone, nights, bought) values
    (1, 1, '2027-03-08', 'UTC', array[null, 'wednesday', 'thursday'], array[0]),
    (1, 1, '2027-03-15', 'UTC', array[null, null, 'sunday'], array[1, 0]),
    (1, 1, '2027-03-22', 'UTC', array['monday', 'tuesday', 'thursday'], default)
  """

// Sends a statement as a faulty route or another program might, and returns the rule that it broke.
pub fn rule_broken_by(statement: Sql) -> Text? {
  with db.Pool = db.new_pool(), db.Db = test_db.of_scene() {
    _ = db.execute(db.unchecked(statement)) catch e {
      if e.cause is :constraint(name) { return copy name }
      return "{e}".replace("it broke the rule ", "")
    }
  }

  none
}
