// How bought food ages, as its dinner moves and the days go by.
import keys
import server/scenarios
import server/test_db
import ../main { with_old_rows, with_server }
import ./readers { chicken_status, items, losses }
import ./requests { accept, admin, move, next_monday, set_limits, skip, test_keys, this_monday }
import ./setups { buy_chicken, old_weeks, pass_time, roast_form, taco_form }

with scenarios
with Keys, KeyChecks = test_keys()

test "bought food that's put off for too long is lost, and is bought again" {
  with_server(() => {
    (ann, week) = buy_chicken(roast_form(), next_monday)
    _ = move(ann, week, "Risotto", "sunday")
    shown = move(ann, week, "Soup", "saturday")
    expect losses(shown) == "Soup chicken too_old, Risotto broth too_old"
    expect chicken_status(shown) == "lost" and shown.json_at("offers.order") == "null"
    expect items(shown) == "400 chicken saturday Soup false"

    mended = accept(ann, week, shown, "shopping")
    expect losses(mended) == "" and ann.get(week).body == mended.body
    expect mended.json_at("meals.1.takes.0.history")
      == `{"age_days":1,"reheats":1,"days_left":2,"reheats_left":1}`
  })
}

test "bought food that's still good can be too old for the dish that's made from it" {
  with_server(() => {
    (ann, week) = buy_chicken(roast_form(), next_monday)
    _ = move(ann, week, "Risotto", "saturday")
    shown = move(ann, week, "Soup", "friday")
    expect chicken_status(shown) == "bought" and losses(shown) == "Risotto broth too_old"
    expect items(shown) == "750 broth saturday Risotto false"
  })
}

test "bought food isn't made younger by an order that puts off its dinner" {
  with_server(() => {
    (ann, week) = buy_chicken(roast_form(), next_monday)
    shown = move(ann, week, "Risotto", "saturday")
    expect losses(shown) == "Risotto broth too_old" and shown.json_at("offers.order") == "null"
    expect items(shown) == "750 broth saturday Risotto false"
  })
}

test "bought food keeps its night while its dinner is skipped" {
  with_server(() => {
    (ann, week) = buy_chicken(roast_form(), next_monday)
    _ = skip(ann, week, "tuesday")
    expect chicken_status(move(ann, week, "Soup", "wednesday")) == "bought"

    _ = skip(ann, week, "wednesday")
    _ = skip(ann, week, "thursday")
    expect losses(move(ann, week, "Soup", "saturday")) == "Soup chicken too_old"
  })
}

test "a tighter limit reaches bought food, even if its source has come back" {
  with_server(() => {
    (ann, week) = buy_chicken(roast_form(), next_monday)
    _ = move(ann, week, "Risotto", "friday")
    _ = move(ann, week, "Soup", "thursday")
    expect move(ann, week, "Roast", "wednesday").text_at("meals.1.takes.0.status") == "bought"

    _ = set_limits(admin(), "chicken", 1, 2)
    expect losses(ann.get(week)) == "Soup chicken too_old, Risotto broth too_old"
    expect items(ann.get(week)) == "400 chicken thursday Soup false"
  })
}

test "a saved purchase was bought for its dinner's night, or else for the planner's" {
  with_old_rows(old_weeks, () => {
    expect test_db.rows("select array_to_string(bought_for, ' ') from week order by id")
      == [["wednesday"], ["sunday tuesday"], [""]]

    expect admin().get("/weeks/1").int_at("meals.1.takes.0.history.age_days") == 1
    _ = move(admin(), "/weeks/1", "Risotto", "sunday")
    shown = move(admin(), "/weeks/1", "Soup", "saturday")
    expect chicken_status(shown) == "bought" and losses(shown) == "Risotto broth too_old"

    expect losses(move(admin(), "/weeks/2", "Soup", "friday")) == ""
    expect losses(move(admin(), "/weeks/2", "Soup", "saturday")) == "Soup chicken too_old"
  })
}

// ## A dinner that's brought forward

test "until that day comes, bought food ages from an earlier night only while its dinner is on it" {
  with_server(() => {
    (ann, week) = buy_chicken(roast_form(), next_monday)
    for (night, age, days_left) in [("wednesday", 2, 1), ("monday", 3, 0), ("wednesday", 2, 1)] {
      shown = move(ann, week, "Soup", night)
      expect shown.int_at("meals.1.takes.0.history.age_days") == age
      expect shown.int_at("meals.1.takes.0.history.days_left") == days_left
      expect losses(shown) == ""
    }
  })
}

test "bought food keeps its dinner's earlier night only if that day has come" {
  with_server(() => {
    (starts_on, lost) = each((this_monday, "Tacos chicken too_old"), (next_monday, ""))
    (ann, week) = buy_chicken(taco_form(), starts_on)
    _ = move(ann, week, "Tacos", "monday")
    shown = move(ann, week, "Tacos", "friday")
    expect losses(shown) == lost
  })
}

test "bought food keeps the night that its dinner was on, though that night is skipped later" {
  with_server(() => {
    (starts_on, until_tuesday) = each((this_monday, 24h), (next_monday, 8 * 24h))
    (ann, week) = buy_chicken(taco_form(), starts_on)
    _ = move(ann, week, "Tacos", "monday")
    pass_time(until_tuesday)

    _ = skip(ann, week, "monday")
    shown = move(ann, week, "Tacos", "friday")
    expect losses(shown) == "Tacos chicken too_old"
    expect items(shown) == "300 chicken friday Tacos false"
    expect losses(accept(ann, week, shown, "shopping")) == ""
  })
}

test "no order puts off tonight's dinner as if its food were still to be bought" {
  with_server(() => {
    (ann, week) = buy_chicken(taco_form(), this_monday)
    _ = move(ann, week, "Tacos", "monday")
    _ = move(ann, week, "Tacos", "tuesday")  // This leaves the soup on Monday, and not pinned.
    shown = move(ann, week, "Risotto", "friday")
    expect losses(shown) == "Risotto broth too_old" and shown.json_at("offers.order") == "null"
  })
}

test "an offer outlasts the midnight at which a purchase takes its dinner's night" {
  with_server(() => {
    (ann, week) = buy_chicken(taco_form(), next_monday)
    _ = move(ann, week, "Tacos", "monday")
    shown = move(ann, week, "Risotto", "saturday")
    pass_time(7 * 24h)
    expect losses(accept(ann, week, shown, "shopping")) == ""
  })
}
