// A shopping list's totals, and the nights that they're bought for.
import keys
import server/scenarios
import ../main { with_server }
import ../menu_form { SetAside, Taken }
import ./readers { chicken_status, in_fridge, items, listed, losses, totals }
import ./requests { accept, admin, move, next_monday, report_chicken, set_limits, skip, test_keys }
import ./setups { pass_time, subscribe, taco_form }

with scenarios
with Keys, KeyChecks = test_keys()

test "two dinners' chicken is one total, and all of it ages from that night" {
  with_server(() => {
    (ann, week) = subscribe(taco_form(), next_monday)
    shown = skip(ann, week, "monday")
    expect items(shown) == "400 chicken tuesday Soup false, 300 chicken wednesday Tacos false"
    expect shown.json_at("offers.shopping.totals")
      == `[{"food":"chicken","grams":700,"night":"tuesday"}]`

    mended = accept(ann, week, shown, "shopping")
    expect chicken_status(mended) == "bought"
      and mended.text_at("meals.1.takes.0.status") == "bought"
    expect losses(mended) == "" and losses(move(ann, week, "Tacos", "friday")) == ""

    late = move(ann, week, "Tacos", "saturday")
    expect losses(late) == "Tacos chicken too_old" and totals(late) == "300 chicken saturday"
  })
}

test "each food has a total of its own" {
  with_server(() => {
    (ann, week) = subscribe(taco_form(), next_monday)
    _ = skip(ann, week, "monday")
    expect totals(skip(ann, week, "tuesday")) == "300 chicken wednesday, 750 broth thursday"
  })
}

test "a top-up counts in its food's total, and still joins its leftover" {
  with_server(() => {
    (ann, week) = subscribe(taco_form(), next_monday)
    pass_time(8 * 24h)
    shown = report_chicken(ann, week, `"set_aside": 350`)
    expect items(shown) == "50 chicken tuesday Soup true, 300 chicken wednesday Tacos false"
    expect totals(shown) == "350 chicken tuesday"

    mended = accept(ann, week, shown, "shopping")
    expect in_fridge(mended) == "chicken 350/50/0/0/400/0, broth 900/0/0/0/750/150"
    expect mended.text_at("fridge.0.use_by") == "2027-03-11"
    expect listed(mended, "meals.1.takes", ["status", "history.age_days"]) == "leftover 1"
    expect mended.text_at("meals.2.takes.0.status") == "bought"
    expect losses(move(ann, week, "Tacos", "saturday")) == "Tacos chicken too_old"
  })
}

test "a dish is as old as the total that its chicken was bought in" {
  with_server(() => {
    (ann, week) = subscribe(taco_form(), next_monday)
    _ = move(ann, week, "Tacos", "tuesday")
    shown = skip(ann, week, "monday")
    expect totals(shown) == "700 chicken tuesday"
    expect accept(ann, week, shown, "shopping").json_at("meals.2.takes.0.history")
      == `{"age_days":2,"reheats":1,"days_left":1,"reheats_left":1}`
  })
}

test "a dish that no dinner takes keeps from its chicken's total too" {
  var form = taco_form()
  form.dinners[3].sets_aside.push(SetAside { food: "filling", grams: 200 })
  with_server(() => {
    _ = set_limits(admin(), "filling", 4, 2)
    (ann, week) = subscribe(form, next_monday)
    _ = accept(ann, week, skip(ann, week, "monday"), "shopping")
    pass_time(9 * 24h)
    expect listed(ann.get(week), "fridge", ["food", "use_by"])
      == "broth 2027-03-12, filling 2027-03-12"
  })
}

test "totals go in the order of their first items" {
  var form = taco_form()
  form.dinners[0].sets_aside.push(SetAside { food: "gravy", grams: 200 })
  form.dinners[1].takes.insert(0, Taken { food: "gravy", from: "Roast", grams: 100 })
  with_server(() => {
    _ = set_limits(admin(), "gravy", 3, 2)
    (ann, week) = subscribe(form, next_monday)
    expect totals(skip(ann, week, "monday")) == "100 gravy tuesday, 700 chicken tuesday"
  })
}

test "a loss on a night that has passed is in no total" {
  with_server(() => {
    (ann, week) = subscribe(taco_form(), next_monday)
    pass_time(9 * 24h)
    shown = skip(ann, week, "monday")
    expect losses(shown).starts_with("Soup chicken source_not_cooked")
    expect totals(shown) == "300 chicken wednesday, 750 broth thursday"
  })
}

test "chicken that wouldn't keep from the first trip has a second total" {
  with_server(() => {
    (ann, week) = subscribe(taco_form(), next_monday)
    _ = move(ann, week, "Tacos", "saturday")
    shown = skip(ann, week, "monday")
    expect items(shown) == "400 chicken tuesday Soup false, 300 chicken saturday Tacos false"
    expect totals(shown) == "400 chicken tuesday, 300 chicken saturday"
    expect losses(accept(ann, week, shown, "shopping")) == ""
  })
}

test "a list is refused once a limit has changed its totals, though its items are the same" {
  with_server(() => {
    (ann, week) = subscribe(taco_form(), next_monday)
    _ = move(ann, week, "Tacos", "saturday")
    shown = skip(ann, week, "monday")
    _ = set_limits(admin(), "chicken", 4, 2)
    expect items(ann.get(week)) == items(shown) and totals(ann.get(week)) == "700 chicken tuesday"
    expect accept(ann, week, shown, "shopping").text_at("code") == "stale_offer"
  })
}
