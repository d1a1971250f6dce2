// Beginning a week, skipping its nights and moving its dinners.
import keys
import tasks
import server/scenarios { wait }
import ../main { with_server }
import ./readers { listed, losses, meals, no_offers }
import ./requests {
  add_account, add_planner, add_week, admin, begin_week, first_monday, move, next_monday, publish,
  roast_week_json, set_limits, skip, test_keys,
}
import ./setups { buy_chicken, pass_time, subscribe, taco_form }

with scenarios
with Keys, KeyChecks = test_keys()

test "a week begins once, on a Monday, from a published menu" {
  with_server(() => {
    (pat, ann) = (add_planner(), add_account("ann", :subscriber))
    menu_id = publish(pat)
    begun = begin_week(ann, menu_id)
    week = "/weeks/{begun.int_at("id")}"
    expect meals(begun) == "monday Roast, tuesday Soup, thursday Risotto"
    expect begin_week(ann, menu_id).text_at("code") == "week_taken"
    expect begin_week(ann, menu_id, "2027-03-09").text_at("field") == "starts_on"
    expect begin_week(ann, menu_id, "2027-02-22").text_at("code") == "week_over"
    expect begin_week(ann, menu_id, next_monday, "Atlantis").text_at("field") == "time_zone"
    expect begin_week(ann, menu_id, "9999-12-27").status() == 201
    expect listed(ann.get("/weeks"), "items", ["starts_on"]) == "9999-12-27, 2027-03-01"

    expect begin_week(pat, pat.post("/menus", roast_week_json).int_at("id")).status() == 404
    _ = pat.post("/menus/{menu_id}/withdraw", "")
    expect begin_week(ann, menu_id, next_monday).status() == 404
    expect ann.get(week).status() == 200
    expect ann.delete(week).status() == 204 and ann.get(week).status() == 404
  })
}

test "a week that's deleted and begun again starts afresh" {
  with_server(() => {
    (ann, week) = buy_chicken(taco_form(), "2035-01-01")
    expect ann.delete(week).status() == 204

    begun = begin_week(ann, 1, "2035-01-01")
    expect begun.status() == 201
    expect meals(begun) == "monday Roast, tuesday Soup, wednesday Tacos, thursday Risotto"
    for list in ["skipped", "purchases", "losses"] { expect begun.json_at(list) == "[]" }
    expect begun.json_at("offers") == no_offers
  })
}

test "weeks are listed latest first, and the last page has no next" {
  with_server(() => {
    (ann, _) = subscribe(taco_form(), "2035-01-01")
    for starts_on in ["2035-01-08", "2035-01-15"] { _ = add_week(ann, 1, starts_on) }

    first = ann.get("/weeks?limit=2")
    expect listed(first, "items", ["starts_on"]) == "2035-01-15, 2035-01-08"

    last = ann.get("/weeks?limit=2&after={first.text_at("next")}")
    expect listed(last, "items", ["starts_on"]) == "2035-01-01" and not last.body.contains(`"next"`)

    whole = ann.get("/weeks?limit=3")
    expect whole.int_at("items.size") == 3 and not whole.body.contains(`"next"`)
  })
}

test "a skip shows every meal down the chain that loses an ingredient" {
  with_server(() => {
    (ann, week) = subscribe()
    skipped = skip(ann, week, "monday")
    expect losses(skipped)
      == "Soup chicken source_not_cooked, Risotto broth source_lacks_ingredient"
    expect skipped.json_at("skipped") == `["monday"]`
      and skipped.json_at("not_cooked") == `["Roast"]`
    expect ann.get(week).body == skipped.body
    expect losses(move(ann, week, "Roast", "monday")) == ""
  })
}

test "a move shows what has become too old, and can't change the past" {
  with_server(() => {
    (ann, week) = subscribe()
    expect losses(move(ann, week, "Risotto", "friday")) == "Risotto broth too_old"
    expect move(ann, week, "Stew", "friday").text_at("field") == "dinner"

    pass_time(24h)
    expect move(ann, week, "Roast", "wednesday").text_at("code") == "already_cooked"
    expect move(ann, week, "Soup", "monday").text_at("code") == "night_passed"
  })
}

test "a loss's detail says what became of its source" {
  with_server(() => {
    (ann, week) = subscribe(taco_form(), "2035-01-01")
    expect listed(move(ann, week, "Soup", "monday"), "losses", ["dinner", "detail"])
      == "Soup Roast isn't cooked on an earlier night., Risotto Soup has lost an ingredient."
    expect listed(skip(ann, week, "tuesday"), "losses", ["dinner", "detail"])
      == "Soup Roast isn't being cooked., Tacos Roast isn't being cooked., "
        + "Risotto Soup has lost an ingredient."
  })
}

test "a tighter limit reaches a week that has begun" {
  with_server(() => {
    (ann, week) = subscribe()
    _ = set_limits(admin(), "chicken", 3, 1)
    expect losses(ann.get(week)) == "Risotto broth reheated_too_often"
  })
}

test "skips that are sent at once are all kept" {
  with_server(() => {
    (ann, week) = subscribe()
    nights = ["monday", "thursday", "sunday"]
    expect tasks.map_index(3, i => skip(ann, week, nights[i]).status()) == [200, 200, 200]
    expect ann.get(week).json_at("skipped") == `["monday","thursday","sunday"]`
    expect meals(ann.get(week)) == "tuesday Soup"
  })
}

fn later_monday(weeks_later: Int) -> Text {
  "{first_monday.plus_days(7 * weeks_later) else panic("it's long before the year 9999")}"
}

// The reply to each of these skips is kept for a day, in case it's retried.
test "a subscriber can begin all of their weeks at once, but can't fill the database with replies" {
  set_time_limit(5m)
  with_server(() => {
    (ann, week) = subscribe()
    began = Clock.now()
    for later in 1..1_000 {
      expect begin_week(ann, 1, later_monday(later)).status() == 201
    }

    expect begin_week(ann, 1, later_monday(1_000)).text_at("code") == "too_many_weeks"

    for sent in 1_002..=2_010 {
      allowed = 2_000 + (Clock.now() - began).seconds() / 60
      status = skip(ann.with_header("idempotency-key", "key {sent}"), week, "monday").status()
      expect status == if sent <= allowed { 200 } else { 429 }
    }

    // She can still read, nobody else is held back, and she soon gets another turn.
    expect ann.get(week).status() == 200
    expect begin_week(add_account("bo", :subscriber), 1).status() == 201
    wait(1m)
    expect ["tuesday", "friday"].map(night => skip(ann, week, night).status()) == [200, 429]
  })
}
