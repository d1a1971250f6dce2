// The fridge's lines, subscribers' reports on them, and top-ups.
import keys
import random
import tasks
import server/scenarios { Reply, TestClient }
import ../main { with_old_rows, with_server }
import ./readers { in_fridge, items, keeping, listed, losses, shortfalls }
import ./requests {
  accept, add_account, admin, begin_week, move, next_monday, report_chicken, report_on, set_limits,
  skip, test_keys,
}
import ./setups { old_weeks, pass_time, subscribe, taco_form }

with scenarios
with Keys, KeyChecks = test_keys()

test "the fridge fills as dinners are cooked, and a skip leaves its dinner's share spare" {
  with_server(() => {
    (ann, week) = subscribe()
    expect begin_week(ann, 1, next_monday).json_at("fridge") == "[]"
    expect ann.get(week).json_at("fridge")
      == `[{"dinner":"Roast","food":"chicken","set_aside":500,"topped_up":0,"removed":0,"used":0,`
        + `"reserved":400,"spare":100,"use_by":"2027-03-04","reheats_left":2}]`

    pass_time(48h)
    shown = ann.get(week)
    expect in_fridge(shown) == "chicken 500/0/0/400/0/100, broth 900/0/0/0/750/150"
    expect keeping(shown) == "Roast 2027-03-04 2, Soup 2027-03-04 1"
    expect in_fridge(skip(ann, week, "tuesday")) == "chicken 500/0/0/0/0/500"
  })
}

test "a small roast is topped up, and the top-up is as old as the roast" {
  with_server(() => {
    (ann, week) = subscribe()
    pass_time(24h)
    first = report_chicken(ann, week, `"set_aside": 350`)
    expect first.json_at("losses")
      == `[{"night":"tuesday","dinner":"Soup","food":"chicken","from":"Roast","grams":400,`
        + `"reason":"not_enough","grams_short":50,"detail":"What's left from Roast is 50 g short."}]`
    expect first.json_at("offers.order") == "null"
      and items(first) == "50 chicken tuesday Soup true"

    second = report_chicken(ann, week, `"removed": 20`)
    expect accept(ann, week, first, "shopping").text_at("code") == "stale_offer"
    expect items(second) == "70 chicken tuesday Soup true"

    mended = accept(ann, week, second, "shopping")
    expect losses(mended) == "" and ann.get(week).body == mended.body
    expect in_fridge(mended) == "chicken 350/70/20/0/400/0, broth 900/0/0/0/750/150"
    wear = ["status", "history.age_days", "history.reheats"]
    expect listed(mended, "meals.1.takes", wear) == "leftover 1 1"
    expect listed(mended, "meals.2.takes", wear) == "leftover 3 2"
  })
}

test "a leftover that's all gone is bought whole, and stays bought if it turns up" {
  with_server(() => {
    (ann, week) = subscribe()
    pass_time(24h)
    shown = report_chicken(ann, week, `"removed": 500`)
    expect losses(shown) == "Soup chicken not_enough, Risotto broth source_lacks_ingredient"
    expect shown.int_at("losses.0.grams_short") == 400
    expect not shown.json_at("losses.1").contains("grams_short")
    expect in_fridge(shown) == "chicken 500/0/500/0/0/0"
    expect items(shown) == "400 chicken tuesday Soup false"

    mended = accept(ann, week, shown, "shopping")
    expect mended.text_at("meals.1.takes.0.status") == "bought"
    expect keeping(mended) == "Roast 2027-03-04 2, Soup 2027-03-05 2"

    found = report_chicken(ann, week, `"removed": 0`)
    expect found.text_at("meals.1.takes.0.status") == "bought"
    expect in_fridge(found) == "chicken 500/0/0/0/0/500, broth 900/0/0/0/750/150"
  })
}

test "the soonest dinner is served first, so a move changes who is short" {
  with_server(() => {
    (ann, week) = subscribe(taco_form())
    pass_time(24h)
    shown = report_chicken(ann, week, `"set_aside": 350`)
    expect shortfalls(shown) == "Soup not_enough 50, Tacos not_enough 300"
    expect items(shown) == "50 chicken tuesday Soup true, 300 chicken wednesday Tacos false"

    moved = move(ann, week, "Tacos", "tuesday")
    expect shortfalls(moved) == "Soup not_enough 350"
    expect items(moved) == "350 chicken wednesday Soup true"
  })
}

test "a report closes tonight, until a skip forgets it and its top-up" {
  with_server(() => {
    (ann, week) = subscribe()
    refusal = report_on(ann, week, "Soup", "broth", `"removed": 0`)
    expect refusal.status() == 409 and refusal.text_at("code") == "not_in_fridge"

    shown = report_chicken(ann, week, `"set_aside": 350`)
    expect move(ann, week, "Roast", "wednesday").text_at("code") == "already_cooked"
    expect move(ann, week, "Soup", "monday").text_at("code") == "night_passed"
    expect in_fridge(accept(ann, week, shown, "shopping")) == "chicken 350/50/0/0/400/0"

    _ = skip(ann, week, "monday")
    back = move(ann, week, "Roast", "monday")
    expect losses(back) == "" and in_fridge(back) == "chicken 500/0/0/0/400/100"
  })
}

test "a report keeps tonight closed, though its line has left the fridge" {
  with_server(() => {
    (ann, week) = subscribe(taco_form())
    pass_time(24h)
    _ = report_on(ann, week, "Soup", "broth", `"removed": 0`)
    shown = skip(ann, week, "monday")
    expect in_fridge(shown) == ""
    expect items(shown) == "300 chicken wednesday Tacos false, 750 broth thursday Risotto false"

    refusal = move(ann, week, "Soup", "friday")
    expect refusal.status() == 409 and refusal.text_at("code") == "already_cooked"
  })
}

test "a report that's sent again leaves the list's id as it was" {
  with_server(() => {
    (ann, week) = subscribe(taco_form())
    pass_time(24h)
    first = report_chicken(ann, week, `"set_aside": 350`)
    again = report_chicken(ann, week, `"set_aside": 350`)
    expect again.text_at("offers.shopping.id") == first.text_at("offers.shopping.id")
    expect in_fridge(accept(ann, week, first, "shopping"))
      == "chicken 350/50/0/0/400/0, broth 900/0/0/0/750/150"
  })
}

test "a line's first report makes a list stale, even if it repeats the planner's figure" {
  with_server(() => {
    (ann, week) = subscribe(taco_form())
    pass_time(24h)
    shown = move(ann, week, "Tacos", "saturday")
    expect items(shown) == "300 chicken saturday Tacos false"
    expect items(report_chicken(ann, week, `"set_aside": 700`)) == items(shown)

    refusal = accept(ann, week, shown, "shopping")
    expect refusal.status() == 409 and refusal.text_at("code") == "stale_offer"
  })
}

test "an order brings a dinner back only if there's enough for it" {
  with_server(() => {
    (ann, week) = subscribe(taco_form())
    _ = set_limits(admin(), "chicken", 6, 2)
    pass_time(24h)

    skipped = skip(ann, week, "tuesday")
    expect skipped.json_at("offers.order.nights").contains("Soup")
    expect skipped.json_at("offers.order.drops") == "[]"

    enough_for_one = report_chicken(ann, week, `"set_aside": 400`)
    expect listed(enough_for_one, "offers.order.nights", ["night", "dinner"])
      == "monday Roast, wednesday Soup, thursday Risotto"
    expect enough_for_one.json_at("offers.order.drops") == `["Tacos"]`

    too_little = report_chicken(ann, week, `"set_aside": 399`)
    expect too_little.json_at("offers.order") == "null"
    for shown in [skipped, enough_for_one, too_little] {
      expect items(shown) == "750 broth thursday Risotto false"
    }
  })
}

test "a saved week opens with no reports" {
  with_old_rows(old_weeks, () => {
    pass_time(21 * 24h)
    expect in_fridge(admin().get("/weeks/1")) == "broth 900/0/0/750/0/150"
    expect in_fridge(admin().get("/weeks/3")) == "chicken 500/0/0/0/400/100"
    expect in_fridge(report_chicken(admin(), "/weeks/3", `"removed": 5`))
      == "chicken 500/0/5/0/400/95"
  })
}

// ## Reports that are refused

test "a report that's bad, or would take from a dinner that has passed, changes nothing" {
  with_server(() => {
    (ann, week) = subscribe()
    pass_time(48h)
    before = ann.get(week).body
    for figures in [`"removed": 101`, `"set_aside": 399`] {
      refusal = report_chicken(ann, week, figures)
      expect refusal.status() == 409 and refusal.text_at("code") == "overdrawn"
    }

    for (refusal, field) in [
      (report_chicken(ann, week, `"removed": -1`), "removed"),
      (report_chicken(ann, week, `"removed": 0.5`), "removed"),
      (report_chicken(ann, week, `"set_aside": 1000001`), "set_aside"),
      (report_chicken(ann, week, `"set_aside": null, "removed": 0`), "set_aside"),
      (report_on(ann, week, "Roast", "broth", `"removed": 0`), "food"),
      (report_on(ann, week, "Stew", "chicken", `"removed": 0`), "dinner"),
    ] {
      expect refusal.status() == 400 and refusal.text_at("field") == field
    }

    expect ann.post("{week}/fridge", `{"dinner": "Roast", "food": "chicken"}`).status() == 400
    expect report_chicken(add_account("bo", :subscriber), week, `"removed": 0`).status() == 404
    expect ann.get(week).body == before

    expect in_fridge(report_chicken(ann, week, `"removed": 100`))
      == "chicken 500/0/100/400/0/0, broth 900/0/0/0/750/150"
  })
}

test "a report that's overdrawn is told by how much, and what to send in its place" {
  with_server(() => {
    (ann, week) = subscribe(taco_form())
    pass_time(48h)
    before = ann.get(week).body
    refusal = report_chicken(ann, week, `"set_aside": 350`)
    expect refusal.status() == 409 and refusal.text_at("code") == "overdrawn"
    expect refusal.json_at("grams_over") == "50"
    expect refusal.text_at("error")
      == "That's 50 g less than has been used. Raise set_aside or lower removed by 50 g."

    keyed = ann.with_header("idempotency-key", "k")
    for _ in 0..2 {
      expect report_chicken(keyed, week, `"removed": 400`).json_at("grams_over") == "100"
    }

    expect ann.get(week).body == before

    expect items(report_chicken(ann, week, `"set_aside": 400`))
      == "300 chicken wednesday Tacos false"
  })
}

fn report_figures(client: TestClient, week: Str, set_aside: Int, removed: Int) -> Reply {
  report_chicken(client, week, "\"set_aside\": {set_aside}, \"removed\": {removed}")
}

test "any report that's overdrawn is accepted once it's changed as it was told, and no sooner" {
  var rng = random.new(7), raised = 0, lowered = 0
  with_server(() => {
    (ann, week) = subscribe(taco_form())
    _ = accept(ann, week, report_chicken(ann, week, `"set_aside": 550`), "shopping")
    for _ in 0..4 {
      for _ in 0..15 {
        (set_aside, removed) = (rng.below(900), rng.below(500))
        refusal = report_figures(ann, week, set_aside, removed)
        if refusal.status() == 200 { continue }

        over = refusal.int_at("grams_over")
        expect refusal.text_at("error").contains("by {over} g")
        (more, fewer) = if over <= removed { (0, over) } else { (over, 0) }
        expect report_figures(ann, week, set_aside + more, removed - fewer + 1).int_at("grams_over")
          == 1
        expect report_figures(ann, week, set_aside + more, removed - fewer).status() == 200
        if more > 0 { raised += 1 } else { lowered += 1 }
      }

      pass_time(24h)
    }
  })

  expect raised >= 3 and lowered >= 3
}

// ## Requests at once

test "reports that are sent at once are all kept" {
  with_server(() => {
    (ann, week) = subscribe()
    pass_time(24h)
    sent = [
      ("Roast", "chicken", `"set_aside": 450`),
      ("Roast", "chicken", `"removed": 50`),
      ("Soup", "broth", `"removed": 10`),
    ]

    statuses =
      tasks.map_index(3, i => report_on(ann, week, sent[i].0, sent[i].1, sent[i].2).status())
    expect statuses == [200, 200, 200]
    expect in_fridge(ann.get(week)) == "chicken 450/0/50/400/0/0, broth 900/0/10/0/750/140"
  })
}

test "of two reports at once that would overdraw a line together, only one is kept" {
  with_server(() => {
    (ann, week) = subscribe()
    pass_time(48h)
    figures = [`"set_aside": 440`, `"removed": 60`]
    statuses = tasks.map_index(2, i => report_chicken(ann, week, figures[i]).status())
    expect statuses.sorted() == [200, 409] and ann.get(week).int_at("fridge.0.spare") == 40
  })
}

test "a top-up that's accepted twice at once is added once" {
  with_server(() => {
    (ann, week) = subscribe()
    shown = report_chicken(ann, week, `"set_aside": 350`)
    statuses = tasks.map_index(2, _ => accept(ann, week, shown, "shopping").status())
    expect statuses.sorted() == [200, 409]
      and in_fridge(ann.get(week)) == "chicken 350/50/0/0/400/0"
  })
}
