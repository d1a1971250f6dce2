import json
import random
import sql
import tasks
import server/access_test { Customer }
import server/db { Schema }
import server/request_search
import server/scenarios { Reply, TestClient, anonymous }
import server/test_db
import server/two_worlds
import ./bought
import ./kitchen/fridge { Report, record }
import ./kitchen/menu { Night }
import ./kitchen/model
import ./kitchen/week { Week }
import ./offers
import ./report
import ./scenes/readers { in_fridge, items, keeping, listed, losses, purchases, shortfalls }
import ./scenes/requests {
  accept, add_account, add_draft, add_planner, add_week, admin, begin_week, first_monday, move,
  next_monday, publish, report_chicken, report_on, roast_week_json, set_limits, skip, test_keys,
}
import ./scenes/setups {
  old_weeks, pass_time, publish_random_menu, rule_broken_by, subscribe, taco_form,
  with_chicken_in_the_risotto,
}

with scenarios
with Keys, KeyChecks = test_keys()

pub fn with_server(scene: fn()) { test_db.run(main, database.Migrations.steps, scene) }

pub fn with_rows(saved: Sql, scene: fn()) {
  test_db.run(main, database.Migrations.steps, inserts: [saved], scene)
}

// Starts the server on rows that were saved before a purchase had a night. It then runs that
// migration, and all later ones.
pub fn with_old_rows(saved: Sql, scene: fn()) {
  steps = database.Migrations.steps
  first_to_run = steps.find_where(step => {
    step.statement().with_placeholders().contains("add column bought_for")
  }) else panic("a migration is never edited")

  test_db.run(main, steps[..first_to_run], inserts: [saved], scene)
}

// ## The fridge

test "the fridge fills as dinners are cooked, and a skip leaves its dinner's share spare" {
  with_server(() => {
    (ann, week) = subscribe()
    expect begin_week(ann, 1, next_monday).json_at("fridge") == "[]"
    expect ann.get(week).json_at("fridge")
      == `[{"dinner":"Roast","food":"chicken","set_aside":500,"topped_up":0,"removed":0,"used":0,`
        + `"reserved":400,"spare":100,"use_by":"2027-03-04","reheats_left":2}]`

    pass_time(48h)
    shown = ann.get(week)
    expect in_fridge(shown) == "chicken 500/0/0/400/0/100, broth 900/0/0/0/750/150"
    expect keeping(shown) == "Roast 2027-03-04 2, Soup 2027-03-04 1"
    expect in_fridge(skip(ann, week, "tuesday")) == "chicken 500/0/0/0/0/500"
  })
}

test "a small roast is topped up, and the top-up is as old as the roast" {
  with_server(() => {
    (ann, week) = subscribe()
    pass_time(24h)
    first = report_chicken(ann, week, `"set_aside": 350`)
    expect first.json_at("losses")
      == `[{"night":"tuesday","dinner":"Soup","food":"chicken","from":"Roast","grams":400,`
        + `"reason":"not_enough","grams_short":50,"detail":"What's left from Roast is 50 g short."}]`
    expect first.json_at("offers.order") == "null"
      and items(first) == "50 chicken tuesday Soup true"

    second = report_chicken(ann, week, `"removed": 20`)
    expect accept(ann, week, first, "shopping").text_at("code") == "stale_offer"
    expect items(second) == "70 chicken tuesday Soup true"

    mended = accept(ann, week, second, "shopping")
    expect losses(mended) == "" and ann.get(week).body == mended.body
    expect in_fridge(mended) == "chicken 350/70/20/0/400/0, broth 900/0/0/0/750/150"
    wear = ["status", "history.age_days", "history.reheats"]
    expect listed(mended, "meals.1.takes", wear) == "leftover 1 1"
    expect listed(mended, "meals.2.takes", wear) == "leftover 3 2"
  })
}

test "a leftover that's all gone is bought whole, and stays bought if it turns up" {
  with_server(() => {
    (ann, week) = subscribe()
    pass_time(24h)
    shown = report_chicken(ann, week, `"removed": 500`)
    expect losses(shown) == "Soup chicken not_enough, Risotto broth source_lacks_ingredient"
    expect shown.int_at("losses.0.grams_short") == 400
    expect not shown.json_at("losses.1").contains("grams_short")
    expect in_fridge(shown) == "chicken 500/0/500/0/0/0"
    expect items(shown) == "400 chicken tuesday Soup false"

    mended = accept(ann, week, shown, "shopping")
    expect mended.text_at("meals.1.takes.0.status") == "bought"
    expect keeping(mended) == "Roast 2027-03-04 2, Soup 2027-03-05 2"

    found = report_chicken(ann, week, `"removed": 0`)
    expect found.text_at("meals.1.takes.0.status") == "bought"
    expect in_fridge(found) == "chicken 500/0/0/0/0/500, broth 900/0/0/0/750/150"
  })
}

test "the soonest dinner is served first, so a move changes who is short" {
  with_server(() => {
    (ann, week) = subscribe(taco_form())
    pass_time(24h)
    shown = report_chicken(ann, week, `"set_aside": 350`)
    expect shortfalls(shown) == "Soup not_enough 50, Tacos not_enough 300"
    expect items(shown) == "50 chicken tuesday Soup true, 300 chicken wednesday Tacos false"

    moved = move(ann, week, "Tacos", "tuesday")
    expect shortfalls(moved) == "Soup not_enough 350"
    expect items(moved) == "350 chicken wednesday Soup true"
  })
}

test "a report that's bad, or would take from a dinner that has passed, changes nothing" {
  with_server(() => {
    (ann, week) = subscribe()
    pass_time(48h)
    before = ann.get(week).body
    for figures in [`"removed": 101`, `"set_aside": 399`] {
      refusal = report_chicken(ann, week, figures)
      expect refusal.status() == 409 and refusal.text_at("code") == "overdrawn"
    }

    for (refusal, field) in [
      (report_chicken(ann, week, `"removed": -1`), "removed"),
      (report_chicken(ann, week, `"removed": 0.5`), "removed"),
      (report_chicken(ann, week, `"set_aside": 1000001`), "set_aside"),
      (report_chicken(ann, week, `"set_aside": null, "removed": 0`), "set_aside"),
      (report_on(ann, week, "Roast", "broth", `"removed": 0`), "food"),
      (report_on(ann, week, "Stew", "chicken", `"removed": 0`), "dinner"),
    ] {
      expect refusal.status() == 400 and refusal.text_at("field") == field
    }

    expect ann.post("{week}/fridge", `{"dinner": "Roast", "food": "chicken"}`).status() == 400
    expect report_chicken(add_account("bo", :subscriber), week, `"removed": 0`).status() == 404
    expect ann.get(week).body == before

    expect in_fridge(report_chicken(ann, week, `"removed": 100`))
      == "chicken 500/0/100/400/0/0, broth 900/0/0/0/750/150"
  })
}

test "a report that's overdrawn is told by how much, and what to send in its place" {
  with_server(() => {
    (ann, week) = subscribe(taco_form())
    pass_time(48h)
    before = ann.get(week).body
    refusal = report_chicken(ann, week, `"set_aside": 350`)
    expect refusal.status() == 409 and refusal.text_at("code") == "overdrawn"
    expect refusal.json_at("grams_over") == "50"
    expect refusal.text_at("error")
      == "That's 50 g less than has been used. Raise set_aside or lower removed by 50 g."

    keyed = ann.with_header("idempotency-key", "k")
    for _ in 0..2 {
      expect report_chicken(keyed, week, `"removed": 400`).json_at("grams_over") == "100"
    }

    expect ann.get(week).body == before

    expect items(report_chicken(ann, week, `"set_aside": 400`))
      == "300 chicken wednesday Tacos false"
  })
}

test "any report that's overdrawn is accepted once it's changed as it was told, and no sooner" {
  var rng = random.new(7), raised = 0, lowered = 0
  with_server(() => {
    (ann, week) = subscribe(taco_form())
    _ = accept(ann, week, report_chicken(ann, week, `"set_aside": 550`), "shopping")
    for _ in 0..4 {
      for _ in 0..15 {
        (set_aside, removed) = (rng.below(900), rng.below(500))
        refusal = report_figures(ann, week, set_aside, removed)
        if refusal.status() == 200 { continue }

        over = refusal.int_at("grams_over")
        expect refusal.text_at("error").contains("by {over} g")
        (more, fewer) = if over <= removed { (0, over) } else { (over, 0) }
        expect report_figures(ann, week, set_aside + more, removed - fewer + 1).int_at("grams_over")
          == 1
        expect report_figures(ann, week, set_aside + more, removed - fewer).status() == 200
        if more > 0 { raised += 1 } else { lowered += 1 }
      }

      pass_time(24h)
    }
  })

  expect raised >= 3 and lowered >= 3
}

fn report_figures(client: TestClient, week: Str, set_aside: Int, removed: Int) -> Reply {
  report_chicken(client, week, "\"set_aside\": {set_aside}, \"removed\": {removed}")
}

test "a report closes tonight, until a skip forgets it and its top-up" {
  with_server(() => {
    (ann, week) = subscribe()
    refusal = report_on(ann, week, "Soup", "broth", `"removed": 0`)
    expect refusal.status() == 409 and refusal.text_at("code") == "not_in_fridge"

    shown = report_chicken(ann, week, `"set_aside": 350`)
    expect move(ann, week, "Roast", "wednesday").text_at("code") == "already_cooked"
    expect move(ann, week, "Soup", "monday").text_at("code") == "night_passed"
    expect in_fridge(accept(ann, week, shown, "shopping")) == "chicken 350/50/0/0/400/0"

    _ = skip(ann, week, "monday")
    back = move(ann, week, "Roast", "monday")
    expect losses(back) == "" and in_fridge(back) == "chicken 500/0/0/0/400/100"
  })
}

test "an order brings a dinner back only if there's enough for it" {
  with_server(() => {
    (ann, week) = subscribe(taco_form())
    _ = set_limits(admin(), "chicken", 6, 2)
    pass_time(24h)

    skipped = skip(ann, week, "tuesday")
    expect skipped.json_at("offers.order.nights").contains("Soup")
    expect skipped.json_at("offers.order.drops") == "[]"

    enough_for_one = report_chicken(ann, week, `"set_aside": 400`)
    expect listed(enough_for_one, "offers.order.nights", ["night", "dinner"])
      == "monday Roast, wednesday Soup, thursday Risotto"
    expect enough_for_one.json_at("offers.order.drops") == `["Tacos"]`

    too_little = report_chicken(ann, week, `"set_aside": 399`)
    expect too_little.json_at("offers.order") == "null"
    for shown in [skipped, enough_for_one, too_little] {
      expect items(shown) == "750 broth thursday Risotto false"
    }
  })
}

test "reports that are sent at once are all kept" {
  with_server(() => {
    (ann, week) = subscribe()
    pass_time(24h)
    sent = [
      ("Roast", "chicken", `"set_aside": 450`),
      ("Roast", "chicken", `"removed": 50`),
      ("Soup", "broth", `"removed": 10`),
    ]

    statuses =
      tasks.map_index(3, i => report_on(ann, week, sent[i].0, sent[i].1, sent[i].2).status())
    expect statuses == [200, 200, 200]
    expect in_fridge(ann.get(week)) == "chicken 450/0/50/400/0/0, broth 900/0/10/0/750/140"
  })
}

test "of two reports at once that would overdraw a line together, only one is kept" {
  with_server(() => {
    (ann, week) = subscribe()
    pass_time(48h)
    figures = [`"set_aside": 440`, `"removed": 60`]
    statuses = tasks.map_index(2, i => report_chicken(ann, week, figures[i]).status())
    expect statuses.sorted() == [200, 409] and ann.get(week).int_at("fridge.0.spare") == 40
  })
}

test "a top-up that's accepted twice at once is added once" {
  with_server(() => {
    (ann, week) = subscribe()
    shown = report_chicken(ann, week, `"set_aside": 350`)
    statuses = tasks.map_index(2, _ => accept(ann, week, shown, "shopping").status())
    expect statuses.sorted() == [200, 409]
      and in_fridge(ann.get(week)) == "chicken 350/50/0/0/400/0"
  })
}

test "a saved week opens with no reports" {
  with_old_rows(old_weeks, () => {
    pass_time(21 * 24h)
    expect in_fridge(admin().get("/weeks/1")) == "broth 900/0/0/750/0/150"
    expect in_fridge(admin().get("/weeks/3")) == "chicken 500/0/0/0/400/100"
    expect in_fridge(report_chicken(admin(), "/weeks/3", `"removed": 5`))
      == "chicken 500/0/5/0/400/95"
  })
}

// ## Food that turns up

// Returns a subscriber, and the path of their taco week. It's Tuesday, and she has reported that
// the roast set aside that many grams.
fn run_short_on_tuesday(set_aside: Int) -> (TestClient, Text) {
  (ann, week) = subscribe(taco_form())
  pass_time(24h)
  expect report_chicken(ann, week, "\"set_aside\": {set_aside}").status() == 200
  (ann, week)
}

test "chicken that turns up after the soup's night goes to the tacos, and makes no broth" {
  with_server(() => {
    (ann, week) = run_short_on_tuesday(set_aside: 0)
    pass_time(24h)
    shown = report_chicken(ann, week, `"set_aside": 300`)
    expect in_fridge(shown) == "chicken 300/0/0/0/300/0" and ann.get(week).body == shown.body
    expect losses(shown) == "Soup chicken not_enough, Risotto broth source_lacks_ingredient"
    expect shown.int_at("losses.0.grams_short") == 400
    expect items(shown) == "750 broth thursday Risotto false"
    expect report_chicken(ann, week, `"set_aside": 0`).status() == 200
  })
}

test "a dinner that has passed stays as short as it was, after a find and a top-up" {
  with_server(() => {
    (ann, week) = run_short_on_tuesday(set_aside: 100)
    pass_time(24h)
    shown = report_chicken(ann, week, `"set_aside": 300`)
    expect in_fridge(shown) == "chicken 300/0/0/100/200/0, broth 900/0/0/0/750/150"
    expect shortfalls(shown) == "Soup not_enough 300, Tacos not_enough 100"
    expect items(shown) == "100 chicken wednesday Tacos true"

    mended = accept(ann, week, shown, "shopping")
    expect in_fridge(mended) == "chicken 300/100/0/100/300/0, broth 900/0/0/0/750/150"
    expect shortfalls(mended) == "Soup not_enough 300"
    expect purchases(mended) == "100 chicken wednesday Tacos true"
  })
}

test "skipping a passed night gives a later one only what was there by its own night" {
  with_server(() => {
    (ann, week) = run_short_on_tuesday(set_aside: 100)
    pass_time(48h)
    shown = report_chicken(ann, week, `"set_aside": 400`)
    expect in_fridge(shown) == "chicken 400/0/0/100/0/300, broth 900/0/0/0/750/150"
    expect shortfalls(shown) == "Soup not_enough 300, Tacos not_enough 300"

    skipped = skip(ann, week, "tuesday")
    expect in_fridge(skipped) == "chicken 400/0/0/100/0/300"
    expect skipped.text_at("losses.0.dinner") == "Tacos"
      and skipped.int_at("losses.0.grams_short") == 200
  })
}

test "a find misses tonight's dinner once that's cooked, but not one that takes its place" {
  with_server(() => {
    (ann, week) = run_short_on_tuesday(set_aside: 100)
    _ = report_on(ann, week, "Soup", "broth", `"removed": 0`)
    expect shortfalls(report_chicken(ann, week, `"set_aside": 700`)) == "Soup not_enough 300"

    _ = skip(ann, week, "tuesday")
    expect losses(move(ann, week, "Soup", "tuesday")) == ""
  })
}

test "a saved week opens with the grams and the offer that it had, and then holds back a find" {
  // It was reported on Wednesday, and the soup got it all.
  saved: Sql = """
    update week set stock = '[[0, \{"set_aside": 300, "topped_up": 0, "removed": 0}]]'
    """
  with_server(() => {
    (ann, week) = subscribe(taco_form())
    pass_time(48h)
    expect rule_broken_by(saved) is none

    opened = ann.get(week)
    expect in_fridge(opened) == "chicken 300/0/0/300/0/0, broth 900/0/0/0/750/150"
    expect opened.text_at("offers.shopping.id") == "064b0404485ccc9b"
    expect in_fridge(report_chicken(ann, week, `"set_aside": 400`))
      == "chicken 400/0/0/300/100/0, broth 900/0/0/0/750/150"
  })
}

// ## Against a week in memory
// The claims stop at SQL, JSON and the clock. This takes the same steps with and without those.

fn expect_shown(reply: Reply, week: Week) {
  expect reply.json_at("skipped") == json.encode(Night.all.filter(night => week.skipped.has(night)))
  expect reply.json_at("meals") == json.encode(report.meals(week.menu, week.plan))
  expect reply.json_at("fridge") == json.encode(report.fridge_lines(week, first_monday))
  expect reply.json_at("purchases") == json.encode(bought.purchases(week))
  expect reply.json_at("losses") == json.encode(report.losses(week.menu, week.plan))
  expect reply.json_at("offers") == json.encode(offers.for_week(week))
}

// Those in the fridge that a coming dinner takes from, since a report there can leave it short.
fn portions_to_report(week: Week) -> List<Size> {
  model.fridge(week).filter(tub => tub.reserved > 0).map(tub => tub.portion)
}

type Step = skip | move | accept | next_day | report

const usual_steps: List<Step> = [:skip, :skip, :move, :move, :move, :accept, :accept, :next_day]

const fridge_steps: List<Step> =
  usual_steps + [:report, :report, :report, :report, :accept, :accept]

test "a saved week goes just as one in memory does" {
  set_time_limit(5m)
  steps = each(usual_steps, fridge_steps)
  var rng = random.new(4), accepted = 0, topped_up = 0
  for _ in 0..12 {
    with_server(() => {
      (menu_id, menu) = publish_random_menu(edit rng)
      ann = add_account("ann", :subscriber)

      // It's still Sunday in Honolulu.
      path = "/weeks/{begin_week(ann, menu_id, time_zone: "Pacific/Honolulu").int_at("id")}"
      var week = Week.begin(menu, today: -1), offered: List<Text> = ["never offered"]
      for _ in 0..25 {
        night = Night.all[rng.below(7)]
        match steps[rng.below(steps.size)] {
          :skip => {
            week.skip(night)
            expect_shown(skip(ann, path, night.name), week)
          }
          :move => {
            dinner = rng.below(menu.dinners.size)
            reply = move(ann, path, menu.dinners[dinner].name, night.name)
            {
              week.move(dinner, night)
              expect_shown(reply, week)
            } catch refusal {
              expect reply.text_at("code") == refusal.name
            }
          }
          :accept => {
            recent = offered.last_items(3)
            id = recent[rng.below(recent.size)]
            reply = ann.post("{path}/accept", json.object().text("offer", id).finish())
            {
              offers.accept(edit week, id)
              expect_shown(reply, week)
              expect model.feeds_everyone(week, week.plan)
              accepted += 1
              if week.plan.stock.any((_, stock) => stock.topped_up > 0) { topped_up += 1 }
            } catch _ {
              expect reply.text_at("code") == "stale_offer"
            }
          }
          :report => {
            at = rng.choice(portions_to_report(week)) else rng.below(menu.portions.size)
            (dinner, food) = (menu.dinners[menu.portions[at].dinner].name, menu.portions[at].food)
            (set_aside, removed) = (rng.below(6), rng.below(2))
            reply = report_on(
              ann,
              path,
              dinner,
              food,
              "\"set_aside\": {set_aside}, \"removed\": {removed}",
            )
            {
              record(edit week, at, Report { set_aside, removed })
              expect_shown(reply, week)
            } catch refusal {
              expect reply.text_at("code")
                == if refusal is :overdrawn(_) { "overdrawn" } else { "not_in_fridge" }
            }
          }
          :next_day => {
            pass_time(24h)
            week = Week.resume(menu, week.plan, week.skipped, week.pinned, week.today + 1)
          }
        }

        shown = ann.get(path)
        expect_shown(shown, week)
        for kind in ["order", "shopping"] {
          if shown.json_at("offers.{kind}") != "null" {
            offered.push(shown.text_at("offers.{kind}.id"))
          }
        }
      }
    })
  }

  expect accepted >= 12  // The weeks are ones that need mending.
  expect (topped_up > 0) == steps.has(:report)
}

// ## The database's own rules

test "the database refuses each way around a published menu's grams" {
  with_server(() => {
    // Menu 1 has a week, menu 2 is withdrawn, and menu 3 is a draft that's a gram short.
    (ann, week) = subscribe()
    _ = admin().post("/menus/{publish(admin())}/withdraw", "")
    _ = add_draft(admin(), with_chicken_in_the_risotto(101))
    before = ann.get(week).body

    attempts: List<(Sql, Text)> = [
      ("update menu set status = 'published' where id = 3", "published_portion_is_enough"),
      ("update menu set status = 'withdrawn' where id = 3", "published_portion_is_enough"),
      ("update week set menu_id = 3", "week_keeps_its_menu"),
      (
        "insert into week values (9, 1, 3, '2027-03-01', 'UTC', array['monday'])",
        "week_is_not_of_a_draft",
      ),
      ("update menu set status = 'draft' where id = 1", "published_menu_is_final"),
      ("update menu set name = 'Other' where id = 2", "published_menu_is_final"),
      ("delete from menu where id = 2", "only_a_draft_is_deleted"),
      ("insert into dinner values (1, 3, 'Pie', 'sunday')", "dinner_is_added_to_a_draft"),
      ("update dinner set night = 'sunday' where position = 0", "dinner_is_never_updated"),
      ("delete from dinner where menu_id = 1", "dinner_is_deleted_from_a_draft"),
      ("insert into portion values (1, 2, 2, 'broth', 1, false)", "portion_is_added_to_a_draft"),
      ("update portion set grams = grams - 1 where menu_id = 1", "portion_is_never_updated"),
      ("delete from portion where menu_id = 2", "portion_is_deleted_from_a_draft"),
      ("insert into draw values (2, 2, 2, 0, 1, false)", "draw_is_added_to_a_draft"),
      ("update draw set grams = grams + 1 where menu_id = 1", "draw_is_never_updated"),
      ("delete from draw where menu_id = 1", "draw_is_deleted_from_a_draft"),
    ]

    for (statement, rule) in attempts { expect rule_broken_by(statement) == rule }
    expect ann.get(week).body == before
  })
}

test "the database refuses a purchase that has no night" {
  with_server(() => {
    _ = subscribe()
    expect rule_broken_by("update week set bought = array[0]") == "purchase_has_its_night"
  })
}

// ## Every route

const menus_and_limits: Sql = """
  select food::text from food union all select menu::text from menu
  union all select dinner::text from dinner union all select portion::text from portion
  union all select draw::text from draw order by 1
  """

fn set_up_subscriber(name: Str) -> Customer {
  (pat, subscriber) = (add_planner(), add_account(name, :subscriber))
  menu_id = publish(pat)
  _ = pat.delete(add_draft(pat))
  _ = pat.put(add_draft(pat), with_chicken_in_the_risotto(100))

  // Nobody could guess an offer's id. So two weeks get the same offer, and one is left open for a
  // copy of the other's acceptance.
  for starts_on in [next_monday, "2035-01-01"] {
    week = add_week(subscriber, menu_id, starts_on)
    _ = move(subscriber, week, "Risotto", "friday")
    shown = skip(subscriber, week, "monday")
    if starts_on == next_monday {
      expect accept(subscriber, week, shown, "order").status() == 200
    }
  }

  // Only a week that has begun has anything in its fridge.
  begun = add_week(subscriber, menu_id)
  expect report_chicken(subscriber, begun, `"set_aside": 350, "removed": 20`).status() == 200

  _ = subscriber.get("/weeks?after={subscriber.get("/weeks?limit=1").text_at("next")}")
  Customer {
    people: [subscriber],
    staff: [admin(), pat],
    staff_only: ["/accounts/*", "PUT /foods", "POST PUT DELETE /menus/*"],
    never_changes: [([subscriber], menus_and_limits)],
  }
}

// This finds each route by itself, and fails if one subscriber can see or change another's data.
test "each route keeps subscribers apart" {
  set_time_limit(5m)
  access_test.run(
    with_server,
    set_up_subscriber,
    [:shared("/foods"), :shared("/menus/*"), :shared_input("POST /weeks", "menu_id")],
    read_rows: test_db.rows,
  )
}

// Runs a scene with Ann, a published menu's id, and one of each other kind of caller.
fn with_outsiders(scene: fn(TestClient, Int, [TestClient])) {
  (pat, ann, bo) = (add_planner(), add_account("ann", :subscriber), add_account("bo", :subscriber))
  menu_id = publish(pat)
  _ = add_week(bo, menu_id)
  _ = pat.put(add_draft(pat), roast_week_json)  // The outsiders copy this request.
  scene(ann, menu_id, [bo, pat, admin(), anonymous()])
}

test "nobody else can tell that Ann has a week" {
  set_time_limit(5m)
  two_worlds.run(with_server, worlds => with_outsiders((ann, menu_id, outsiders) => {
    _ = worlds.secretly(owner: ann, outsiders, () => begin_week(ann, menu_id))
    for outsider in outsiders { _ = begin_week(outsider, menu_id, next_monday) }
  }))
}

test "nobody else can tell what Ann has done with her week, even by repeating her request" {
  set_time_limit(5m)
  two_worlds.run(with_server, worlds => with_outsiders((ann, menu_id, outsiders) => {
    (week, keyed) = (add_week(ann, menu_id), ann.with_header("idempotency-key", "k"))
    _ = worlds.secretly_either(
      owner: ann,
      outsiders,
      () => accept(ann, week, skip(keyed, week, "monday"), "shopping"),
      () => {
        _ = report_chicken(ann, week, `"set_aside": 350`)
        move(keyed, week, "Risotto", "friday")
      },
    )

    for outsider in outsiders {
      _ = skip(outsider.with_header("idempotency-key", "k"), week, "monday")
    }
  }))
}

test "no generated request panics or gets a 500" (seed: request_search.Seed) {
  set_time_limit(5m)
  request_search.run(with_server, seed, set_up_subscriber)
}
