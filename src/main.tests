import json
import random
import sql
import server/access_test { Customer }
import server/db { Schema }
import server/request_search
import server/scenarios { Reply, TestClient, anonymous }
import server/test_db
import server/two_worlds
import ./bought
import ./kitchen/fridge { Report, record }
import ./kitchen/menu { Night }
import ./kitchen/model
import ./kitchen/week { Week }
import ./offers
import ./report
import ./scenes/requests {
  accept, add_account, add_draft, add_planner, add_week, admin, begin_week, first_monday, move,
  next_monday, publish, report_chicken, report_on, roast_week_json, skip, test_keys,
}
import ./scenes/setups {
  pass_time, publish_random_menu, rule_broken_by, subscribe, with_chicken_in_the_risotto,
}

with scenarios
with Keys, KeyChecks = test_keys()

pub fn with_server(scene: fn()) { test_db.run(main, database.Migrations.steps, scene) }

pub fn with_rows(saved: Sql, scene: fn()) {
  test_db.run(main, database.Migrations.steps, inserts: [saved], scene)
}

// Starts the server on rows that were saved before a purchase had a night. It then runs that
// migration, and all later ones.
pub fn with_old_rows(saved: Sql, scene: fn()) {
  steps = database.Migrations.steps
  first_to_run = steps.find_where(step => {
    step.statement().with_placeholders().contains("add column bought_for")
  }) else panic("a migration is never edited")

  test_db.run(main, steps[..first_to_run], inserts: [saved], scene)
}

// ## Against a week in memory
// The claims stop at SQL, JSON and the clock. This takes the same steps with and without those.

fn expect_shown(reply: Reply, week: Week) {
  expect reply.json_at("skipped") == json.encode(Night.all.filter(night => week.skipped.has(night)))
  expect reply.json_at("meals") == json.encode(report.meals(week.menu, week.plan))
  expect reply.json_at("fridge") == json.encode(report.fridge_lines(week, first_monday))
  expect reply.json_at("purchases") == json.encode(bought.purchases(week))
  expect reply.json_at("losses") == json.encode(report.losses(week.menu, week.plan))
  expect reply.json_at("offers") == json.encode(offers.for_week(week))
}

// Those in the fridge that a coming dinner takes from, since a report there can leave it short.
fn portions_to_report(week: Week) -> List<Size> {
  model.fridge(week).filter(tub => tub.reserved > 0).map(tub => tub.portion)
}

type Step = skip | move | accept | next_day | report

const usual_steps: List<Step> = [:skip, :skip, :move, :move, :move, :accept, :accept, :next_day]

const fridge_steps: List<Step> =
  usual_steps + [:report, :report, :report, :report, :accept, :accept]

test "a saved week goes just as one in memory does" {
  set_time_limit(5m)
  steps = each(usual_steps, fridge_steps)
  var rng = random.new(4), accepted = 0, topped_up = 0
  for _ in 0..12 {
    with_server(() => {
      (menu_id, menu) = publish_random_menu(edit rng)
      ann = add_account("ann", :subscriber)

      // It's still Sunday in Honolulu.
      path = "/weeks/{begin_week(ann, menu_id, time_zone: "Pacific/Honolulu").int_at("id")}"
      var week = Week.begin(menu, today: -1), offered: List<Text> = ["never offered"]
      for _ in 0..25 {
        night = Night.all[rng.below(7)]
        match steps[rng.below(steps.size)] {
          :skip => {
            week.skip(night)
            expect_shown(skip(ann, path, night.name), week)
          }
          :move => {
            dinner = rng.below(menu.dinners.size)
            reply = move(ann, path, menu.dinners[dinner].name, night.name)
            {
              week.move(dinner, night)
              expect_shown(reply, week)
            } catch refusal {
              expect reply.text_at("code") == refusal.name
            }
          }
          :accept => {
            recent = offered.last_items(3)
            id = recent[rng.below(recent.size)]
            reply = ann.post("{path}/accept", json.object().text("offer", id).finish())
            {
              offers.accept(edit week, id)
              expect_shown(reply, week)
              expect model.feeds_everyone(week, week.plan)
              accepted += 1
              if week.plan.stock.any((_, stock) => stock.topped_up > 0) { topped_up += 1 }
            } catch _ {
              expect reply.text_at("code") == "stale_offer"
            }
          }
          :report => {
            at = rng.choice(portions_to_report(week)) else rng.below(menu.portions.size)
            (dinner, food) = (menu.dinners[menu.portions[at].dinner].name, menu.portions[at].food)
            (set_aside, removed) = (rng.below(6), rng.below(2))
            reply = report_on(
              ann,
              path,
              dinner,
              food,
              "\"set_aside\": {set_aside}, \"removed\": {removed}",
            )
            {
              record(edit week, at, Report { set_aside, removed })
              expect_shown(reply, week)
            } catch refusal {
              expect reply.text_at("code")
                == if refusal is :overdrawn(_) { "overdrawn" } else { "not_in_fridge" }
            }
          }
          :next_day => {
            pass_time(24h)
            week = Week.resume(menu, week.plan, week.skipped, week.pinned, week.today + 1)
          }
        }

        shown = ann.get(path)
        expect_shown(shown, week)
        for kind in ["order", "shopping"] {
          if shown.json_at("offers.{kind}") != "null" {
            offered.push(shown.text_at("offers.{kind}.id"))
          }
        }
      }
    })
  }

  expect accepted >= 12  // The weeks are ones that need mending.
  expect (topped_up > 0) == steps.has(:report)
}

// ## The database's own rules

test "the database refuses each way around a published menu's grams" {
  with_server(() => {
    // Menu 1 has a week, menu 2 is withdrawn, and menu 3 is a draft that's a gram short.
    (ann, week) = subscribe()
    _ = admin().post("/menus/{publish(admin())}/withdraw", "")
    _ = add_draft(admin(), with_chicken_in_the_risotto(101))
    before = ann.get(week).body

    attempts: List<(Sql, Text)> = [
      ("update menu set status = 'published' where id = 3", "published_portion_is_enough"),
      ("update menu set status = 'withdrawn' where id = 3", "published_portion_is_enough"),
      ("update week set menu_id = 3", "week_keeps_its_menu"),
      (
        "insert into week values (9, 1, 3, '2027-03-01', 'UTC', array['monday'])",
        "week_is_not_of_a_draft",
      ),
      ("update menu set status = 'draft' where id = 1", "published_menu_is_final"),
      ("update menu set name = 'Other' where id = 2", "published_menu_is_final"),
      ("delete from menu where id = 2", "only_a_draft_is_deleted"),
      ("insert into dinner values (1, 3, 'Pie', 'sunday')", "dinner_is_added_to_a_draft"),
      ("update dinner set night = 'sunday' where position = 0", "dinner_is_never_updated"),
      ("delete from dinner where menu_id = 1", "dinner_is_deleted_from_a_draft"),
      ("insert into portion values (1, 2, 2, 'broth', 1, false)", "portion_is_added_to_a_draft"),
      ("update portion set grams = grams - 1 where menu_id = 1", "portion_is_never_updated"),
      ("delete from portion where menu_id = 2", "portion_is_deleted_from_a_draft"),
      ("insert into draw values (2, 2, 2, 0, 1, false)", "draw_is_added_to_a_draft"),
      ("update draw set grams = grams + 1 where menu_id = 1", "draw_is_never_updated"),
      ("delete from draw where menu_id = 1", "draw_is_deleted_from_a_draft"),
    ]

    for (statement, rule) in attempts { expect rule_broken_by(statement) == rule }
    expect ann.get(week).body == before
  })
}

test "the database refuses a purchase that has no night" {
  with_server(() => {
    _ = subscribe()
    expect rule_broken_by("update week set bought = array[0]") == "purchase_has_its_night"
  })
}

// ## Every route

const menus_and_limits: Sql = """
  select food::text from food union all select menu::text from menu
  union all select dinner::text from dinner union all select portion::text from portion
  union all select draw::text from draw order by 1
  """

fn set_up_subscriber(name: Str) -> Customer {
  (pat, subscriber) = (add_planner(), add_account(name, :subscriber))
  menu_id = publish(pat)
  _ = pat.delete(add_draft(pat))
  _ = pat.put(add_draft(pat), with_chicken_in_the_risotto(100))

  // Nobody could guess an offer's id. So two weeks get the same offer, and one is left open for a
  // copy of the other's acceptance.
  for starts_on in [next_monday, "2035-01-01"] {
    week = add_week(subscriber, menu_id, starts_on)
    _ = move(subscriber, week, "Risotto", "friday")
    shown = skip(subscriber, week, "monday")
    if starts_on == next_monday {
      expect accept(subscriber, week, shown, "order").status() == 200
    }
  }

  // Only a week that has begun has anything in its fridge.
  begun = add_week(subscriber, menu_id)
  expect report_chicken(subscriber, begun, `"set_aside": 350, "removed": 20`).status() == 200

  _ = subscriber.get("/weeks?after={subscriber.get("/weeks?limit=1").text_at("next")}")
  Customer {
    people: [subscriber],
    staff: [admin(), pat],
    staff_only: ["/accounts/*", "PUT /foods", "POST PUT DELETE /menus/*"],
    never_changes: [([subscriber], menus_and_limits)],
  }
}

// This finds each route by itself, and fails if one subscriber can see or change another's data.
test "each route keeps subscribers apart" {
  set_time_limit(5m)
  access_test.run(
    with_server,
    set_up_subscriber,
    [:shared("/foods"), :shared("/menus/*"), :shared_input("POST /weeks", "menu_id")],
    read_rows: test_db.rows,
  )
}

// Runs a scene with Ann, a published menu's id, and one of each other kind of caller.
fn with_outsiders(scene: fn(TestClient, Int, [TestClient])) {
  (pat, ann, bo) = (add_planner(), add_account("ann", :subscriber), add_account("bo", :subscriber))
  menu_id = publish(pat)
  _ = add_week(bo, menu_id)
  _ = pat.put(add_draft(pat), roast_week_json)  // The outsiders copy this request.
  scene(ann, menu_id, [bo, pat, admin(), anonymous()])
}

test "nobody else can tell that Ann has a week" {
  set_time_limit(5m)
  two_worlds.run(with_server, worlds => with_outsiders((ann, menu_id, outsiders) => {
    _ = worlds.secretly(owner: ann, outsiders, () => begin_week(ann, menu_id))
    for outsider in outsiders { _ = begin_week(outsider, menu_id, next_monday) }
  }))
}

test "nobody else can tell what Ann has done with her week, even by repeating her request" {
  set_time_limit(5m)
  two_worlds.run(with_server, worlds => with_outsiders((ann, menu_id, outsiders) => {
    (week, keyed) = (add_week(ann, menu_id), ann.with_header("idempotency-key", "k"))
    _ = worlds.secretly_either(
      owner: ann,
      outsiders,
      () => accept(ann, week, skip(keyed, week, "monday"), "shopping"),
      () => {
        _ = report_chicken(ann, week, `"set_aside": 350`)
        move(keyed, week, "Risotto", "friday")
      },
    )

    for outsider in outsiders {
      _ = skip(outsider.with_header("idempotency-key", "k"), week, "monday")
    }
  }))
}

test "no generated request panics or gets a 500" (seed: request_search.Seed) {
  set_time_limit(5m)
  request_search.run(with_server, seed, set_up_subscriber)
}
