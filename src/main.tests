// Starts the real server for a scene, and tries every route at once. Each topic's scenes have a
// file in scenes/, and share the helpers in its requests.tests, readers.tests and setups.tests.
import sql
import server/access_test { Customer }
import server/db { Schema }
import server/request_search
import server/scenarios { TestClient, anonymous }
import server/test_db
import server/two_worlds
import ./scenes/requests {
  accept, add_account, add_draft, add_planner, add_week, admin, begin_week, move, next_monday,
  publish, report_chicken, roast_week_json, skip, test_keys,
}
import ./scenes/setups { with_chicken_in_the_risotto }

with scenarios
with Keys, KeyChecks = test_keys()

pub fn with_server(scene: fn()) { test_db.run(main, database.Migrations.steps, scene) }

pub fn with_rows(saved: Sql, scene: fn()) {
  test_db.run(main, database.Migrations.steps, inserts: [saved], scene)
}

// Starts the server on rows that were saved before a purchase had a night. It then runs that
// migration, and all later ones.
pub fn with_old_rows(saved: Sql, scene: fn()) {
  steps = database.Migrations.steps
  first_to_run = steps.find_where(step => {
    step.statement().with_placeholders().contains("add column bought_for")
  }) else panic("a migration is never edited")

  test_db.run(main, steps[..first_to_run], inserts: [saved], scene)
}

// ## Every route

const menus_and_limits: Sql = """
  select food::text from food union all select menu::text from menu
  union all select dinner::text from dinner union all select portion::text from portion
  union all select draw::text from draw order by 1
  """

fn set_up_subscriber(name: Str) -> Customer {
  (pat, subscriber) = (add_planner(), add_account(name, :subscriber))
  menu_id = publish(pat)
  _ = pat.delete(add_draft(pat))
  _ = pat.put(add_draft(pat), with_chicken_in_the_risotto(100))

  // Nobody could guess an offer's id. So two weeks get the same offer, and one is left open for a
  // copy of the other's acceptance.
  for starts_on in [next_monday, "2035-01-01"] {
    week = add_week(subscriber, menu_id, starts_on)
    _ = move(subscriber, week, "Risotto", "friday")
    shown = skip(subscriber, week, "monday")
    if starts_on == next_monday {
      expect accept(subscriber, week, shown, "order").status() == 200
    }
  }

  // Only a week that has begun has anything in its fridge.
  begun = add_week(subscriber, menu_id)
  expect report_chicken(subscriber, begun, `"set_aside": 350, "removed": 20`).status() == 200

  _ = subscriber.get("/weeks?after={subscriber.get("/weeks?limit=1").text_at("next")}")
  Customer {
    people: [subscriber],
    staff: [admin(), pat],
    staff_only: ["/accounts/*", "PUT /foods", "POST PUT DELETE /menus/*"],
    never_changes: [([subscriber], menus_and_limits)],
  }
}

// This finds each route by itself, and fails if one subscriber can see or change another's data.
test "each route keeps subscribers apart" {
  set_time_limit(5m)
  access_test.run(
    with_server,
    set_up_subscriber,
    [:shared("/foods"), :shared("/menus/*"), :shared_input("POST /weeks", "menu_id")],
    read_rows: test_db.rows,
  )
}

// Runs a scene with Ann, a published menu's id, and one of each other kind of caller.
fn with_outsiders(scene: fn(TestClient, Int, [TestClient])) {
  (pat, ann, bo) = (add_planner(), add_account("ann", :subscriber), add_account("bo", :subscriber))
  menu_id = publish(pat)
  _ = add_week(bo, menu_id)
  _ = pat.put(add_draft(pat), roast_week_json)  // The outsiders copy this request.
  scene(ann, menu_id, [bo, pat, admin(), anonymous()])
}

test "nobody else can tell that Ann has a week" {
  set_time_limit(5m)
  two_worlds.run(with_server, worlds => with_outsiders((ann, menu_id, outsiders) => {
    _ = worlds.secretly(owner: ann, outsiders, () => begin_week(ann, menu_id))
    for outsider in outsiders { _ = begin_week(outsider, menu_id, next_monday) }
  }))
}

test "nobody else can tell what Ann has done with her week, even by repeating her request" {
  set_time_limit(5m)
  two_worlds.run(with_server, worlds => with_outsiders((ann, menu_id, outsiders) => {
    (week, keyed) = (add_week(ann, menu_id), ann.with_header("idempotency-key", "k"))
    _ = worlds.secretly_either(
      owner: ann,
      outsiders,
      () => accept(ann, week, skip(keyed, week, "monday"), "shopping"),
      () => {
        _ = report_chicken(ann, week, `"set_aside": 350`)
        move(keyed, week, "Risotto", "friday")
      },
    )

    for outsider in outsiders {
      _ = skip(outsider.with_header("idempotency-key", "k"), week, "monday")
    }
  }))
}

test "no generated request panics or gets a 500" (seed: request_search.Seed) {
  set_time_limit(5m)
  request_search.run(with_server, seed, set_up_subscriber)
}
