// The requests that scenes send. A scene is a test that runs the real server beside an empty
// database, on a simulated network and clock. That starts on `this_monday`, just after 09:00 UTC.
import json
import keys { FakeKeys }
import time { Date }
import server/scenarios { Reply, TestClient, as_user }
import ../access { Role }

pub const first_monday = Date { year: 2027, month: 3, day: 1 }

// That day and the next Monday, as a request gives them.
pub const this_monday: Str = "2027-03-01"
pub const next_monday: Str = "2027-03-08"

const admin_token: Str = "the admin's token for tests"

// The test database accepts any client, so its password is empty.
pub fn test_keys() -> FakeKeys {
  FakeKeys.with_keys([("DATABASE_URL", "".bytes), ("ADMIN_TOKEN", admin_token.bytes)])
}

pub fn with_token(name: Str, token: Str) -> TestClient {
  as_user(name).with_header("authorization", "Bearer {token}")
}

pub fn admin() -> TestClient { with_token("admin", admin_token) }

pub fn add_account(name: Str, role: Role) -> TestClient {
  body = json.object().text("name", name).text("role", role.name).finish()
  id = admin().post("/accounts", body).int_at("id")
  with_token(name, admin().post("/accounts/{id}/token", "").text_at("token"))
}

pub fn set_limits(planner: TestClient, food: Str, keep_days: Int, max_reheats: Int) -> Reply {
  planner.put(
    "/foods",
    json.object()
      .text("name", food)
      .int("keep_days", keep_days)
      .int("max_reheats", max_reheats)
      .finish(),
  )
}

// The same menu as `roast_week` in kitchen/samples.tests.
pub const roast_week_json: Str = embed "../../examples/roast-week.json"

// Adds a planner, who sets limits that are just enough for the roast week.
pub fn add_planner() -> TestClient {
  pat = add_account("pat", :planner)
  expect set_limits(pat, "chicken", 3, 2).status() == 204
  expect set_limits(pat, "broth", 4, 2).status() == 204
  pat
}

// Returns the new menu's path.
pub fn add_draft(planner: TestClient, form: Str = roast_week_json) -> Text {
  "/menus/{planner.post("/menus", form).int_at("id")}"
}

// Returns the new menu's id.
pub fn publish(planner: TestClient, form: Str = roast_week_json) -> Int {
  planner.post("{add_draft(planner, form)}/publish", "").int_at("id")
}

pub fn begin_week(
  client: TestClient,
  menu_id: Int,
  starts_on: Str = this_monday,
  time_zone: Str = "UTC",
) -> Reply {
  body = json.object().int("menu_id", menu_id).text("starts_on", starts_on)
  client.post("/weeks", body.text("time_zone", time_zone).finish())
}

// Returns the new week's path.
pub fn add_week(client: TestClient, menu_id: Int, starts_on: Str = this_monday) -> Text {
  "/weeks/{begin_week(client, menu_id, starts_on).int_at("id")}"
}

pub fn skip(client: TestClient, week: Str, night: Str) -> Reply {
  client.post("{week}/skip", json.object().text("night", night).finish())
}

pub fn move(client: TestClient, week: Str, dinner: Str, to: Str) -> Reply {
  client.post("{week}/move", json.object().text("dinner", dinner).text("to", to).finish())
}

// `figures` is the rest of the body, as in `"removed": 20`.
pub fn report_on(client: TestClient, week: Str, dinner: Str, food: Str, figures: Str) -> Reply {
  client.post(
    "{week}/fridge",
    `{"dinner": "` + dinner + `", "food": "` + food + `", ` + figures + "}",
  )
}

pub fn report_chicken(client: TestClient, week: Str, figures: Str) -> Reply {
  report_on(client, week, "Roast", "chicken", figures)
}

// Accepts the "order" or the "shopping" that a reply offered.
pub fn accept(client: TestClient, week: Str, shown: Reply, kind: Str) -> Reply {
  offer = shown.text_at("offers.{kind}.id")
  client.post("{week}/accept", json.object().text("offer", offer).finish())
}
