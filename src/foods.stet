// Planners record how long the company allows each food to be kept, and how often reheated.
import json { Json }
import sql { Row }
import server/db { Page, Tx }
import server/http
import server/owned
import server/verbs { Verbs }
import ./access { Planner, Subscriber }
import ./kitchen/menu { Limit, Limits }
import ./names { Name }

pub fn add_routes(edit router: http.Router<Text>) {
  router.read("GET /foods", list_foods)
  router.change("PUT /foods", set_limits)
}

data Food is Json, Row { name: Name, keep_days: Limit, max_reheats: Limit }

fn list_foods(_: Subscriber, paging: owned.Wanted<100>) -> Page<Food> {
  db.page<Food>(access.foods(), "name", paging.page())
}

// Menus and weeks keep no copy of the limits, so new ones apply to them all at once.
fn set_limits(planner: Planner, edit tx: Tx, food: Food) {
  // A food that's already there can have new limits, whatever its name.
  if limits_of(edit tx, [Text(food.name)]).is_empty() { names.check_new("name", food.name) }

  tx.execute("""
    insert into {access.editable_foods(planner)} (name, keep_days, max_reheats)
    values ({food.name}, {food.keep_days}, {food.max_reheats})
    on conflict (name) do update
    set keep_days = excluded.keep_days, max_reheats = excluded.max_reheats
    """)
}

// The limits of those foods that have any.
pub fn limits_of(edit tx: Tx, wanted: [Text]) -> Map<Text, Limits> {
  found = tx.all<Food>("select * from {access.foods()} where name = any({wanted})")
  Map.of(
    found,
    food => (Text(food.name), Limits { keep_days: food.keep_days, max_reheats: food.max_reheats }),
  )
}
