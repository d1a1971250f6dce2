// Planners record how long the company allows each food to be kept, and how often reheated.
import error
import json { Json }
import sql { Row }
import server/db { Page, Tx }
import server/http
import server/owned
import server/verbs { Verbs }
import ./access { Planner, Subscriber }
import ./kitchen/menu { Limit, Limits }
import ./names { Name }
import ./refusals

pub fn add_routes(edit router: http.Router<Text>) {
  router.read("GET /foods", list_foods)
  router.with_errors(refusals.respond, group => group.change("PUT /foods", set_limits))
}

data Food is Json, Row { name: Name, keep_days: Limit, max_reheats: Limit }

fn list_foods(_: Subscriber, paging: owned.Wanted<100>) -> Page<Food> {
  db.page<Food>(access.foods(), "name", paging.page())
}

// Menus and weeks keep no copy of the limits, so new ones apply to them all at once.
fn set_limits(planner: Planner, edit tx: Tx, food: Food) {
  // A food that's already there can have new limits, whatever its name.
  if limits_of(edit tx, [Text(food.name)]).is_empty() {
    names.check_new("name", food.name)
    if find_twin(edit tx, food.name) is some(twin) { fail similar_food(twin) }
  }

  tx.execute("""
    insert into {access.editable_foods(planner)} (name, name_key, keep_days, max_reheats)
    values ({food.name}, {names.key(food.name)}, {food.keep_days}, {food.max_reheats})
    on conflict (name) do update
    set keep_days = excluded.keep_days, max_reheats = excluded.max_reheats
    """)
}

// SQL can't work out a key, so the foods that were saved without one are compared here.
fn find_twin(edit tx: Tx, name: Str) -> Text? {
  key = names.key(name)
  candidates = tx.all<Text>(
    "select name from {access.foods()} where name_key = {key} or name_key is null order by name"
  )
  candidates.first_where(other => names.key(other) == key)
}

fn similar_food(existing: Text) -> error.Error {
  logged = error.conflict("That food has another spelling.", code: "similar_food")
  shown = "That food is already listed, as \"{existing}\"."
  refusals.with_extra_field(logged, shown, "existing", existing)
}

// The limits of those foods that have any.
pub fn limits_of(edit tx: Tx, wanted: [Text]) -> Map<Text, Limits> {
  found = tx.all<Food>("select * from {access.foods()} where name = any({wanted})")
  Map.of(
    found,
    food => (Text(food.name), Limits { keep_days: food.keep_days, max_reheats: food.max_reheats }),
  )
}
