import server/db { Schema }
import server/scenarios { anonymous, kill, start }
import server/test_db
import ./scenes {
  add_account, add_draft, add_planner, admin, roast_week_json, set_limits, test_keys,
}

with scenarios
with Keys, KeyChecks = test_keys()

fn with_server(scene: fn()) { test_db.run(main, database.Migrations.steps, scene) }

// ## Accounts

test "only admins hand out tokens, and a new token ends the last one" {
  with_server(() => {
    pat = add_account("pat", :planner)
    expect anonymous().post("/accounts/2/token", "").status() == 401
    expect pat.post("/accounts/2/token", "").status() == 403
    expect pat.post("/accounts", `{"name":"eve","role":"admin"}`).status() == 403
    expect admin().post("/accounts/2/token", "").status() == 201
    expect pat.post("/accounts/2/token", "").status() == 401
  })
}

// ## Foods

test "planners set a food's limits, and subscribers only read them" {
  with_server(() => {
    (pat, ann) = (add_account("pat", :planner), add_account("ann", :subscriber))
    expect set_limits(pat, "rice", 2, 1).status() == 204
    expect set_limits(pat, "rice", 1, 0).status() == 204
    expect set_limits(pat, "rice", -1, 0).status() == 400
    expect set_limits(ann, "rice", 9, 9).status() == 403
    expect ann.get("/foods").json_at("items") == `[{"name":"rice","keep_days":1,"max_reheats":0}]`
  })
}

// ## Menus

test "a draft is saved, replaced and deleted" {
  with_server(() => {
    pat = add_planner()
    menu = add_draft(pat)
    expect pat.put(menu, roast_week_json.replace("750", `600, "reheated": false`)).status() == 200

    kill()
    start([])
    expect pat.get(menu).json_at("dinners.2.takes")
      == `[{"food":"broth","from":"Soup","grams":600,"reheated":false}]`
    expect pat.get("/menus").json_at("items") == `[{"id":1,"name":"Roast week","status":"draft"}]`
    expect pat.delete(menu).status() == 204
    expect pat.get(menu).status() == 404
  })
}

test "a bad menu is refused by its field, and leaves the draft alone" {
  with_server(() => {
    pat = add_planner()
    menu = add_draft(pat)
    before = pat.get(menu).body
    refusal = pat.put(menu, roast_week_json.replace("broth", "stock"))
    expect refusal.status() == 400 and refusal.text_at("field") == "dinners[1].sets_aside[0].food"
    expect pat.put(menu, roast_week_json.replace("750", "0")).status() == 400
    expect pat.put(menu, `{"name":"Fast","dinners":[]}`).status() == 400
    expect pat.get(menu).body == before
  })
}

test "subscribers neither see nor change a draft" {
  with_server(() => {
    (menu, ann) = (add_draft(add_planner()), add_account("ann", :subscriber))
    expect ann.get(menu).status() == 404 and ann.get("/menus").int_at("items.size") == 0
    expect ann.post("/menus", roast_week_json).status() == 403
    expect ann.put(menu, roast_week_json).status() == 403 and ann.delete(menu).status() == 403
  })
}
