import server/db { Schema }
import server/scenarios { anonymous }
import server/test_db
import ./scenes { add_account, admin, set_limits, test_keys }

with scenarios
with Keys, KeyChecks = test_keys()

fn with_server(scene: fn()) { test_db.run(main, database.Migrations.steps, scene) }

// ## Accounts

test "only admins hand out tokens, and a new token ends the last one" {
  with_server(() => {
    pat = add_account("pat", :planner)
    expect anonymous().post("/accounts/2/token", "").status() == 401
    expect pat.post("/accounts/2/token", "").status() == 403
    expect pat.post("/accounts", `{"name":"eve","role":"admin"}`).status() == 403
    expect admin().post("/accounts/2/token", "").status() == 201
    expect pat.post("/accounts/2/token", "").status() == 401
  })
}

// ## Foods

test "planners set a food's limits, and subscribers only read them" {
  with_server(() => {
    (pat, ann) = (add_account("pat", :planner), add_account("ann", :subscriber))
    expect set_limits(pat, "rice", 2, 1).status() == 204
    expect set_limits(pat, "rice", 1, 0).status() == 204
    expect set_limits(pat, "rice", -1, 0).status() == 400
    expect set_limits(ann, "rice", 9, 9).status() == 403
    expect ann.get("/foods").json_at("items") == `[{"name":"rice","keep_days":1,"max_reheats":0}]`
  })
}
