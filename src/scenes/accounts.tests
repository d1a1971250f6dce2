// Accounts and their tokens.
import keys
import server/scenarios { anonymous }
import ../main { with_server }
import ./requests { add_account, admin, test_keys, with_token }

with scenarios
with Keys, KeyChecks = test_keys()

test "only admins hand out tokens, and a new token ends the last one" {
  with_server(() => {
    pat = add_account("pat", :planner)
    expect anonymous().post("/accounts/2/token", "").status() == 401
    expect pat.post("/accounts/2/token", "").status() == 403
    expect pat.post("/accounts", `{"name":"eve","role":"admin"}`).status() == 403
    expect admin().post("/accounts/2/token", "").status() == 201
    expect pat.post("/accounts/2/token", "").status() == 401
  })
}

test "a token for the first admin's account signs in, beside the one in the settings" {
  with_server(() => {
    issued = with_token("issued", admin().post("/accounts/1/token", "").text_at("token"))
    for client in [issued, admin()] {
      expect client.post("/accounts", `{"name":"pat","role":"planner"}`).status() == 201
    }
  })
}
