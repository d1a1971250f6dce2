// Drafting, checking and publishing menus.
import keys
import random
import tasks
import server/scenarios { kill, start }
import ../main { with_server }
import ./readers { items, losses }
import ./requests {
  add_account, add_draft, add_planner, admin, begin_week, publish, roast_week_json, set_limits,
  test_keys,
}
import ./setups { publish_random_menu, subscribe, taco_form, with_chicken_in_the_risotto }

with scenarios
with Keys, KeyChecks = test_keys()

test "a draft is saved, replaced and deleted" {
  with_server(() => {
    pat = add_planner()
    menu = add_draft(pat)
    expect pat.put(menu, roast_week_json.replace("750", `600, "reheated": false`)).status() == 200

    kill()
    start([])
    expect pat.get(menu).json_at("dinners.2.takes")
      == `[{"food":"broth","from":"Soup","grams":600,"reheated":false}]`
    expect pat.get("/menus").json_at("items")
      == `[{"id":1,"name":"Roast week","status":"draft","valid":true}]`
    expect pat.delete(menu).status() == 204
    expect pat.get(menu).status() == 404
  })
}

test "a bad menu is refused by its field, and leaves the draft alone" {
  with_server(() => {
    pat = add_planner()
    menu = add_draft(pat)
    before = pat.get(menu).body
    refusal = pat.put(menu, roast_week_json.replace("broth", "stock"))
    expect refusal.status() == 400 and refusal.text_at("field") == "dinners[1].sets_aside[0].food"
    expect pat.put(menu, roast_week_json.replace("750", "0")).status() == 400
    expect pat.put(menu, `{"name":"Fast","dinners":[]}`).status() == 400
    expect pat.get(menu).body == before
  })
}

test "subscribers neither see nor change a draft" {
  with_server(() => {
    (menu, ann) = (add_draft(add_planner()), add_account("ann", :subscriber))
    expect ann.get(menu).status() == 404 and ann.get("/menus").int_at("items.size") == 0
    expect ann.post("/menus", roast_week_json).status() == 403
    expect ann.put(menu, roast_week_json).status() == 403 and ann.delete(menu).status() == 403
  })
}

test "a check follows the roast through the broth and into the risotto" {
  with_server(() => {
    pat = add_planner()
    menu = add_draft(pat)
    passed = pat.get("{menu}/check")
    expect passed.json_at("valid") == "true" and passed.json_at("losses") == "[]"
    expect passed.json_at("meals.2.takes.0.history")
      == `{"age_days":3,"reheats":2,"days_left":0,"reheats_left":0}`

    _ = set_limits(pat, "chicken", 2, 2)
    stale = pat.get("{menu}/check")
    expect stale.json_at("valid") == "false" and stale.int_at("losses.size") == 1
    expect stale.text_at("losses.0.dinner") == "Risotto"
      and stale.text_at("losses.0.reason") == "too_old"
    expect stale.text_at("losses.0.detail")
      == "The chicken would be 3 days old, and its limit is 2."

    _ = set_limits(pat, "chicken", 3, 1)
    expect pat.get("{menu}/check").text_at("losses.0.detail")
      == "The chicken would be reheated 2 times, and its limit is 1."
    expect pat.post("{menu}/publish", "").text_at("code") == "invalid_menu"
  })
}

test "a menu that takes more than it sets aside can't be published" {
  with_server(() => {
    pat = add_planner()
    menu = add_draft(pat, roast_week_json.replace("400", "501"))
    expect pat.get("{menu}/check").json_at("shortages")
      == `[{"dinner":"Roast","food":"chicken","grams_set_aside":500,"grams_taken":501}]`
    expect pat.post("{menu}/publish", "").text_at("code") == "invalid_menu"
  })
}

test "a published menu never changes, and is seen until it's withdrawn" {
  with_server(() => {
    (pat, ann) = (add_planner(), add_account("ann", :subscriber))
    menu = add_draft(pat)
    expect pat.post("{menu}/withdraw", "").text_at("code") == "not_published"
    expect ann.post("{menu}/publish", "").status() == 403
    expect pat.post("{menu}/publish", "").text_at("status") == "published"
    expect pat.put(menu, roast_week_json).text_at("code") == "not_a_draft"
    expect ann.get(menu).status() == 200 and ann.post("{menu}/withdraw", "").status() == 403

    expect pat.post("{menu}/withdraw", "").text_at("status") == "withdrawn"
    expect pat.delete(menu).text_at("code") == "not_a_draft"
    expect ann.get(menu).status() == 404 and ann.get("{menu}/check").status() == 404
  })
}

test "a withdrawn menu is published again only if it's still valid" {
  with_server(() => {
    (ann, _) = subscribe(taco_form(), "2035-01-01")
    _ = admin().post("/menus/1/withdraw", "")
    _ = set_limits(admin(), "chicken", 2, 2)
    refusal = admin().post("/menus/1/publish", "")
    expect refusal.status() == 409 and refusal.text_at("code") == "invalid_menu"
    expect admin().get("/menus/1").text_at("status") == "withdrawn"

    _ = set_limits(admin(), "chicken", 3, 2)
    expect admin().post("/menus/1/publish", "").status() == 200
    expect begin_week(ann, 1, "2035-01-08").status() == 201
  })
}

test "the list shows each caller that a limit broke a menu, which can still be begun" {
  with_server(() => {
    (pat, ann) = (add_planner(), add_account("ann", :subscriber))
    menu_id = publish(pat)
    for (keep_days, is_valid) in [(3, true), (2, false), (3, true)] {
      _ = set_limits(pat, "chicken", keep_days, 2)
      for caller in [pat, ann, admin()] {
        list = caller.get("/menus")
        expect list.json_at("items.0.valid") == "{is_valid}"
        expect list.text_at("items.0.status") == "published"
      }

      if not is_valid {
        begun = begin_week(ann, menu_id)
        expect losses(begun) == "Risotto broth too_old"
        expect items(begun) == "750 broth thursday Risotto false"
      }
    }
  })
}

test "each page of the list agrees with its menus' checks" {
  var rng = random.new(6)
  with_server(() => {
    pat = add_planner()
    _ = add_draft(pat, with_chicken_in_the_risotto(101))
    _ = add_draft(pat, `{"name":"Plain","dinners":[{"name":"Toast","night":"monday"}]}`)
    _ = pat.post("/menus/{publish(pat)}/withdraw", "")
    for _ in 0..9 { _ = publish_random_menu(edit rng) }

    first = pat.get("/menus?limit=6")
    pages = [first, pat.get("/menus?after={first.text_at("next")}")]
    shown = pages.flat_map(page => List.filled_by(6, at => page.json_at("items.{at}.valid")))
    expect shown[..3] == ["false", "true", "true"]
    expect shown == List.filled_by(12, at => pat.get("/menus/{at + 1}/check").json_at("valid"))
  })
}

test "an edit that races with publishing can't slip past the check" {
  with_server(() => {
    pat = add_planner()
    menu = add_draft(pat)
    statuses = tasks.map_index(2, i => {
      if i == 0 {
        return pat.put(menu, roast_week_json.replace("400", "501")).status()
      }

      pat.post("{menu}/publish", "").status()
    })

    expect statuses.sorted() == [200, 409]
    is_published = pat.get(menu).text_at("status") == "published"
    expect pat.get("{menu}/check").json_at("valid") == "{is_published}"
  })
}

test "a menu that shares a portion to its last gram is published and cooked" {
  with_server(() => {
    pat = add_planner()
    expect pat.post("{add_draft(pat, with_chicken_in_the_risotto(101))}/publish", "").status()
      == 409

    published = pat.post("{add_draft(pat, with_chicken_in_the_risotto(100))}/publish", "")
    expect begin_week(pat, published.int_at("id")).status() == 201
  })
}
