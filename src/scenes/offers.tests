// Accepting a new order or a shopping list.
import keys
import tasks
import server/scenarios
import ../main { with_server }
import ./readers { items, listed, losses, meals, no_offers }
import ./requests { accept, admin, set_limits, skip, test_keys }
import ./setups { pass_time, subscribe }

with scenarios
with Keys, KeyChecks = test_keys()

test "accepting the new order mends the week" {
  with_server(() => {
    (ann, week) = subscribe()
    shown = skip(ann, week, "monday")
    order = "tuesday Roast, wednesday Soup, thursday Risotto"
    expect listed(shown, "offers.order.nights", ["night", "dinner"]) == order
    expect accept(ann, week, shown, "order").status() == 200

    mended = ann.get(week)
    expect meals(mended) == order and losses(mended) == "" and mended.json_at("offers") == no_offers
  })
}

test "accepting the shopping list mends the week, and nothing is listed twice" {
  with_server(() => {
    (ann, week) = subscribe()
    shown = skip(ann, week, "monday")
    expect items(shown) == "400 chicken tuesday Soup false"

    mended = accept(ann, week, shown, "shopping")
    expect losses(mended) == "" and mended.text_at("meals.0.takes.0.status") == "bought"
    expect mended.int_at("meals.1.takes.0.history.age_days") == 2
    expect items(skip(ann, week, "tuesday")) == "750 broth thursday Risotto false"
  })
}

test "an order names the dinner that it drops for want of a night" {
  with_server(() => {
    (ann, week) = subscribe()
    for night in ["wednesday", "friday", "saturday", "sunday"] {
      expect skip(ann, week, night).json_at("offers") == no_offers
    }

    shown = skip(ann, week, "monday")
    expect shown.json_at("offers.order.drops") == `["Risotto"]`
    expect meals(accept(ann, week, shown, "order")) == "tuesday Roast, thursday Soup"
  })
}

test "an order is refused once a skip, a tighter limit or the date has overtaken it" {
  with_server(() => {
    (ann, week) = subscribe()
    shown = skip(ann, week, "monday")
    match each("skip", "limit", "date") {
      "skip" => _ = skip(ann, week, "wednesday")
      "limit" => _ = set_limits(admin(), "chicken", 1, 2)
      else => pass_time(48h)
    }

    expect accept(ann, week, shown, "order").text_at("code") == "stale_offer"
    expect meals(ann.get(week)) == "tuesday Soup, thursday Risotto"
  })
}

test "when both offers are accepted at once, only one is applied" {
  with_server(() => {
    (ann, week) = subscribe()
    (shown, kinds) = (skip(ann, week, "monday"), ["order", "shopping"])
    statuses = tasks.map_index(2, i => accept(ann, week, shown, kinds[i]).status())
    expect statuses.sorted() == [200, 409]
  })
}

test "a retry of an acceptance succeeds, even if a reply was lost" {
  set_time_limit(5m)
  with_server(() => {
    (ann, week) = subscribe()
    (shown, keyed) = (skip(ann, week, "monday"), ann.with_header("idempotency-key", "k"))
    _ = simulate(only: [:lost_reply], () => accept(keyed, week, shown, "order"))
    expect accept(keyed, week, shown, "order").status() == 200
    expect meals(ann.get(week)) == "tuesday Roast, wednesday Soup, thursday Risotto"
  })
}
