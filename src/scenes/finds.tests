// Food that turns up after a dinner's night has passed.
import keys
import sql
import server/scenarios { TestClient }
import ../main { with_server }
import ./readers { in_fridge, items, losses, purchases, shortfalls }
import ./requests { accept, move, report_chicken, report_on, skip, test_keys }
import ./setups { pass_time, rule_broken_by, subscribe, taco_form }

with scenarios
with Keys, KeyChecks = test_keys()

// Returns a subscriber, and the path of their taco week. It's Tuesday, and she has reported that
// the roast set aside that many grams.
fn run_short_on_tuesday(set_aside: Int) -> (TestClient, Text) {
  (ann, week) = subscribe(taco_form())
  pass_time(24h)
  expect report_chicken(ann, week, "\"set_aside\": {set_aside}").status() == 200
  (ann, week)
}

test "chicken that turns up after the soup's night goes to the tacos, and makes no broth" {
  with_server(() => {
    (ann, week) = run_short_on_tuesday(set_aside: 0)
    pass_time(24h)
    shown = report_chicken(ann, week, `"set_aside": 300`)
    expect in_fridge(shown) == "chicken 300/0/0/0/300/0" and ann.get(week).body == shown.body
    expect losses(shown) == "Soup chicken not_enough, Risotto broth source_lacks_ingredient"
    expect shown.int_at("losses.0.grams_short") == 400
    expect items(shown) == "750 broth thursday Risotto false"
    expect report_chicken(ann, week, `"set_aside": 0`).status() == 200
  })
}

test "a dinner that has passed stays as short as it was, after a find and a top-up" {
  with_server(() => {
    (ann, week) = run_short_on_tuesday(set_aside: 100)
    pass_time(24h)
    shown = report_chicken(ann, week, `"set_aside": 300`)
    expect in_fridge(shown) == "chicken 300/0/0/100/200/0, broth 900/0/0/0/750/150"
    expect shortfalls(shown) == "Soup not_enough 300, Tacos not_enough 100"
    expect items(shown) == "100 chicken wednesday Tacos true"

    mended = accept(ann, week, shown, "shopping")
    expect in_fridge(mended) == "chicken 300/100/0/100/300/0, broth 900/0/0/0/750/150"
    expect shortfalls(mended) == "Soup not_enough 300"
    expect purchases(mended) == "100 chicken wednesday Tacos true"
  })
}

test "skipping a passed night gives a later one only what was there by its own night" {
  with_server(() => {
    (ann, week) = run_short_on_tuesday(set_aside: 100)
    pass_time(48h)
    shown = report_chicken(ann, week, `"set_aside": 400`)
    expect in_fridge(shown) == "chicken 400/0/0/100/0/300, broth 900/0/0/0/750/150"
    expect shortfalls(shown) == "Soup not_enough 300, Tacos not_enough 300"

    skipped = skip(ann, week, "tuesday")
    expect in_fridge(skipped) == "chicken 400/0/0/100/0/300"
    expect skipped.text_at("losses.0.dinner") == "Tacos"
      and skipped.int_at("losses.0.grams_short") == 200
  })
}

test "a find misses tonight's dinner once that's cooked, but not one that takes its place" {
  with_server(() => {
    (ann, week) = run_short_on_tuesday(set_aside: 100)
    _ = report_on(ann, week, "Soup", "broth", `"removed": 0`)
    expect shortfalls(report_chicken(ann, week, `"set_aside": 700`)) == "Soup not_enough 300"

    _ = skip(ann, week, "tuesday")
    expect losses(move(ann, week, "Soup", "tuesday")) == ""
  })
}

// A line's own grams are shared out first, so the find counts as the soup's.
test "after a find, purchases may show a top-up that a passed dinner has already eaten" {
  with_server(() => {
    (ann, week) = subscribe(taco_form())
    _ = skip(ann, week, "wednesday")
    _ = accept(ann, week, report_chicken(ann, week, `"set_aside": 100`), "shopping")

    pass_time(48h)
    _ = report_chicken(ann, week, `"set_aside": 400`)
    shown = move(ann, week, "Tacos", "wednesday")
    expect losses(shown) == ""
    expect in_fridge(shown) == "chicken 400/300/0/400/300/0, broth 900/0/0/0/750/150"
    expect purchases(shown) == "300 chicken wednesday Tacos true"
  })
}

test "a saved week opens with the grams and the offer that it had, and then holds back a find" {
  // It was reported on Wednesday, and the soup got it all.
  saved: Sql = """
    update week set stock = '[[0, \{"set_aside": 300, "topped_up": 0, "removed": 0}]]'
    """
  with_server(() => {
    (ann, week) = subscribe(taco_form())
    pass_time(48h)
    expect rule_broken_by(saved) is none

    opened = ann.get(week)
    expect in_fridge(opened) == "chicken 300/0/0/300/0/0, broth 900/0/0/0/750/150"
    expect opened.text_at("offers.shopping.id") == "064b0404485ccc9b"
    expect in_fridge(report_chicken(ann, week, `"set_aside": 400`))
      == "chicken 400/0/0/300/100/0, broth 900/0/0/0/750/150"
  })
}
