// What a week's `purchases` say to buy, and when.
import json
import keys
import server/scenarios
import ../main { with_server }
import ../menu_form { MenuForm }
import ./readers { meals, purchases, shortfalls }
import ./requests {
  accept, begin_week, move, next_monday, report_chicken, skip, test_keys, this_monday,
}
import ./setups { buy_chicken, pass_time, subscribe, taco_form }

with scenarios
with Keys, KeyChecks = test_keys()

test "purchases show each dinner's bought food on the night that it ages from, until it's lost" {
  with_server(() => {
    (ann, week) = buy_chicken(taco_form(), this_monday)
    expect ann.get(week).json_at("purchases")
      == `[{"food":"chicken","grams":400,"night":"tuesday","dinner":"Soup","top_up":false},`
        + `{"food":"chicken","grams":300,"night":"tuesday","dinner":"Tacos","top_up":false}]`
    expect purchases(move(ann, week, "Tacos", "monday"))
      == "300 chicken monday Tacos false, 400 chicken tuesday Soup false"

    pass_time(24h)
    _ = skip(ann, week, "monday")
    expect purchases(move(ann, week, "Tacos", "wednesday"))
      == "400 chicken tuesday Soup false, 300 chicken monday Tacos false"
    expect purchases(move(ann, week, "Tacos", "friday")) == "400 chicken tuesday Soup false"

    pass_time(24h)
    expect purchases(ann.get(week)) == ""
  })
}

test "before the week begins, a purchase follows its dinner forward and back" {
  with_server(() => {
    (ann, week) = buy_chicken(taco_form(), next_monday)
    _ = move(ann, week, "Tacos", "monday")
    expect purchases(move(ann, week, "Tacos", "friday"))
      == "400 chicken tuesday Soup false, 300 chicken tuesday Tacos false"
  })
}

test "purchases show a top-up for each dinner that comes to rely on it" {
  with_server(() => {
    (ann, week) = subscribe(taco_form())
    expect ann.get(week).json_at("purchases") == "[]"
    expect begin_week(ann, 1, next_monday).json_at("purchases") == "[]"

    shown = report_chicken(ann, week, `"set_aside": 500`)
    expect purchases(shown) == ""
    expect purchases(accept(ann, week, shown, "shopping")) == "200 chicken wednesday Tacos true"

    less = report_chicken(ann, week, `"removed": 200`)
    expect purchases(less) == "100 chicken tuesday Soup true, 100 chicken wednesday Tacos true"
    expect shortfalls(less) == "Tacos not_enough 200"
    expect purchases(accept(ann, week, less, "shopping"))
      == "100 chicken tuesday Soup true, 300 chicken wednesday Tacos true"
  })
}

test "purchases show that an order has brought the shopping forward" {
  form = json.decode<MenuForm>(
    `{"name": "Two chains", "dinners": [`
      + `{"name": "Roast", "night": "monday", "sets_aside": [{"food": "chicken", "grams": 700}]},`
      + `{"name": "Pilaf", "night": "tuesday", "sets_aside": [{"food": "broth", "grams": 500}]},`
      + `{"name": "Stew", "night": "wednesday",`
      + `"takes": [{"food": "broth", "from": "Pilaf", "grams": 500}]},`
      + `{"name": "Tacos", "night": "thursday",`
      + `"takes": [{"food": "chicken", "from": "Roast", "grams": 300}]}]}`
  )

  with_server(() => {
    (ann, week) = subscribe(form, next_monday)
    expect purchases(accept(ann, week, skip(ann, week, "monday"), "shopping"))
      == "300 chicken thursday Tacos false"

    for night in ["friday", "saturday", "sunday"] { _ = skip(ann, week, night) }
    ordered = accept(ann, week, move(ann, week, "Pilaf", "wednesday"), "order")
    expect meals(ordered) == "tuesday Tacos, wednesday Pilaf, thursday Stew"
    expect purchases(ordered) == "300 chicken tuesday Tacos false"
  })
}
