import ./kitchen/samples { roast_week }
import ./scenes/requests { roast_week_json }

fn resolved(text: Str) -> Menu {
  limits = Map.of(roast_week().portions, portion => (copy portion.food, portion.limits))
  json.decode<MenuForm>(text).resolve(limits)
}

// The field that's refused once `from` is replaced by `to` in the sample.
fn refused_field(from: Str, to: Str) -> Text? {
  _ = resolved(roast_week_json.replace(from, to)) catch error.Error(e) { return error.field_of(e) }
  none
}

test "names become positions" { expect resolved(roast_week_json) == roast_week() }

test "a menu is written back as it was read" {
  text = roast_week_json
    .replace("900", each("900", `900, "cooked_apart": true`))
    .replace("750", each("750", `750, "reheated": false`))
  expect dinner_forms(resolved(text)) == json.decode<MenuForm>(text).dinners
}

test "a name that stands for nothing is refused" {
  expect refused_field("broth", "stock") == "dinners[1].sets_aside[0].food"
  expect refused_field(`"from": "Soup"`, `"from": "Stew"`) == "dinners[2].takes[0].from"
  expect refused_field(`"from": "Soup"`, `"from": "Roast"`) == "dinners[2].takes[0].food"
}

test "a name or a night that's used twice is refused" {
  expect refused_field("Risotto", "Soup") == "dinners[2].name"
  expect refused_field("thursday", "monday") == "dinners[2].night"
  expect refused_field("900", `900}, {"food": "broth", "grams": 1`)
    == "dinners[1].sets_aside[1].food"
}
