import ./samples { roast_week }

// The age in days and the reheatings of the broth in Thursday's risotto.
fn broth_on_thursday(menu: Menu, plan: Plan) -> (Int, Int)? {
  broth = try follow(menu, plan)[1]
  (broth.oldest.age_on(:thursday), broth.most_reheated.reheats)
}

test "Tuesday's broth is as old as Monday's roast, and has its reheating" {
  expect broth_on_thursday(roast_week(), as_planned(roast_week())) == (3, 2)
}

test "a portion that's cooked apart owes nothing to what its dinner takes" {
  var menu = roast_week()
  menu.portions[1].is_cooked_apart = true
  roast_night: Night? = each(some(Night.monday), none)
  expect broth_on_thursday(menu, Plan { nights: [roast_night, :tuesday, :thursday] }) == (2, 1)
}

test "nothing arrives below a dinner that isn't cooked first" {
  roast_night: Night? = each(some(Night.tuesday), some(Night.wednesday), none)
  expect follow(roast_week(), Plan { nights: [roast_night, :tuesday, :thursday] }) == [none, none]
}

test "bought food starts a new chain on its own night, or on its dinner's if that's earlier" {
  (bought_for, age) = each((Night.monday, 3), (Night.tuesday, 2), (Night.sunday, 2))
  plan = Plan { nights: [none, :tuesday, :thursday], bought: Map.of_pairs([(0, bought_for)]) }
  expect broth_on_thursday(roast_week(), plan) == (age, 1)
}
