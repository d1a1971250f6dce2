const chicken = Lot {
  portion: 0,
  limits: Limits { keep_days: 5, max_reheats: 2 },
  cooked_on: :monday,
  reheats: 1,
}

const rice = Lot {
  portion: 1,
  limits: Limits { keep_days: 1, max_reheats: 3 },
  cooked_on: :wednesday,
  reheats: 0,
}

test "a mixture is as old as its oldest food, and lasts as long as its first to expire" {
  (first, second) = each((chicken, rice), (rice, chicken))
  pilaf = History.of_only(first).mixed_with(History.of_only(second))
  expect pilaf.oldest.age_on(:thursday) == 3
  expect pilaf.days_left(:thursday) == 0 and pilaf.days_left(:friday) == -1
}

test "reheating a mixture reheats each food in it" {
  pilaf = History.of_only(rice).mixed_with(History.of_only(chicken)).reheated()
  expect pilaf.most_reheated.reheats == 2 and pilaf.reheats_left() == 0
  expect pilaf.first_to_expire == Lot { ..rice, reheats: 1 }
}
