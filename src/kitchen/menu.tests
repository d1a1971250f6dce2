import ./samples { risotto, roast_week }

// The soup already takes 400 g of the 500 g.
fn with_chicken_in_the_risotto(grams: Grams) -> Menu {
  menu = roast_week()
  Menu {
    ..menu,
    draws: menu.draws + [Draw { dinner: risotto, portion: 0, grams, is_reheated: true }],
  }
}

test "dinners may share a portion to its last gram, and no further" {
  expect with_chicken_in_the_risotto(100).overdrawn().is_empty()
  expect with_chicken_in_the_risotto(101).overdrawn() == [0]
  expect with_chicken_in_the_risotto(101).grams_taken(0) == 501
}
