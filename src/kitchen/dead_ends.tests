import ./samples { risotto, roast_week, soup }

test "a failure rules out the orders that differ only further down the chain" {
  var dead_ends = DeadEnds(roast_week(), Set())
  dead_ends.add(soup, [:monday, :friday, :saturday])
  expect dead_ends.rule_out([:monday, :friday, none])
  expect not dead_ends.rule_out([:monday, :thursday, :saturday])
}

test "moving a dinner two links up the chain is worth a try, unless a purchase cut the chain" {
  is_cut = each(false, true)
  var dead_ends = DeadEnds(roast_week(), if is_cut { Set.of([0]) } else { Set() })
  dead_ends.add(risotto, [:monday, :wednesday, :friday])
  expect dead_ends.rule_out([:tuesday, :wednesday, :friday]) == is_cut
}
