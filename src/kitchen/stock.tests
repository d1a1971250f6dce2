fn by_night(stock: Stock) -> List<Int> { List.filled_by(4, night => stock.grams_by(night)) }

test "a portion's first report holds no night, even if it adds to the planner's figure" {
  expect after_report(none, 900, 20, next_night: 2) == Stock { set_aside: 900, removed: 20 }
}

test "each find holds the nights that have passed to what there was by each" {
  found = after_report(Stock { set_aside: 100 }, 300, 0, next_night: 2)
  expect by_night(found) == [100, 100, 300, 300]
  expect by_night(after_report(found, 700, 0, next_night: 3)) == [100, 100, 300, 700]
}

test "a report that takes grams away takes the newest first" {
  found = Stock { set_aside: 700, had: [100, 100, 300] }
  expect by_night(after_report(found, 700, 500, next_night: 4)) == [100, 100, 200, 200]
}

test "lifting a night's hold keeps those of earlier nights" {
  var stocks: Stocks = Map.of_pairs([(0, Stock { set_aside: 700, had: [100, 100, 300] })])
  lift_holds(edit stocks, 2)
  expect by_night(stocks[0]) == [100, 100, 700, 700]
}
