fn kilos(feed: Int, growth: Int) -> Tally {
  Tally { days: 1, feed: feed * 1000, growth: growth * 1_000_000 }
}

test "a combined ratio is total feed over total growth, and not a mean of ratios" {
  expect kilos(10, 10).ratio() == 1000 and kilos(270, 90).ratio() == 3000
  expect total([kilos(10, 10), kilos(270, 90)]).ratio() == 2800
}

test "feed on a day with no growth still counts" {
  expect total([kilos(10, 10), kilos(5, 0)]).ratio() == 1500
}

test "feed with no growth has an infinite ratio, and there's no ratio without either" {
  expect kilos(10, 0).ratio() == infinite and kilos(10, -1).ratio() == infinite
  expect kilos(0, -1).ratio() is none
  expect total([]).ratio() is none
}
