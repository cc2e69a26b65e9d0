import ./comparison { Standing }
import ./tally { Tally }

// No invented farm is known to have such a cage, so its line is made by hand.
test "a cage that's off the scale has a rank and a cost, and sorts above any gap" {
  days = Tally { days: 21, feed: 30_000, cost: 4_440_000 }
  starved = Standing { tally: days, matched: days }
  expect line_of(Ranked { cage: 4, standing: starved }, 1, "A5") == Line {
    cage: 4,
    name: "A5",
    verdict: :poor_growth,
    ratio: tally.infinite,
    gap: "+∞",
    rank: 1,
    matched_ratio: tally.infinite,
    excess: Int.max_value(),
    cents: 4440,
  }
}
