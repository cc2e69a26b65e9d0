import ./comparison { Verdict }
import ./feeds { Brand }
import ./ledger
import ./helpers/logbooks { day, month, steady_cage }

test "feeds are compared with each other, even while one is chosen" {
  book = steady_cage(100, [(24, day(kilos: 3, feed: :plant)), (24, day(kilos: 2, feed: :rich))])
  standings = compare_feeds([ledger.days_of(book)], 3, Selection { feed: Brand.rich.feed() })
  expect standings.map(standing => standing.excess()) == [none, some(-333), some(500)]
}

test "a feed with a short record needs 10% too" {
  (kilos, verdict) = each((107, Verdict.in_line), (110, Verdict.poor_growth))
  book = steady_cage(100, [(24, day(kilos: Size(kilos))), (24, day(kilos: 100, feed: :rich))])
  expect compare_feeds([ledger.days_of(book)], 3, Selection {})[0].verdict() == verdict
}

test "a wasteful cage counts in its feed's ratio, but isn't compared, even for want of others" {
  both = steady_cage(100, [(21, day(kilos: 2)), (21, day(kilos: 2, feed: :rich))])
  wasteful = steady_cage(100, [(21, day(kilos: 6)), (21, day(kilos: 6, feed: :plant))])

  // The wasteful cage is found on any feed, though it never had the chosen one.
  standings =
    compare_feeds([both, wasteful].map(ledger.days_of), 3, Selection { feed: Brand.rich.feed() })
  expect standings.map(it => it.tally.ratio()) == [some(4000), some(2000), some(6000)]
  expect standings.map(it => it.excess()) == [some(0), some(0), none]

  // Without it, nobody else has had a second feed.
  alone = compare_feeds([month(100, 20, 2), wasteful].map(ledger.days_of), 3, Selection {})
  expect alone.all(it => it.matched.days == 0)
}
