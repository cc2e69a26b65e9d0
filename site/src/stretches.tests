import ./ledger
import ./helpers/logbooks { book_of, day }

test "a stretch ends at each weighing, and the projected days make one more" {
  book = book_of(1000, 100, [
    day(deaths: 2),
    day(harvested: 9, weighed: 110),
    day(weighed: 120),
    day(deaths: 5),
    day(),
  ])
  found = stretches_of(ledger.days_of(book))
  expect found.map(it => (it.tally.days, it.deaths, it.harvested, it.last.is_projected))
    == [(2, 2, 9, false), (1, 0, 0, false), (2, 5, 0, true)]
  expect stretches_of([]).is_empty()
}
