import ./ledger
import ./helpers/logbooks { book_of, day }

test "each stretch is added up, and so are the projected days" {
  book = book_of(1000, 100, [
    day(deaths: 2),
    day(harvested: 9, weighed: 110),
    day(weighed: 120),
    day(deaths: 5),
    day(),
  ])
  found = by_stretch(ledger.days_of(book))
  expect found.map(it => (it.tally.days, it.deaths, it.harvested, it.last.is_projected))
    == [(2, 2, 9, false), (1, 0, 0, false), (2, 5, 0, true)]
  expect by_stretch([]).is_empty()
}
