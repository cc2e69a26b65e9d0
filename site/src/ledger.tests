import ./helpers/logbooks { book_of, day }

// Each day's kilograms of growth, and of feed that went to fish which later died.
fn kilos(book: Logbook) -> List<(Int, Int)> {
  days_of(book).map(day => (day.tally.growth / 1_000_000, day.tally.lost_feed / 1000))
}

test "harvested fish count as growth until the day that they leave" {
  book = book_of(1000, 100, [day(harvested: 400, weighed: 110), day(weighed: 130)])
  expect kilos(book) == [(10, 0), (12, 0)]
}

test "fish that die take their share of all the earlier feed with them" {
  book = book_of(1000, 100, [
    day(kilos: 20, harvested: 500, weighed: 110),
    day(kilos: 30, deaths: 100, weighed: 120),
    day(kilos: 40, weighed: 130),
  ])

  expect kilos(book) == [(9, 2), (4, 6), (4, 0)]
}

test "new growth starts above the heaviest yet, and counts the same fish as growth" {
  book = book_of(1000, 100, [
    day(weighed: 90),
    day(harvested: 400, weighed: 110),
    day(weighed: 104),
    day(deaths: 100, weighed: 130),
  ])

  expect days_of(book).map(day => day.tally.new_growth / 1_000_000) == [0, 9, 0, 10]
  expect kilos(book).map(day => day.0) == [-9, 18, -3, 13]
}

test "a cage in which every fish died grew nothing" {
  book = book_of(1000, 100, [day(deaths: 1000), day(kilos: 0, weighed: 120)])
  expect kilos(book) == [(0, 10), (0, 0)]
}

test "the days after the latest weighing are projected" {
  book = book_of(1000, 100, [day(), day(weighed: 110), day(), day()])
  expect days_of(book).map(day => day.is_projected) == [false, false, true, true]
}

test "feed is priced at its own day's price" {
  dearer = Entry { ..day(kilos: 2, feed: :rich), cents_a_kilo: 200 }
  book = book_of(1000, 100, [day(kilos: 2, feed: :rich), day(kilos: 1, feed: :plant), dearer])
  expect days_of(book).map(day => day.tally.cost) == [344_000, 139_000, 400_000]
}

test "nothing after the latest weighing changes a measured day" (later: List<(u8, u8, u8)>) {
  var book = book_of(10_000, 100, [day(deaths: 7), day(harvested: 90), day(weighed: 110)])
  before = days_of(book)
  for (celsius, deaths, harvested) in later {
    book.record(
      day(celsius: Int(celsius), deaths: Int(deaths), harvested: Int(harvested))
    ) catch _ {}
  }

  expect days_of(book).filter(day => not day.is_projected) == before
}
