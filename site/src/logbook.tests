import ./helpers/logbooks { book_of, day }

test "deaths and harvests come out of the fish that are alive" {
  book = book_of(100, 50, [day(deaths: 3), day(harvested: 40), day(deaths: 2, harvested: 5)])
  expect (book.stocked, book.alive, book.dead, book.harvested) == (100, 50, 5, 45)
}

test "a cage can be emptied, but not overdrawn" {
  var book = book_of(10, 50, [])
  expect book.record(day(deaths: 5, harvested: 6)) fails TooFewFish { alive: 10 }
  book.record(day(deaths: 4, harvested: 6))
  expect book.alive == 0 and book.entries.size == 1
}

test "the measured days end with the latest weighing" {
  expect book_of(10, 50, []).measured_days() == 0
  expect book_of(10, 50, [day(), day()]).measured_days() == 0
  expect book_of(10, 50, [day(weighed: 51), day(), day(weighed: 53), day()]).measured_days() == 3
}

test "a weighing today makes every day a measured one" {
  var book = book_of(10, 50, [day(weighed: 51), day(), day(deaths: 1)])
  book.weigh(53_000)
  expect book.entries == [day(weighed: 51), day(), day(deaths: 1, weighed: 53)]
}

test "a struck-out sample leaves the book, and the rest of its day stays" {
  book =
    book_of(10, 50, [day(weighed: 51), day(deaths: 1, harvested: 2, weighed: 99), day(weighed: 53)])
  (first, second) = (Sample { day: 0, weight: 51_000 }, Sample { day: 1, weight: 99_000 })
  struck = Set.of([second, first])
  expect book.without(struck)
    == book_of(10, 50, [day(), day(deaths: 1, harvested: 2), day(weighed: 53)])
  expect book.samples_among(struck) == [first, second]
}

test "a sample that the book doesn't have strikes out nothing" {
  book = book_of(10, 50, [day(), day(weighed: 52)])
  (place, grams) = each((-1, 50), (0, 50), (1, 53), (2, 52))
  struck = Set.of([Sample { day: place, weight: grams * 1000 }])
  expect book.without(struck) == book and book.samples_among(struck).is_empty()
}
