import ./feeds { Brand }
import ./ledger
import ./helpers/logbooks { book_of, day }

fn counted_numbers(selection: Selection) -> List<Int> {
  book = book_of(1000, 49, [
    day(celsius: 9, weighed: 50),
    day(celsius: 17, feed: :rich, weighed: 100),
    day(celsius: 18, weighed: 700),
    day(celsius: 31, feed: :rich, weighed: 710),
    day(celsius: 18),
  ])

  selection.counted(ledger.days_of(book)).map(day => day.number)
}

test "a projected day is never counted" { expect counted_numbers(Selection {}) == [0, 1, 2, 3] }

test "a span has its lower edge but not its upper one, and the outer bands are open" {
  expect counted_numbers(Selection { temperatures: Span { from: 12, to: 18 } }) == [0, 1]
  expect counted_numbers(Selection { temperatures: Span { from: 18, to: 28 } }) == [2, 3]
  expect counted_numbers(Selection { temperatures: Span { from: 18, to: 18 } }).is_empty()
}

test "a day's fish size is the morning's" {
  expect counted_numbers(Selection { sizes: Span { from: 50, to: 100 } }) == [1]
  expect counted_numbers(Selection { sizes: Span { from: 450, to: 500 } }) == [3]
}

test "a feed narrows the spans further" {
  expect counted_numbers(Selection { feed: Brand.rich.feed() }) == [1, 3]
  expect counted_numbers(Selection { sizes: Span { from: 0, to: 150 }, feed: Brand.rich.feed() })
    == [1]
}
