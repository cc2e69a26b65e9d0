// Short ways to write a logbook in a test.
import ./feeds { Feed }
import ./logbook { Count, Entry, Logbook, Weight }

pub fn day(
  celsius: Int = 20,
  kilos: Count = 10,
  feed: Feed = :standard,
  deaths: Count = 0,
  harvested: Count = 0,
  weighed: Int? = none,
) -> Entry {
  Entry {
    tenths_celsius: celsius * 10,
    feed,
    feed_given: kilos * 1000,
    deaths,
    harvested,
    sample: weighed.map(grams => Weight(grams * 1000)),
  }
}

pub fn book_of(fish: Count, grams: Int, entries: [Entry]) -> Logbook {
  var book = Logbook(fish, grams * 1000)
  for entry in entries {
    book.record(entry) catch _ { panic("the example takes out too many fish") }
  }

  book
}
