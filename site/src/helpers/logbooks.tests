// Short ways to write a logbook in a test.
import ../farm { Cage }
import ../feeds { Brand }
import ../logbook { Count, Entry, Logbook, Weight }

pub fn day(
  celsius: Int = 20,
  kilos: Count = 10,
  feed: Brand = :standard,
  deaths: Count = 0,
  harvested: Count = 0,
  weighed: Int? = none,
) -> Entry {
  Entry {
    tenths_celsius: celsius * 10,
    feed: feed.feed(),
    cents_a_kilo: feed.cents_a_kilo,
    feed_given: kilos * 1000,
    deaths,
    harvested,
    sample: weighed.map(grams => Weight(grams * 1000)),
  }
}

pub fn book_of(fish: Count, grams: Int, entries: [Entry]) -> Logbook {
  var book = Logbook(fish, grams * 1000)
  for entry in entries {
    book.record(entry) catch _ { panic("the example takes out too many fish") }
  }

  book
}

// The cage with its book written out again, where `entry_for` is given each day's place and entry.
pub fn rewritten(cage: Cage, entry_for: fn(Int, Entry) -> Entry) -> Cage {
  var book = Logbook(cage.book.stocked, cage.book.stocking_weight)
  for i, entry in cage.book.entries {
    book.record(entry_for(i, entry)) catch _ { panic("the same fish were taken out before") }
  }

  Cage { ..cage, book }
}

// A cage of 1,000 fish that put on 1 g a day each, so that its kilograms of feed a day are also its
// ratio. Each run gives a number of days and what was written on each, and every day has a
// weighing.
pub fn steady_cage(grams: Int, runs: [(Int, Entry)]) -> Logbook {
  var entries = List<Entry>()
  for (days, entry) in runs {
    for _ in 0..days {
      entries.push(Entry { ..entry, sample: Weight((grams + entries.size + 1) * 1000) })
    }
  }

  book_of(1000, grams, entries)
}

// A steady cage with 30 days that are all alike.
pub fn month(grams: Int, celsius: Int, kilos: Size) -> Logbook {
  steady_cage(grams, [(30, day(celsius: celsius, kilos: kilos))])
}
