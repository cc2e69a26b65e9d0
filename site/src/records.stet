// Turns a file of records into a farm, or refuses the whole of it, and turns a farm into a file.
import csv
import extra/text_order
import ./cells { Column, Unit }
import ./farm { Cage, Farm }
import ./logbook { Logbook, TooFewFish }
import ./rows { Refusal, Row, Stocking, refusal_at }
import ./words

const max_cages = 24
const max_feeds = 6
const max_days = 1100

pub fn read(text: Str) -> Farm fails Refusal {
  claim if succeeds { 1 <= result.cages.size <= 24 and result.feeds.size <= 6 }

  var gathered = Gathered {}
  rows.read(text, row => gathered.add(row))
  if gathered.cages.is_empty() {
    fail Refusal { reason: "The file has no rows under its header." }
  }

  feeds = in_name_order(gathered.feeds)
  cages = in_name_order(gathered.cages.keys()).map(name => {
    by_day = gathered.cages.get(name) else panic("the names are those of the cages")
    cage_of(by_day.values().sorted_by(row => row.day), feeds)
  })

  Farm { cages, feeds }
}

// Names that differ only in case or accents have an order too, so that the rows' own can't matter.
fn in_name_order(names: [Text]) -> List<Text> {
  names.sorted_by(name => (text_order.sort_key(name), name))
}

// The rows so far. The limits are tested as each is added, so an endless file is soon refused.
type Gathered {
  // Each cage's rows, by their days.
  cages: Map<Text, Map<Int, Row>> = Map(),
  feeds: List<Text> = [],
  earliest: Row? = none,
  latest: Row? = none,
}
  claim @cages.size <= 24 and @feeds.size <= 6
  claim (@earliest is none) == (@latest is none)
  claim if @earliest is some(first) and @latest is some(last) { 0 <= last.day - first.day < 1100 }
  // Each row is filed under its own cage and day, and lies between those two.
  claim every name, by_day in @cages {
    every day, row in by_day {
      row.cage == name and row.day == day and is_between(day, @earliest, @latest)
    }
  }

spec fn is_between(day: Int, earliest: Row?, latest: Row?) -> Bool {
  earliest is some(first) and latest is some(last) and first.day <= day <= last.day
}

fn Gathered.add(edit self, take row: Row) fails Refusal {
  // A row is filed, and never in place of another.
  claim if succeeds { @cages.get(row.cage)?.get(row.day) == row }
  claim every name, by_day in old @cages {
    every day, other in by_day { @cages.get(name)?.get(day) == other }
  }

  if not @cages.has(row.cage) and @cages.size == max_cages {
    fail refusal_at(
      row.line,
      "{row.cage} is a cage too many, as a file has at most {max_cages} cages",
    )
  }

  if not @feeds.has(row.feed) {
    if @feeds.size == max_feeds {
      fail refusal_at(
        row.line,
        "{row.feed} is a feed too many, as a file has at most {max_feeds} feeds",
      )
    }

    @feeds.push(row.feed)
  }

  if @earliest is some(other) and row.day - other.day >= max_days { fail too_far(row, other) }
  if @latest is some(other) and other.day - row.day >= max_days { fail too_far(row, other) }
  if row.day <= (@earliest?.day else row.day) { @earliest = row }
  if row.day >= (@latest?.day else row.day) { @latest = row }

  edit by_day = @cages.get_or_insert(row.cage, Map())
  if by_day.get(row.day) is some(other) {
    fail refusal_at(
      row.line,
      "{row.cage} already has a row for {date(row.day)}, on line {other.line}",
    )
  }

  by_day[row.day] = row
}

// Either date may be the wrong one, so both are given.
fn too_far(row: Row, other: Row) -> Refusal {
  refusal_at(
    row.line,
    "{date(row.day)} is too far from {date(other.day)}, on line {other.line}, as a file spans at most {max_days.with_commas()} days",
  )
}

// `own` has one cage's rows, in order of their days.
fn cage_of(own: [Row], feeds: [Text]) -> Cage fails Refusal {
  require own.size > 0
  claim succeeds == is_whole_record(own)

  // Every row is in the book, on its own day and its own feed, and nothing else is.
  claim if succeeds {
    result.name == own[0].cage
      and own[0].stocking
        == Stocking { fish: result.book.stocked, weight: result.book.stocking_weight }
      and result.book.entries.size == own.size
      and every i, entry in result.book.entries {
        own[i].day == result.stocked_on + i
          and entry == own[i].entry(entry.feed)
          and feeds.get(entry.feed) == own[i].feed
      }
  }

  first = own[0]
  name = first.cage
  stocking = first.stocking else fail refusal_at(
    first.line,
    "this is {name}'s first day, so it needs stocked and stocked_g",
  )

  var book = Logbook(stocking.fish, stocking.weight)
  for i, row in own {
    invariant book.alive == stocking.fish - taken_out(own[..i]) and book.entries.size == i

    if book.alive == 0 {
      fail refusal_at(row.line, "{name} has been empty since {date(own[i - 1].day)}. {new_name}")
    }

    if row.day != first.day + i {
      fail Refusal { reason: "{name} has no row for {date(first.day + i)}." }
    }

    if i > 0 and row.stocking is not none {
      fail refusal_at(row.line, "{name} was already stocked on {date(first.day)}. {new_name}")
    }

    feed = feeds.find(row.feed) else panic("every row's feed was gathered")
    book.record(row.entry(feed)) catch TooFewFish(left) {
      fail refusal_at(
        row.line,
        "{row.deaths.with_commas()} died and {row.harvested.with_commas()} were harvested, but {name} had only {left.alive.with_commas()} fish",
      )
    }
  }

  Cage { name, stocked_on: first.day, book }
}

// The cage is stocked on its first day and no other, skips and repeats no day, has fish every
// morning, and never gives up more than it has.
spec fn is_whole_record(own: [Row]) -> Bool {
  stocking = own.first()?.stocking else return false
  every i, row in own {
    row.day == own[0].day + i
      and (i == 0 or row.stocking is none)
      and taken_out(own[..i]) < stocking.fish
      and taken_out(own[..i]) + row.deaths + row.harvested <= stocking.fish
  }
}

spec fn taken_out(own: [Row]) -> Int { own.sum(row => row.deaths + row.harvested) }

const new_name = "A restocked cage needs a new name"

fn date(day: Int) -> Text { words.date(farm.date_of(day)) }

// The mark at the start is how a spreadsheet knows to show Greek names.
pub fn write(saved: Farm) -> Text {
  var writer = csv.Writer.for_people(',')
  writer.write_row(Column.all.map(column => Text(column.name)))
  for cage in saved.cages {
    for i in 0..cage.book.entries.size {
      writer.write_row(Column.all.map(column => cell_of(column, cage, i, saved.feeds)))
    }
  }

  "\u{feff}{writer.take_text()}"
}

fn cell_of(column: Column, cage: Cage, day: Int, feeds: [Text]) -> Text {
  entry = cage.book.entries[day]
  match column {
    :date => "{farm.date_of(cage.stocked_on + day)}"
    :cage => cage.name
    :feed => feeds[entry.feed]
    :stocked => if day == 0 { Unit.fish_stocked.write(cage.book.stocked) } else { "" }
    :stocked_g => if day == 0 { Unit.milligrams.write(cage.book.stocking_weight) } else { "" }
    :celsius => Unit.tenths.write(entry.tenths_celsius)
    :feed_kg => Unit.grams_of_feed.write(entry.feed_given)
    :eur_per_kg => Unit.cents.write(entry.cents_a_kilo)
    :died => Unit.fish.write(entry.deaths)
    :harvested => Unit.fish.write(entry.harvested)
    :sample_g => if entry.sample is some(sample) { Unit.milligrams.write(sample) } else { "" }
  }
}
