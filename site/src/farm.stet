// A farm is its cages and its feeds. Days are numbered from the day that the invented farms open.
import time
import ./feeds { Feed }
import ./logbook { Logbook, Weight }

const opening_date = time.Date { year: 2025, month: 4, day: 1 }

// The last day in the invented books, which is January 7, 2027.
pub const today = 646

pub fn date_of(farm_day: Int) -> time.Date {
  opening_date.plus_days(farm_day) else panic("every day in the books has a date")
}

// The last day that has a date, which is December 31, 9999.
pub const last_dated_day = day_of(time.Date { year: 9999, month: 12, day: 31 })

pub fn day_of(date: time.Date) -> Int { time.days_between(opening_date, date) }

// What was planted in a cage when it was invented. The rankings never see this.
pub table Trouble | story: Str {
  overfed         | "Its feeder throws a fifth too much, all year round."
  winter_overfed  | "Its ration isn't cut enough when the sea is below 18 °C."
  stifled         | "It lies in slack water, and its fish grow badly above 23 °C."
  outbreak        | "An outbreak of vibriosis killed about a quarter of its fish."
  unnoticed       | "Gill parasites have more than halved its growth since its last routine weighing."
}

pub data Cage {
  name: Text,
  stocked_on: Int,
  book: Logbook,
  trouble: Trouble? = none,
  // What the scales would say if someone took a sample today. Only an invented cage has that.
  todays_sample: Weight? = none,
}

pub fn Cage.last_day(self) -> Int { @stocked_on + @book.entries.size - 1 }

// The days from its latest weighing, or else its stocking, to the end of `day`. Its own records
// may have ended sooner.
pub fn Cage.days_unweighed(self, day: Int) -> Int {
  day + 1 - (@stocked_on + @book.measured_days())
}

// Routine weighings are never this many days apart.
const overdue_days = 60

pub fn Cage.is_overdue(self, day: Int) -> Bool {
  // A cage is overdue just when it has fish, and the last 60 days had no sample and no stocking,
  // unless on the first morning.
  claim result
    == (@book.alive > 0
      and @stocked_on <= day - 59
      and every i, entry in @book.entries { entry.sample is none or @stocked_on + i <= day - 60 })

  @book.alive > 0 and @days_unweighed(day) >= overdue_days
}

pub fn Cage.weigh_today(edit self) {
  @book.weigh(@todays_sample else panic("only an invented cage is weighed on the page"))
}

// `feeds` has the name of each Feed.
pub data Farm { cages: List<Cage>, feeds: List<Text> }

pub fn Farm.latest_day(self) -> Int {
  @cages.map(cage => cage.last_day()).max() else panic("a farm has a cage")
}

// A feed's mean price by weight on all the farm's days, to the nearest cent.
pub fn Farm.cents_a_kilo(self, feed: Feed) -> Int? {
  spec days = @cages.flat_map(cage => cage.book.entries.filter(entry => entry.feed == feed))
  spec weight = days.sum(entry => entry.feed_given)
  spec cost = days.sum(entry => entry.feed_given * entry.cents_a_kilo)
  claim (result is none) == (weight == 0)
  claim if result is some(cents) {
    (2 * cents - 1) * weight <= 2 * cost < (2 * cents + 1) * weight
  }

  given = @cages.flat_map(cage => cage.book.entries.filter(entry => entry.feed == feed))
  grams = given.sum(entry => entry.feed_given)
  if grams == 0 { return none }
  (2 * given.sum(entry => entry.feed_given * entry.cents_a_kilo) + grams).floor_div(2 * grams)
}
