// What the farm hands write down about a cage. Everything else on the page is worked out from this.
import json { Json }
import ./feeds { Feed }

pub type Count = Int where it >= 0
pub type Grams = Int where it >= 0

// The mean weight of one fish, in milligrams.
pub type Weight = Int where it > 0

// One day in a cage. The fish are fed and grow, and in the evening the dead are counted, any
// harvest is taken and any sample is weighed.
pub data Entry {
  tenths_celsius: Int,
  feed: Feed,
  feed_given: Grams,
  cents_a_kilo: Int,
  deaths: Count = 0,
  harvested: Count = 0,
  sample: Weight? = none,
}

// `day` is its place in its logbook, from 0.
pub data Sample { day: Int, weight: Weight }
Sample is Json

pub data TooFewFish { alive: Count }

pub type Logbook {
  pub readonly stocked: Count,
  pub readonly stocking_weight: Weight,
  pub readonly entries: List<Entry>,
  pub readonly alive: Count,
  pub readonly dead: Count,
  pub readonly harvested: Count,
}
  // Fish stocked equal those alive, dead and harvested, and the totals are those of the entries.
  claim @stocked == @alive + @dead + @harvested
  claim @dead == @entries.sum(entry => entry.deaths)
  claim @harvested == @entries.sum(entry => entry.harvested)

pub fn Logbook.new(stocked: Count, stocking_weight: Weight) -> Logbook {
  claim result.stocked == stocked and result.stocking_weight == stocking_weight
  claim result.entries.is_empty()

  Logbook { stocked, stocking_weight, entries: [], alive: stocked, dead: 0, harvested: 0 }
}

// Adds the next day, unless it takes more fish out of the cage than are in it.
pub fn Logbook.record(edit self, entry: Entry) {
  claim fails == (entry.deaths + entry.harvested > old @alive)
  claim if fails { identical(self, old self) } else { @entries == old @entries + [entry] }
  claim @stocked == old @stocked and @stocking_weight == old @stocking_weight
  claim if entry.sample is none { agree_until_weighed(self, old self) }

  if entry.harvested > @alive - entry.deaths { fail TooFewFish { alive: @alive } }
  @entries.push(entry)
  @alive -= entry.deaths + entry.harvested
  @dead += entry.deaths
  @harvested += entry.harvested
}

// Adds a weighing to the latest day, in place of any that it had.
pub fn Logbook.weigh(edit self, sample: Weight) {
  require @entries.size > 0
  claim @measured_days() == @entries.size and @entries.size == old @entries.size

  // The latest day gets this sample, and nothing else in the book changes.
  spec latest = (old @entries).size - 1
  claim @entries[latest] == Entry { ..(old @entries)[latest], sample }
  claim @entries[..latest] == (old @entries)[..latest]
  claim @stocked == old @stocked and @stocking_weight == old @stocking_weight
  claim @alive == old @alive and @dead == old @dead and @harvested == old @harvested

  @entries[@entries.size - 1].sample = sample
}

// The book as it would be if these samples had never been taken.
pub fn Logbook.without(self, struck: Set<Sample>) -> Logbook {
  // No day's feed, price, temperature, deaths or harvest changes, and nor does the stocking.
  claim result.entries.size == @entries.size
  claim every i, entry in result.entries { entry == Entry { ..@entries[i], sample: entry.sample } }
  claim result.stocked == @stocked and result.stocking_weight == @stocking_weight
  claim result.alive == @alive and result.dead == @dead and result.harvested == @harvested

  // Those samples go, and all the others stay as they were.
  claim every day, entry in @entries {
    if entry.sample is some(weight) and struck.has(Sample { day, weight }) {
      result.entries[day].sample is none
    } else {
      result.entries[day].sample == entry.sample
    }
  }

  var book = self
  for day, entry in @entries {
    weight = entry.sample else continue
    if struck.has(Sample { day, weight }) { book.entries[day].sample = none }
  }

  book
}

// The samples that `without` leaves out, oldest first.
pub fn Logbook.samples_among(self, struck: Set<Sample>) -> List<Sample> {
  claim every sample in result {
    struck.has(sample) and @entries.get(sample.day)?.sample == sample.weight
  }

  claim every day, entry in @entries {
    if entry.sample is some(weight) and struck.has(Sample { day, weight }) {
      result.has(Sample { day, weight })
    }
  }

  claim every i in 1..result.size { result[i - 1].day < result[i].day }

  var found = List<Sample>()
  for day, entry in @entries {
    weight = entry.sample else continue
    if struck.has(Sample { day, weight }) { found.push(Sample { day, weight }) }
  }

  found
}

// How many days there are up to and including the latest weighing. The rest are projected.
pub fn Logbook.measured_days(self) -> Size {
  claim result <= @entries.size
  claim result == 0 or @entries[result - 1].sample is not none
  claim every later in result..@entries.size { @entries[later].sample is none }

  latest = @entries.find_last_where(entry => entry.sample is not none) else return 0
  latest + 1
}

pub fn Logbook.projected_days(self) -> Int { @entries.size - @measured_days() }

// The fish that have died since the latest weighing, or since the stocking if there's no sample.
pub fn Logbook.late_deaths(self) -> Int {
  // Every death is either on a measured day, or among these.
  claim result == @dead - @entries[..@measured_days()].sum(entry => entry.deaths)

  @entries[@measured_days()..].sum(entry => entry.deaths)
}

pub const many_deaths_percent = 5

pub fn Logbook.has_many_late_deaths(self) -> Bool {
  // They're 5% or more of the fish that it had after the day of that weighing.
  spec weighed = @entries[..@measured_days()]
  spec had = @stocked - weighed.sum(entry => entry.deaths) - weighed.sum(entry => entry.harvested)
  claim result == (@late_deaths() > 0 and 20 * @late_deaths() >= had)

  // A cage that's emptied by deaths alone on projected days never goes unmentioned.
  spec since = @entries[@measured_days()..]
  claim if had > 0 and @alive == 0 and since.sum(entry => entry.harvested) == 0 { result }

  died = @late_deaths()
  harvested_since = @entries[@measured_days()..].sum(entry => entry.harvested)
  died > 0 and 100 * died >= many_deaths_percent * (@alive + died + harvested_since)
}

// Says that two books differ only in what was written after their latest weighing.
pub spec fn agree_until_weighed(a: Logbook, b: Logbook) -> Bool {
  a.stocked == b.stocked
    and a.stocking_weight == b.stocking_weight
    and identical(a.entries[..a.measured_days()], b.entries[..b.measured_days()])
}
