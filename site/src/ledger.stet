// Turns a logbook into each day's feed and growth.
//
// Every fish that's in the cage on a measured day goes one of three ways. It's harvested, it's
// still alive at the latest weighing, or it dies before then. The first two are the survivors,
// whose growth counts. The others ate their share of the feed, and the farm has nothing for it.
import ./diets { Diet }
import ./growth
import ./logbook { Entry, Logbook, Sample, Weight }
import ./stretches
import ./tally { Tally }

pub type Day {
  // The day's place in its logbook, from 0.
  pub readonly number: Int,
  pub readonly entry: Entry,
  // How many fish were there to be fed.
  pub readonly fish: Int,
  pub readonly morning_weight: Weight,
  pub readonly evening_weight: Weight,
  pub readonly is_projected: Bool,
  // What was given from the weighing before this day to the one that ends or follows it.
  pub readonly diet: Diet,
  pub readonly tally: Tally,
}
  // All of the day's feed is counted, and no more of it is put down to deaths than was given.
  claim @tally.days == 1 and @tally.feed == @entry.feed_given
  claim 0 <= @tally.lost_feed <= @tally.feed
  claim @tally.cost == @entry.feed_given * @entry.cents_a_kilo
  claim @tally.new_growth >= 0

// A day's feed and growth, where each of `fish` eats alike and only `survivors` of them will last.
fn tally_of(entry: Entry, fish: Int, survivors: Int, gain: Int, new_gain: Int) -> Tally {
  proved require 0 <= survivors <= fish
  claim result.new_growth == survivors * new_gain
  claim result.days == 1 and result.feed == entry.feed_given and result.growth == survivors * gain
  claim 0 <= result.lost_feed <= result.feed
  claim is_nearest(result.lost_feed, entry.feed_given * (fish - survivors), fish)
  claim if survivors == fish { result.lost_feed == 0 }

  Tally {
    days: 1,
    feed: entry.feed_given,
    lost_feed: if fish == 0 {
      0
    } else {
      (entry.feed_given * (fish - survivors) + fish / 2) / fish
    },
    cost: entry.feed_given * entry.cents_a_kilo,
    growth: survivors * gain,
    new_growth: survivors * new_gain,
  }
}

pub fn days_of(book: Logbook) -> List<Day> {
  claim result.size == book.entries.size
  claim every i, day in result { day.number == i and day.entry == book.entries[i] }

  // A day is projected just when no weighing was made on it or after it.
  claim every i, day in result {
    day.is_projected == book.entries[i..].all(entry => entry.sample is none)
  }

  // The measured days' growth is what the fish in the cage had put on by the latest weighing, plus
  // what each harvested fish had put on by the day that it left. The dead add nothing.
  spec measured = result[..book.measured_days()]
  claim if measured.last() is some(latest) {
    alive = book.stocked - taken_out(book.entries[..measured.size])
    latest.entry.sample == latest.evening_weight
      and measured.sum(day => day.tally.growth)
        == alive * (latest.evening_weight - book.stocking_weight)
          + harvested_growth(measured, book.stocking_weight)
  }

  // Fish start at their stocking weight, weigh each morning what they did the evening before, and
  // weigh what the scales said at every weighing.
  claim every i, day in result {
    day.morning_weight == if i == 0 { book.stocking_weight } else { result[i - 1].evening_weight }
  }

  claim every day in result {
    if day.entry.sample is some(sample) { day.evening_weight == sample }
  }

  // The fish that are fed are those that haven't yet died or been harvested.
  claim every i, day in result { day.fish == book.stocked - taken_out(book.entries[..i]) }

  // A measured day loses the share of the fish that die from then until the latest weighing. All
  // the others count as growth, whether they stay or are harvested.
  claim every i, day in measured { is_shared(day, deaths_in(book.entries[i..measured.size])) }

  // Its new growth is what those fish gained above the heaviest that they had yet been.
  claim every i, day in measured {
    day.tally.new_growth
      == (day.fish - deaths_in(book.entries[i..measured.size]))
        * max(day.evening_weight - heaviest_in(measured[..i], book.stocking_weight), 0)
  }

  // No gram earns feed twice: a day earns nothing for weight that the fish had on an earlier one.
  claim every i, day in measured {
    earns_only_above(day, book.stocking_weight)
      and every earlier in measured[..i] { earns_only_above(day, earlier.evening_weight) }
  }

  // A measured day's diet is that of the whole stretch between its two weighings.
  claim every from in 0..book.entries.size {
    every to in from + 1..=book.entries.size {
      if stretches.is_stretch(book.entries, from, to) {
        every i in from..to { diets.is_diet(result[i].diet, book.entries[from..to]) }
      }
    }
  }

  // No feed is put down to deaths unless a fish died later, however many were harvested.
  claim every i, day in result {
    if book.entries[i..].all(entry => entry.deaths == 0) { day.tally.lost_feed == 0 }
  }

  weights = growth.daily_weights(book)
  count = book.measured_days()
  (weighed, since) = (book.entries[..count], book.entries[count..])
  start = Start {
    number: 0,
    fish: book.stocked,
    weight: book.stocking_weight,
    heaviest: book.stocking_weight,
  }

  latest_weighing = Start {
    number: count,
    fish: book.stocked - weighed.sum(entry => entry.deaths) - weighed.sum(entry => entry.harvested),
    weight: weights[..count].last() else book.stocking_weight,
    heaviest: max(weights[..count].max() else 0, book.stocking_weight),
  }

  measured_days = follow(start, weighed, weights[..count], is_projected: false)

  // Every stretch between two weighings lies among the measured days, so they have its diet.
  prove every from in 0..book.entries.size {
    every to in from + 1..=book.entries.size {
      if stretches.is_stretch(book.entries, from, to) {
        stretches.is_stretch(weighed, from, to)
          and every i in from..to { diets.is_diet(measured_days[i].diet, book.entries[from..to]) }
      }
    }
  }

  measured_days + follow(latest_weighing, since, weights[count..], is_projected: true)
}

// Nothing that's written after the latest weighing changes a measured day.
pub proof fn later_entries_change_no_measured_day(a: Logbook, b: Logbook) {
  require logbook.agree_until_weighed(a, b)
  claim identical(
    days_of(a).filter(day => not day.is_projected),
    days_of(b).filter(day => not day.is_projected),
  )

  growth.later_entries_change_no_measured_weight(a, b)
  prove every i in 0..a.measured_days() { identical(days_of(a)[i], days_of(b)[i]) }
  prove identical(days_of(a)[..a.measured_days()], days_of(b)[..b.measured_days()])
  prove identical(days_of(a).filter(day => not day.is_projected), days_of(a)[..a.measured_days()])
  prove identical(days_of(b).filter(day => not day.is_projected), days_of(b)[..b.measured_days()])
}

// Striking out samples hides no feed, money or fish from the figures.
pub proof fn striking_out_hides_nothing(book: Logbook, struck: Set<Sample>) {
  spec before = days_of(book)
  spec after = days_of(book.without(struck))
  claim after.size == before.size
  claim every i, day in after {
    day.tally.feed == before[i].tally.feed
      and day.tally.cost == before[i].tally.cost
      and day.fish == before[i].fish
  }
}

spec fn deaths_in(entries: [Entry]) -> Int { entries.sum(entry => entry.deaths) }

// The most that a fish has weighed by the end of these days.
spec fn heaviest_in(days: [Day], first_weight: Int) -> Int {
  claim result >= first_weight and every day in days { result >= day.evening_weight }

  latest = days.last() else return first_weight
  max(heaviest_in(days[..days.size - 1], first_weight), Int(latest.evening_weight))
}

spec fn earns_only_above(day: Day, weight: Int) -> Bool {
  day.tally.new_growth <= day.fish * max(day.evening_weight - weight, 0)
}

// Says that the day's feed and growth are shared out equally, and that `doomed` of its fish will
// die.
spec fn is_shared(day: Day, doomed: Int) -> Bool {
  0 <= doomed <= day.fish
    and day.tally.growth == (day.fish - doomed) * (day.evening_weight - day.morning_weight)
    and is_nearest(day.tally.lost_feed, day.entry.feed_given * doomed, day.fish)
}

// Says that `grams` is `amount` over `fish`, to the nearest gram, with a half rounded up.
spec fn is_nearest(grams: Int, amount: Int, fish: Int) -> Bool {
  if fish == 0 {
    grams == 0
  } else {
    (2 * grams - 1) * fish <= 2 * amount < (2 * grams + 1) * fish
  }
}

spec fn taken_out(entries: [Entry]) -> Int {
  entries.sum(entry => entry.deaths) + entries.sum(entry => entry.harvested)
}

// How a cage stood on the morning of a day.
data Start { number: Int, fish: Int, weight: Weight, heaviest: Weight }

// Follows the fish through a run of days. The measured days are one run and the projected days
// another, so that nothing which happened after the latest weighing can reach back before it.
fn follow(
  start: Start,
  entries: [Entry],
  weights: [Weight],
  is_projected: Bool = false,
) -> List<Day> {
  proved require entries.size == weights.size and taken_out(entries) <= start.fish
  claim result.size == entries.size
  claim every i, day in result {
    day.number == start.number + i
      and day.entry == entries[i]
      and day.evening_weight == weights[i]
      and day.is_projected == is_projected
      and day.diet == diets.by_day(entries)[i]
  }

  claim every i, day in result {
    day.morning_weight == if i == 0 { start.weight } else { weights[i - 1] }
  }

  claim every i, day in result { day.fish == start.fish - taken_out(entries[..i]) }
  claim every i, day in result { is_shared(day, deaths_in(entries[i..])) }
  claim every i, day in result {
    if entries[i..].all(entry => entry.deaths == 0) { day.tally.lost_feed == 0 }
  }

  claim every i, day in result {
    day.tally.new_growth
      == (day.fish - deaths_in(entries[i..]))
        * max(day.evening_weight - heaviest_in(result[..i], start.heaviest), 0)
  }

  claim every i, day in result {
    earns_only_above(day, start.heaviest)
      and every earlier in result[..i] { earns_only_above(day, earlier.evening_weight) }
  }

  claim if weights.last() is some(weight) {
    result.sum(day => day.tally.growth)
      == (start.fish - taken_out(entries)) * (weight - start.weight)
        + harvested_growth(result, start.weight)
  }

  diet_by_day = diets.by_day(entries)
  var days = List<Day>(), fish = start.fish, morning_weight = start.weight
  var survivors = fish - entries.sum(entry => entry.deaths), heaviest = start.heaviest
  for i, entry in entries {
    invariant fish == survivors + entries[i..].sum(it => it.deaths)
    invariant survivors == start.fish - taken_out(entries) + entries[i..].sum(it => it.harvested)
    invariant days.sum(day => day.tally.growth)
      == survivors * (morning_weight - start.weight) + harvested_growth(days, start.weight)
    invariant morning_weight == if i == 0 { start.weight } else { weights[i - 1] }

    // These are the fish that the day feeds. Saying so keeps the proof quick.
    invariant fish == start.fish - taken_out(entries[..i])
    invariant heaviest == heaviest_in(days, start.heaviest)

    evening_weight = weights[i]
    new_gain = max(evening_weight - heaviest, 0)
    tally = tally_of(entry, fish, survivors, evening_weight - morning_weight, new_gain)
    days.push(Day {
      number: start.number + i,
      entry,
      fish,
      morning_weight,
      evening_weight,
      is_projected,
      diet: diet_by_day[i],
      tally,
    })

    fish -= entry.deaths + entry.harvested
    survivors -= entry.harvested
    morning_weight = evening_weight
    heaviest = max(heaviest, evening_weight)
  }

  days
}

spec fn harvested_growth(days: [Day], first_weight: Int) -> Int {
  days.sum(day => day.entry.harvested * (day.evening_weight - first_weight))
}
