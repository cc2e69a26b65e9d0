// Invents a farm's records. The fish here have true weights, which the logbooks only sample.
import random { Rng }
import ./farm { Cage, Trouble, today }
import ./feeds { Brand }
import ./logbook { Entry, Logbook, Weight }

const cage_count = 12
const tau = 6.283185307179586

// Nobody has weighed the cage with the unnoticed trouble for this many days.
const days_neglected = 128

pub const feed_names: List<Text> = Brand.all.map(brand => Text(brand.label))

// The same number always gives the same farm.
pub fn cages(farm_number: Int) -> List<Cage> {
  var rng = random.new(farm_number)
  sea = sea_temperatures(edit rng)
  var troubles = List.filled_by(cage_count, i => Trouble.all.get(i).map(trouble => trouble))
  rng.shuffle(edit troubles)

  // Stocking is spread over nine months, so the cages meet each season at different sizes.
  var stocking_days = List.filled_by(cage_count, i => i * 24)
  rng.shuffle(edit stocking_days)

  var invented = List<Cage>()
  for i, trouble in troubles {
    name = "{if i < cage_count / 2 { "A" } else { "B" }}{i % (cage_count / 2) + 1}"
    invented.push(raise(edit rng, name, stocking_days[i], trouble, sea))
  }

  invented
}

// A Greek gulf is about 13.5 °C in February and 26.5 °C in August, with spells of weather on top.
fn sea_temperatures(edit rng: Rng) -> List<F64> {
  var sea = List<F64>(), spell = 0.0
  for day in 0..=today {
    spell = 0.9 * spell + 0.25 * rng.normal()
    sea.push(20.0 - 6.4 * (tau * F64(day + 44) / 365.0).cos() + spell)
  }

  sea
}

// The truth about a cage as it's being raised.
type Pen {
  trouble: Trouble?,
  grams: F64,
  feed: Brand,
  // Even well-run cages differ a little in the feed that they need.
  appetite: F64,
  outbreak_day: Int,
  next_weighing: Int,
  next_harvest: Int = 0,
}

fn raise(edit rng: Rng, name: Str, stocked_on: Int, trouble: Trouble?, sea: [F64]) -> Cage {
  var pen = Pen {
    trouble,
    grams: F64(rng.between(9, 15)),
    feed: any_feed(edit rng),
    appetite: 0.98 + 0.04 * rng.float(),
    // Late in the summer, the fish have eaten enough for their deaths to be costly.
    outbreak_day: today - rng.between(100, 125),
    next_weighing: stocked_on + rng.between(26, 44),
  }

  var book = Logbook(rng.between(90, 140) * 1000, milligrams(pen.grams))
  shelter = 0.3 * rng.normal()
  for day in stocked_on..=today {
    entry = pen.live_a_day(edit rng, day, sea[day] + shelter, book.alive)
    book.record(entry) catch _ { panic("a day only takes a share of the fish that are left") }
  }

  Cage { name, stocked_on, book, trouble, todays_sample: pen.sample(edit rng) }
}

fn Pen.live_a_day(edit self, edit rng: Rng, day: Int, celsius: F64, fish: Int) -> Entry {
  // On a stormy day the boat can't go out, so the fish aren't fed and don't grow.
  gain = if rng.chance(0.02) { 0.0 } else { healthy_gain(@grams, celsius) }
  ration = gain * healthy_ratio(@grams, celsius, @feed) * @appetite * @overfeeding(celsius)
  @grams += gain * @vigor(day, celsius)

  deaths = share_of(fish, @death_rate(day) * 2.0 * rng.float())
  var entry = Entry {
    tenths_celsius: (celsius * 10.0).round().to_int_clamped(),
    feed: @feed.feed(),
    cents_a_kilo: @feed.cents_a_kilo,
    feed_given: share_of(fish, ration * (0.92 + 0.16 * rng.float())),
    deaths,
    harvested: @harvest(edit rng, day, fish - deaths),
  }

  if @is_weighed_on(day) { entry.sample = @weigh(edit rng, day) }
  entry
}

// Growth slows in the hottest water, which the page's own estimate doesn't know.
fn healthy_gain(grams: F64, celsius: F64) -> F64 {
  warmth = max(celsius - 10.0, 0.0) - 0.8 * max(celsius - 25.0, 0.0)
  (grams.cbrt() + 0.00092 * warmth).powi(3) - grams
}

// Big fish need more feed for each kilogram, and so do fish in water that's far from 22 °C.
fn healthy_ratio(grams: F64, celsius: F64, feed: Brand) -> F64 {
  (1.2 + 0.0021 * grams) * (1.0 + 0.005 * (celsius - 22.0).powi(2)) * feed_needed(feed)
}

table feed_needed(feed: Brand) -> F64 {
  :standard => 1.0
  :rich     => 0.95
  :plant    => 1.05
}

fn Pen.overfeeding(self, celsius: F64) -> F64 {
  match @trouble {
    some(:overfed) => 1.2
    some(:winter_overfed) if celsius < 18.0 => 1.6
    else => 1.0
  }
}

fn Pen.vigor(self, day: Int, celsius: F64) -> F64 {
  match @trouble {
    some(:stifled) if celsius > 23.0 => 0.74
    some(:unnoticed) if day > today - days_neglected => 0.4
    else => 1.0
  }
}

fn Pen.death_rate(self, day: Int) -> F64 {
  is_sick = @trouble == Trouble.outbreak and 0 <= day - @outbreak_day < 24
  if is_sick { 0.012 } else if @grams < 30.0 { 0.0004 } else { 0.00012 }
}

// Once the fish reach market size, a share of them is taken every few weeks.
fn Pen.harvest(edit self, edit rng: Rng, day: Int, fish: Int) -> Int {
  if @grams < 330.0 or day < @next_harvest { return 0 }
  @next_harvest = day + rng.between(22, 40)
  share_of(fish, 0.12 + 0.14 * rng.float())
}

// The last two weeks have no weighings, so that one made today has some growth to show.
fn Pen.is_weighed_on(self, day: Int) -> Bool {
  last_chance = today - days_neglected
  if @trouble == Trouble.unnoticed and day > last_chance - 20 { return day == last_chance }
  day == @next_weighing and day <= today - 14
}

// The feed is only ever changed at a weighing, so each stretch of growth belongs to one feed.
fn Pen.weigh(edit self, edit rng: Rng, day: Int) -> Weight {
  @next_weighing = day + rng.between(26, 44)
  if rng.chance(0.7) { @feed = any_feed(edit rng) }
  @sample(edit rng)
}

fn Pen.sample(self, edit rng: Rng) -> Weight { milligrams(@grams * (1.0 + 0.008 * rng.normal())) }

fn any_feed(edit rng: Rng) -> Brand { Brand.all[rng.below(Brand.all.size)] }

fn milligrams(grams: F64) -> Weight { (grams * 1000.0).round().to_int_clamped() }

fn share_of(fish: Int, share: F64) -> Int { (F64(fish) * share).round().to_int_clamped() }
