// The bands of water temperature and fish size, and the choice of days that the page is looking at.
//
// The map and the sliders go by squares, which are one band of each. Days are matched by brackets,
// which are the same, except that the top band of size is split into several.
import ./feeds { Feed }
import ./ledger { Day }
import ./yardstick

// An axis's first and last bands are open, and take whatever lies beyond them.
pub table Axis | start: Int | step: Int | bands: Int | unit: Str {
  temperature  | 12         | 2         | 8          | "°C"
  size         | 0          | 50        | 10         | "g"
}

// The value at which a band begins.
pub fn Axis.edge(self, band: Int) -> Int { @start + band * @step }

pub fn Axis.end(self) -> Int { @edge(@bands) }

pub fn Axis.band_of(self, value: Int) -> Int {
  claim 0 <= result < @bands
  claim result == 0 or @edge(result) <= value
  claim result == @bands - 1 or value < @edge(result + 1)

  (value - @start).floor_div(@step).clamp(0, @bands - 1)
}

// The bands that begin at `from` or above, and below `to`.
pub data Span { from: Int, to: Int }

pub fn Axis.whole(self) -> Span { Span { from: @start, to: @end() } }

pub fn Axis.has_band(self, span: Span, band: Int) -> Bool { span.from <= @edge(band) < span.to }

// One band of temperature and one of size, as the map has them.
pub data Square { temperature: Int, size: Int }

pub const square_count = Axis.temperature.bands * Axis.size.bands

pub fn square_of(day: Day) -> Square {
  claim result.temperature == yardstick.water_band(day) and result.size == yardstick.map_band(day)

  Square { temperature: water_band(day), size: Axis.size.band_of(day.morning_weight / 1000) }
}

// The square's place in a list of all of them.
pub fn Square.place(self) -> Int { place_of(@size, @temperature) }

// For matching, the map's top band of size is split at these weights, in grams.
pub const first_split = 600
pub const split_step = 100
pub const last_split = 1500
const split_count = (last_split - first_split) / split_step + 1

pub const bracket_count = (Axis.size.bands + split_count) * Axis.temperature.bands

// The place of the day's bracket in a list of all of them.
pub fn bracket_of(day: Day) -> Int {
  claim result == yardstick.bracket_of(day)

  place_of(band_for_matching(day.morning_weight / 1000), water_band(day))
}

// The map's bands of size come first, and then one from each split.
fn band_for_matching(grams: Int) -> Int {
  if grams < first_split { return Axis.size.band_of(grams) }
  Axis.size.bands + (min(grams, last_split) - first_split) / split_step
}

fn water_band(day: Day) -> Int {
  Axis.temperature.band_of(day.entry.tenths_celsius.floor_div(10))
}

// Squares and brackets are both listed by size, and within each size by temperature.
fn place_of(size: Int, temperature: Int) -> Int { size * Axis.temperature.bands + temperature }

pub data Selection {
  temperatures: Span = Axis.temperature.whole(),
  sizes: Span = Axis.size.whole(),
  feed: Feed? = none,
}

pub fn Selection.has_square(self, square: Square) -> Bool {
  Axis.temperature.has_band(@temperatures, square.temperature)
    and Axis.size.has_band(@sizes, square.size)
}

pub fn Selection.has(self, day: Day) -> Bool {
  // With nothing brushed or clicked, no day is left out, however odd its readings are.
  claim if self == Selection {} { result }

  // A day is chosen just when it's on the chosen feed, and both of its bands begin in the spans.
  claim result
    == ((@feed is none or @feed == day.entry.feed)
      and @temperatures.from <= 12 + 2 * yardstick.water_band(day) < @temperatures.to
      and @sizes.from <= 50 * yardstick.map_band(day) < @sizes.to)

  (@feed is none or @feed == day.entry.feed) and @has_square(square_of(day))
}

// The days that may be ranked.
pub fn Selection.counted(self, days: [Day]) -> List<Day> {
  claim result == days.filter(day => @has(day) and not day.is_projected)

  days.filter(day => not day.is_projected and @has(day))
}
