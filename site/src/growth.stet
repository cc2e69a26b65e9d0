// Estimates what a fish weighed on the days when nobody weighed it.
//
// This is the thermal growth model that fish farms use: the cube root of a fish's weight rises in
// step with the warmth that it has had, so a warm day gets more of the growth than a cold one.
import ./logbook { Entry, Logbook, Weight }
import ./stretches { days_in_first, stretches_of }

// Sea bass all but stop growing at 10 °C.
const base_tenths = 100

// A day's warmth, in tenths of a degree-day. Even the coldest day has a little, so that growth
// between two weighings in a cold spell still has somewhere to go.
pub fn warmth(entry: Entry) -> Int {
  claim result >= 1

  max(entry.tenths_celsius - base_tenths, 1)
}

// The line that joins two weighings, which were `warmth` apart.
data Trend { from: Weight, to: Weight, warmth: Int }

fn Trend.weight_after(self, warmth_so_far: Int) -> Int {
  (start, end) = (F64(@from).cbrt(), F64(@to).cbrt())
  root = start + (end - start) * F64(warmth_so_far) / F64(@warmth)
  (root * root * root).round().to_int_clamped()
}

// The weight at the end of each of the days that lead from one weighing to the next.
fn between_weighings(from: Weight, to: Weight, entries: [Entry]) -> List<Weight> {
  proved require entries.size > 0
  claim result.size == entries.size and result[result.size - 1] == to
  claim every weight in result { min(from, to) <= weight <= max(from, to) }

  trend = Trend { from, to, warmth: entries.sum(warmth) }
  var weights = List<Weight>(), warmth_so_far = 0
  for entry in entries[..entries.size - 1] {
    warmth_so_far += warmth(entry)

    // Rounding must not carry an estimate past either weighing.
    weights.push(trend.weight_after(warmth_so_far).clamp(min(from, to), max(from, to)))
  }

  weights.push(to)
  weights
}

// No sample may be heavier. A sharp rise over a few cold days, carried on through years of warm
// ones, would otherwise run to any weight at all.
const heaviest_projection = 5_000_000

// Carries the latest trend forward. If the latest sample was lighter than the one before it, that
// is more likely chance than fish that are shrinking, so the projection stays level.
fn projected(trend: Trend, entries: [Entry]) -> List<Weight> {
  claim result.size == entries.size
  claim every weight in result { trend.to <= weight <= max(trend.to, 5_000_000) }

  var weights = List<Weight>(), warmth_so_far = trend.warmth
  for entry in entries {
    warmth_so_far += warmth(entry)
    weights.push(max(min(trend.weight_after(warmth_so_far), heaviest_projection), trend.to))
  }

  weights
}

// The weight at the end of each day up to the last sample in `entries`, and the trend that led to
// it.
fn measured(stocking_weight: Weight, entries: [Entry]) -> (List<Weight>, Trend) {
  proved require entries.is_empty() or entries[entries.size - 1].sample is not none
  claim result.0.size == entries.size
  claim every i, entry in entries {
    if entry.sample is some(sample) { result.0[i] == sample }
  }

  all = stretches_of(entries)
  var weights = List<Weight>()
  var trend = Trend { from: stocking_weight, to: stocking_weight, warmth: 1 }
  for at, stretch in all {
    invariant weights.size == days_in_first(all, at)

    days = entries[stretch.from..stretch.to]
    sample = days.last()?.sample else panic("a measured stretch ends with a weighing")
    weights.extend(between_weighings(trend.to, sample, days))
    trend = Trend { from: trend.to, to: sample, warmth: days.sum(warmth) }
  }

  (weights, trend)
}

// The weight at the end of each day in the logbook.
pub fn daily_weights(book: Logbook) -> List<Weight> {
  claim result.size == book.entries.size

  // An estimate never overrules the scales.
  claim every i, entry in book.entries {
    if entry.sample is some(sample) { result[i] == sample }
  }

  count = book.measured_days()
  (weights, trend) = measured(book.stocking_weight, book.entries[..count])
  weights + projected(trend, book.entries[count..])
}

pub proof fn later_entries_change_no_measured_weight(a: Logbook, b: Logbook) {
  require logbook.agree_until_weighed(a, b)
  claim identical(daily_weights(a)[..a.measured_days()], daily_weights(b)[..b.measured_days()])
}
