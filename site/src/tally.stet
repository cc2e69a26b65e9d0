// Feed and growth, added up over any set of days. A ratio is only ever taken from such totals.

pub data Tally {
  days: Int = 0,
  // All the feed that was given, in grams.
  feed: Int = 0,
  // The part of that feed which went to fish that later died.
  lost_feed: Int = 0,
  // What the feed cost, in thousandths of a cent.
  cost: Int = 0,
  // The milligrams put on by fish that are still alive or were harvested.
  growth: Int = 0,
  // The milligrams by which those fish passed the heaviest that they'd been. Only this earns feed.
  new_growth: Int = 0,
}

pub fn Tally.plus(self, other: Tally) -> Tally {
  Tally {
    days: @days + other.days,
    feed: @feed + other.feed,
    lost_feed: @lost_feed + other.lost_feed,
    cost: @cost + other.cost,
    growth: @growth + other.growth,
    new_growth: @new_growth + other.new_growth,
  }
}

pub fn Tally.minus(self, other: Tally) -> Tally {
  claim result.plus(other) == self

  Tally {
    days: @days - other.days,
    feed: @feed - other.feed,
    lost_feed: @lost_feed - other.lost_feed,
    cost: @cost - other.cost,
    growth: @growth - other.growth,
    new_growth: @new_growth - other.new_growth,
  }
}

pub spec fn is_total(whole: Tally, parts: [Tally]) -> Bool {
  whole.days == parts.sum(part => part.days)
    and whole.feed == parts.sum(part => part.feed)
    and whole.lost_feed == parts.sum(part => part.lost_feed)
    and whole.cost == parts.sum(part => part.cost)
    and whole.growth == parts.sum(part => part.growth)
    and whole.new_growth == parts.sum(part => part.new_growth)
}

pub fn total(parts: [Tally]) -> Tally {
  claim is_total(result, parts)

  var whole = Tally {}
  for part in parts { whole = whole.plus(part) }

  whole
}

// The ratio of feed that grew nothing. It sorts above any other.
pub const infinite = Int.max_value()

// Grams of feed for each kilogram grown, rounded down.
pub fn Tally.ratio(self) -> Int? {
  claim if @growth > 0 {
    result is some(ratio) and ratio * @growth <= @feed * 1_000_000 < (ratio + 1) * @growth
  }

  claim if @growth <= 0 {
    if @feed > 0 { result == infinite } else { result is none }
  }

  // Feed that was given never passes for having no figures.
  claim if @feed > 0 { result is not none }

  if @growth <= 0 {
    return if @feed > 0 { infinite } else { none }
  }

  (@feed * 1_000_000).floor_div(@growth)
}

// Combining two sets of days never makes them look better, or worse, than both of them were.
pub proof fn combined_ratio_is_between(a: Tally, b: Tally) {
  claim if a.growth > 0
      and b.growth > 0
      and a.ratio() is some(first)
      and b.ratio() is some(second) {
    a.plus(b).ratio() is some(both) and min(first, second) <= both <= max(first, second)
  }
}
