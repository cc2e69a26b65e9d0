// What "like for like" means, in the README's words. The claims on `compare` and on the rankings
// say that the code gives these answers. Nothing here is built, and it calls none of that code.
import ./comparison { Standing }
import ./diets { Diet }
import ./ledger { Day }
import ./tally { Tally }

// Eight bands of 2 °C, whose inner edges are 14 °C to 26 °C.
pub spec fn water_band(day: Day) -> Int {
  tenths = day.entry.tenths_celsius
  if tenths < 140 { 0 } else if tenths >= 260 { 7 } else { (tenths - 120) / 20 }
}

// The map and the slider have ten bands of 50 g, by the morning's weight.
pub spec fn map_band(day: Day) -> Int { min(day.morning_weight / 50_000, 9) }

pub spec fn place_on_map(day: Day) -> Int { map_band(day) * 8 + water_band(day) }

// For matching, the tenth ends at 600 g. Then come bands of 100 g, and an open one from 1,500 g.
pub spec fn size_band(day: Day) -> Int {
  weight = day.morning_weight
  if weight < 600_000 { map_band(day) } else { min(10 + (weight - 600_000) / 100_000, 19) }
}

// Two days are alike just when they're in the same one of 160 squares.
pub spec fn square_of(day: Day) -> Int { size_band(day) * 8 + water_band(day) }

pub spec fn days_in(days: [Day], square: Int) -> Int {
  days.sum(day => if square_of(day) == square { 1 } else { 0 })
}

pub spec fn feed_in(days: [Day], square: Int) -> Int {
  claim result >= 0

  days.sum(day => if square_of(day) == square { day.tally.feed } else { 0 })
}

pub spec fn lost_feed_in(days: [Day], square: Int) -> Int {
  days.sum(day => if square_of(day) == square { day.tally.lost_feed } else { 0 })
}

pub spec fn cost_in(days: [Day], square: Int) -> Int {
  days.sum(day => if square_of(day) == square { day.tally.cost } else { 0 })
}

pub spec fn growth_in(days: [Day], square: Int) -> Int {
  days.sum(day => if square_of(day) == square { day.tally.growth } else { 0 })
}

pub spec fn new_growth_in(days: [Day], square: Int) -> Int {
  claim result >= 0

  days.sum(day => if square_of(day) == square { day.tally.new_growth } else { 0 })
}

// The others are a yardstick where they have 7 days, and some new growth.
pub spec fn is_matched(others: [Day], square: Int) -> Bool {
  days_in(others, square) >= 7 and new_growth_in(others, square) > 0
}

pub spec fn expected_feed_in(own: [Day], others: [Day], square: Int) -> Int {
  if not is_matched(others, square) { return 0 }
  new_growth_in(own, square) * feed_in(others, square) / new_growth_in(others, square)
}

pub spec fn expected_lost_feed_in(own: [Day], others: [Day], square: Int) -> Int {
  if not is_matched(others, square) { return 0 }
  new_growth_in(own, square) * lost_feed_in(others, square) / new_growth_in(others, square)
}

// Says that `total` adds up the days in `own` that are in one of these squares, and are matched.
pub spec fn is_matched_total(total: Tally, own: [Day], others: [Day], squares: [Int]) -> Bool {
  total.days == squares.sum(it => if is_matched(others, it) { days_in(own, it) } else { 0 })
    and total.feed == squares.sum(it => if is_matched(others, it) { feed_in(own, it) } else { 0 })
    and total.lost_feed
      == squares.sum(it => if is_matched(others, it) { lost_feed_in(own, it) } else { 0 })
    and total.cost == squares.sum(it => if is_matched(others, it) { cost_in(own, it) } else { 0 })
    and total.growth
      == squares.sum(it => if is_matched(others, it) { growth_in(own, it) } else { 0 })
    and total.new_growth
      == squares.sum(it => if is_matched(others, it) { new_growth_in(own, it) } else { 0 })
}

pub spec fn expected_feed(own: [Day], others: [Day]) -> Int {
  range_list(0, 160).sum(square => expected_feed_in(own, others, square))
}

// Says that this is how the days in `own` stand against those in `others`.
pub spec fn is_standing(standing: Standing, own: [Day], others: [Day]) -> Bool {
  squares = range_list(0, 160)
  standing.expected_feed == expected_feed(own, others)
    and standing.expected_lost_feed
      == squares.sum(square => expected_lost_feed_in(own, others, square))
    and is_matched_total(standing.matched, own, others, squares)
}

pub spec fn nth(groups: [List<Day>], number: Int) -> [Day] {
  if 0 <= number < groups.size { groups[number] } else { [] }
}

// The days of the groups with these numbers.
pub spec fn pooled(groups: [List<Day>], numbers: [Int]) -> [Day] {
  numbers.flat_map(number => nth(groups, number))
}

// The numbers of every group but one.
pub spec fn all_but(count: Int, left_out: Int) -> [Int] {
  range_list(0, left_out) + range_list(left_out + 1, count)
}

pub spec fn matched_days(own: [Day], others: [Day]) -> Int {
  range_list(0, 160).sum(it => if is_matched(others, it) { days_in(own, it) } else { 0 })
}

pub spec fn matched_feed(own: [Day], others: [Day]) -> Int {
  range_list(0, 160).sum(it => if is_matched(others, it) { feed_in(own, it) } else { 0 })
}

// Where a cage goes in a ranking, lowest first. Those at +∞ go by their feed, the rest by their
// gaps in thousandths, and those with under 21 matched days go last.
pub spec fn place_of(own: [Day], others: [Day]) -> (Int, Int) {
  (used, expected) = (matched_feed(own, others), expected_feed(own, others))
  if matched_days(own, others) < 21 { return (2, 0) }
  if expected != 0 { return (1, -((used - expected) * 1000 / expected)) }
  if used > 0 { (0, -own.sum(day => day.tally.feed)) } else { (1, 0) }
}

// It can be ranked, and is 10% or more over, or at +∞.
pub spec fn is_wasteful(own: [Day], others: [Day]) -> Bool {
  (used, expected) = (matched_feed(own, others), expected_feed(own, others))
  matched_days(own, others) >= 21 and used > expected and 100 * used >= 110 * expected
}

// Which of the entrants comes first when each is ranked against the rest, if that one is wasteful.
pub spec fn first_if_wasteful(cages: [List<Day>], entrants: [Int]) -> Int? {
  claim if result is some(at) { 0 <= at < entrants.size }

  if entrants.is_empty() { return none }
  first = lowest(places_of(cages, entrants))
  own = nth(cages, entrants[first])
  if is_wasteful(own, pooled(cages, entrants.without(first))) { first } else { none }
}

// Where the lowest place is in the list. A tie goes to the one that's listed first.
pub spec fn lowest(places: [(Int, Int)]) -> Int {
  claim if places.size > 0 { is_lowest(places, result) }

  last = places.size - 1
  if last <= 0 { return 0 }
  earlier = lowest(places[..last])
  if places[last] < places[earlier] { last } else { earlier }
}

pub spec fn is_lowest(places: [(Int, Int)], at: Int) -> Bool {
  0 <= at < places.size and every i, place in places {
    if i < at { places[at] < place } else { places[at] <= place }
  }
}

pub spec fn places_of(cages: [List<Day>], entrants: [Int]) -> [(Int, Int)] {
  range_list(0, entrants.size)
    .map(at => place_of(nth(cages, entrants[at]), pooled(cages, entrants.without(at))))
}

// The entrants that remain once the wasteful have been set aside, one at a time.
pub spec fn remaining(cages: [List<Day>], entrants: [Int]) -> [Int] {
  decreases entrants.size

  first = first_if_wasteful(cages, entrants) else return entrants
  remaining(cages, entrants.without(first))
}

// The `preferred` days in each square where they're a yardstick, and the `fallback` ones elsewhere.
pub spec fn falling_back(preferred: [Day], fallback: [Day]) -> [Day] {
  preferred.filter(day => is_matched(preferred, square_of(day)))
    + fallback.filter(day => not is_matched(preferred, square_of(day)))
}

// This takes all of a cage's days, and not just those that are chosen.
pub spec fn is_too_new(days: [Day]) -> Bool { days.count(day => not day.is_projected) < 21 }

// The cages that may serve in a yardstick.
pub spec fn old_enough(cages: [List<Day>]) -> [Int] {
  range_list(0, cages.size).filter(cage => not is_too_new(nth(cages, cage)))
}

pub spec fn other_than(numbers: [Int], judged: Int) -> [Int] {
  numbers.filter(number => number != judged)
}

// The cages that may serve for one that's being judged.
pub spec fn others_for(cages: [List<Day>], judged: Int) -> [Int] {
  other_than(old_enough(cages), judged)
}

// Which of those others are set aside.
pub spec fn set_aside_among(cages: [List<Day>], others: [Int]) -> [Int] {
  others.filter(other => not remaining(cages, others).has(other))
}

// The days that the judged cage is held to.
pub spec fn days_among(cages: [List<Day>], others: [Int]) -> [Day] {
  falling_back(pooled(cages, remaining(cages, others)), pooled(cages, others))
}

pub spec fn by_feed(days: [Day], feed_count: Int) -> [List<Day>] {
  range_list(0, feed_count).map(feed => days.filter(day => day.entry.feed == feed))
}

// The days on which each feed is compared, which are those of the stretches that it had to itself.
pub spec fn by_diet(days: [Day], feed_count: Int) -> [List<Day>] {
  range_list(0, feed_count).map(feed => days.filter(day => day.diet == Diet.only(feed)))
}

// Under 1,500 g, no fish is held to one that's 150 g heavier or lighter, or to any from 1,500 g up.
pub proof fn only_like_sizes_are_matched(a: Day, b: Day) {
  require square_of(a) == square_of(b) and a.morning_weight < 1_500_000
  claim b.morning_weight < 1_500_000
  claim -150_000 < a.morning_weight - b.morning_weight < 150_000
}

// Less new growth on the same feed never makes less of that feed extra, and no more of it is extra
// than was given.
pub proof fn poor_growth_is_never_rewarded(worse: [Day], better: [Day], others: [Day]) {
  require every square in 0..160 {
    feed_in(worse, square) == feed_in(better, square)
      and new_growth_in(worse, square) <= new_growth_in(better, square)
  }

  claim 0 <= expected_feed(worse, others) <= expected_feed(better, others)

  // It holds in each square, and so for their sum.
  prove every square in 0..160 {
    0 <= expected_feed_in(worse, others, square) <= expected_feed_in(better, others, square)
  }
}

// A cage that feeds at the others' ratio or better wherever it's matched has no extra feed, however
// cold its water or large its fish.
pub proof fn conditions_are_never_blamed(standing: Standing, own: [Day], others: [Day]) {
  require is_standing(standing, own, others)
  require every square in 0..160 {
    if is_matched(others, square) {
      feed_in(own, square) * new_growth_in(others, square)
        <= feed_in(others, square) * new_growth_in(own, square)
    }
  }

  claim standing.extra_feed() <= 0

  prove every square in 0..160 {
    if is_matched(others, square) {
      feed_in(own, square) <= expected_feed_in(own, others, square)
    }
  }
}

// The ratio that's shown for the others lies among those that they had where they're matched, which
// are from `low` to `high`. Rounding can take a gram of feed off each square.
pub proof fn others_ratio_is_among_their_own(
  standing: Standing,
  own: [Day],
  others: [Day],
  low: Int,
  high: Int,
) {
  require is_standing(standing, own, others)
  require every square in 0..160 { has_ratio_between(own, others, square, low, high) }

  spec grown = standing.matched.new_growth
  claim if standing.expected_ratio() is some(ratio) {
    ratio <= high and low * grown < (ratio + 1) * grown + 160 * 1_000_000
  }

  expected_feed_is_between(own, others, 160, low, high)
}

spec fn has_ratio_between(own: [Day], others: [Day], square: Int, low: Int, high: Int) -> Bool {
  (feed, grown) = (feed_in(others, square), new_growth_in(others, square))
  if is_matched(others, square) and new_growth_in(own, square) > 0 {
    low * grown <= feed * 1_000_000 <= high * grown
  } else {
    true
  }
}

proof fn expected_feed_is_between(own: [Day], others: [Day], count: Int, low: Int, high: Int) {
  require count >= 0
    and every square in 0..count { has_ratio_between(own, others, square, low, high) }
  decreases count

  spec squares = range_list(0, count)
  spec feed = squares.sum(square => expected_feed_in(own, others, square))
  spec grown = squares.sum(it => if is_matched(others, it) { new_growth_in(own, it) } else { 0 })
  claim low * grown - count * 1_000_000 <= feed * 1_000_000 <= high * grown

  if count > 0 {
    expected_feed_is_between(own, others, count - 1, low, high)
    last = count - 1
    if is_matched(others, last) and new_growth_in(own, last) > 0 {
      priced_between(
        new_growth_in(own, last),
        feed_in(others, last),
        new_growth_in(others, last),
        low,
        high,
      )
    }
  }
}

proof fn priced_between(own_growth: Int, feed: Int, growth: Int, low: Int, high: Int) {
  require own_growth >= 0 and feed >= 0 and growth > 0
  require low * growth <= feed * 1_000_000 <= high * growth
  claim low * own_growth - 1_000_000 <= own_growth * feed / growth * 1_000_000 <= high * own_growth
}

// What a cage ate and grew where nobody can match it neither hides its waste nor adds to it.
pub proof fn unmatched_days_change_no_verdict(
  a: Standing,
  a_days: [Day],
  b: Standing,
  b_days: [Day],
  others: [Day],
) {
  require tally.is_total(a.tally, a_days.map(day => day.tally)) and is_standing(a, a_days, others)
  require tally.is_total(b.tally, b_days.map(day => day.tally)) and is_standing(b, b_days, others)
  require every square in 0..160 {
    if is_matched(others, square) {
      days_in(a_days, square) == days_in(b_days, square)
        and feed_in(a_days, square) == feed_in(b_days, square)
        and lost_feed_in(a_days, square) == lost_feed_in(b_days, square)
        and growth_in(a_days, square) == growth_in(b_days, square)
        and new_growth_in(a_days, square) == new_growth_in(b_days, square)
    }
  }

  claim a.excess_by_cause() == b.excess_by_cause() and a.verdict() == b.verdict()
  claim a.expected_ratio() == b.expected_ratio()

  // The figures that those come from agree in each square, and so in all.
  prove every square in 0..160 {
    expected_feed_in(a_days, others, square) == expected_feed_in(b_days, others, square)
      and expected_lost_feed_in(a_days, others, square)
        == expected_lost_feed_in(b_days, others, square)
  }

  prove a.expected_feed == b.expected_feed and a.expected_lost_feed == b.expected_lost_feed
  prove a.matched.days == b.matched.days and a.matched.feed == b.matched.feed
  prove a.matched.lost_feed == b.matched.lost_feed and a.matched.growth == b.matched.growth
}

// Setting aside costs no cage a matched day.
pub proof fn no_matched_day_is_lost(own: [Day], cages: [List<Day>], others: [Int]) {
  spec all = pooled(cages, others)
  claim matched_days(own, days_among(cages, others)) >= matched_days(own, all)

  spec kept = pooled(cages, remaining(cages, others))
  prove every square in 0..160 {
    if is_matched(all, square) { is_matched(days_among(cages, others), square) }
  } by {
    falls_back_by_square(kept, all, square)
  }
}

pub proof fn falls_back_by_square(preferred: [Day], fallback: [Day], square: Int) {
  spec days = falling_back(preferred, fallback)
  spec source = if is_matched(preferred, square) { preferred } else { fallback }
  claim days_in(days, square) == days_in(source, square)
  claim feed_in(days, square) == feed_in(source, square)
  claim lost_feed_in(days, square) == lost_feed_in(source, square)
  claim new_growth_in(days, square) == new_growth_in(source, square)
}

pub proof fn same_cages_are_old_enough(a: [List<Day>], b: [List<Day>]) {
  require a.size == b.size and every i in 0..a.size { is_too_new(a[i]) == is_too_new(b[i]) }
  claim identical(old_enough(a), old_enough(b))

  filter_same(
    range_list(0, a.size),
    cage => not is_too_new(nth(a, cage)),
    cage => not is_too_new(nth(b, cage)),
  )
}

pub proof fn same_others_serve(a: [List<Day>], b: [List<Day>], judged: Int) {
  require a.size == b.size
  require every i in 0..a.size { i == judged or is_too_new(a[i]) == is_too_new(b[i]) }
  claim identical(others_for(a, judged), others_for(b, judged))

  same_others_among(a, b, judged, range_list(0, a.size))
}

proof fn same_others_among(a: [List<Day>], b: [List<Day>], judged: Int, numbers: [Int]) {
  require every it in numbers {
    it == judged or is_too_new(nth(a, it)) == is_too_new(nth(b, it))
  }

  decreases numbers.size
  claim identical(
    other_than(numbers.filter(cage => not is_too_new(nth(a, cage))), judged),
    other_than(numbers.filter(cage => not is_too_new(nth(b, cage))), judged),
  )

  if numbers.size > 0 { same_others_among(a, b, judged, numbers[..numbers.size - 1]) }
}

pub proof fn only_the_others_count(a: [List<Day>], b: [List<Day>], others: [Int]) {
  require every number in others { identical(nth(a, number), nth(b, number)) }
  claim set_aside_among(a, others) == set_aside_among(b, others)
  claim identical(days_among(a, others), days_among(b, others))

  only_entrants_count(a, b, others)
  only_entrants_are_pooled(a, b, others)
  filter_same(
    others,
    other => not remaining(a, others).has(other),
    other => not remaining(b, others).has(other),
  )
}

pub proof fn only_entrants_count(a: [List<Day>], b: [List<Day>], entrants: [Int]) {
  require every number in entrants { identical(nth(a, number), nth(b, number)) }
  decreases entrants.size
  claim identical(remaining(a, entrants), remaining(b, entrants))
  claim identical(pooled(a, remaining(a, entrants)), pooled(b, remaining(b, entrants)))

  only_entrants_are_pooled(a, b, entrants)
  prove every at in 0..entrants.size {
    identical(pooled(a, entrants.without(at)), pooled(b, entrants.without(at)))
  } by {
    only_entrants_are_pooled(a, b, entrants.without(at))
  }

  prove identical(places_of(a, entrants), places_of(b, entrants))
  if first_if_wasteful(a, entrants) is some(first) {
    only_entrants_count(a, b, entrants.without(first))
  }
}

proof fn only_entrants_are_pooled(a: [List<Day>], b: [List<Day>], entrants: [Int]) {
  require every number in entrants { identical(nth(a, number), nth(b, number)) }
  claim identical(pooled(a, entrants), pooled(b, entrants))
}
