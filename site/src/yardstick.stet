// Defines "like for like" and setting aside, in the README's words. The claims on `compare` and on
// the rankings say that the code gives these answers. Nothing here is built, and it calls none of
// that code. The lemmas about these definitions are in proofs/yardstick.stet.
import ./comparison { Standing }
import ./diets { Diet }
import ./ledger { Day }
import ./tally { Tally }

part proofs/yardstick

// Eight bands of 2 °C, whose inner edges are 14 °C to 26 °C.
pub spec fn water_band(day: Day) -> Int {
  tenths = day.entry.tenths_celsius
  if tenths < 140 { 0 } else if tenths >= 260 { 7 } else { (tenths - 120) / 20 }
}

// The map and the slider have ten bands of 50 g, by the morning's weight.
pub spec fn map_band(day: Day) -> Int { min(day.morning_weight / 50_000, 9) }

pub spec fn place_on_map(day: Day) -> Int { map_band(day) * 8 + water_band(day) }

// For matching, the tenth ends at 600 g. Then come bands of 100 g, and an open one from 1,500 g.
pub spec fn size_band(day: Day) -> Int {
  weight = day.morning_weight
  if weight < 600_000 { map_band(day) } else { min(10 + (weight - 600_000) / 100_000, 19) }
}

// There are twenty bands of size by eight of temperature.
const bracket_count = 160

spec fn all_brackets() -> [Int] { range_list(0, bracket_count) }

// Two days are alike just when they're in the same bracket.
pub spec fn bracket_of(day: Day) -> Int { size_band(day) * 8 + water_band(day) }

pub spec fn days_in(days: [Day], bracket: Int) -> Int {
  days.sum(day => if bracket_of(day) == bracket { 1 } else { 0 })
}

pub spec fn feed_in(days: [Day], bracket: Int) -> Int {
  claim result >= 0

  days.sum(day => if bracket_of(day) == bracket { day.tally.feed } else { 0 })
}

pub spec fn lost_feed_in(days: [Day], bracket: Int) -> Int {
  days.sum(day => if bracket_of(day) == bracket { day.tally.lost_feed } else { 0 })
}

pub spec fn cost_in(days: [Day], bracket: Int) -> Int {
  days.sum(day => if bracket_of(day) == bracket { day.tally.cost } else { 0 })
}

pub spec fn growth_in(days: [Day], bracket: Int) -> Int {
  days.sum(day => if bracket_of(day) == bracket { day.tally.growth } else { 0 })
}

pub spec fn new_growth_in(days: [Day], bracket: Int) -> Int {
  claim result >= 0

  days.sum(day => if bracket_of(day) == bracket { day.tally.new_growth } else { 0 })
}

// The others are a yardstick where they have 7 days, and some new growth.
pub spec fn is_matched(others: [Day], bracket: Int) -> Bool {
  days_in(others, bracket) >= 7 and new_growth_in(others, bracket) > 0
}

pub spec fn expected_feed_in(own: [Day], others: [Day], bracket: Int) -> Int {
  if not is_matched(others, bracket) { return 0 }
  new_growth_in(own, bracket) * feed_in(others, bracket) / new_growth_in(others, bracket)
}

pub spec fn expected_lost_feed_in(own: [Day], others: [Day], bracket: Int) -> Int {
  if not is_matched(others, bracket) { return 0 }
  new_growth_in(own, bracket) * lost_feed_in(others, bracket) / new_growth_in(others, bracket)
}

// Says that `total` adds up the days in `own` that are in one of these brackets, and are matched.
pub spec fn is_matched_total(total: Tally, own: [Day], others: [Day], brackets: [Int]) -> Bool {
  total.days == brackets.sum(it => if is_matched(others, it) { days_in(own, it) } else { 0 })
    and total.feed == brackets.sum(it => if is_matched(others, it) { feed_in(own, it) } else { 0 })
    and total.lost_feed
      == brackets.sum(it => if is_matched(others, it) { lost_feed_in(own, it) } else { 0 })
    and total.cost == brackets.sum(it => if is_matched(others, it) { cost_in(own, it) } else { 0 })
    and total.growth
      == brackets.sum(it => if is_matched(others, it) { growth_in(own, it) } else { 0 })
    and total.new_growth
      == brackets.sum(it => if is_matched(others, it) { new_growth_in(own, it) } else { 0 })
}

pub spec fn expected_feed(own: [Day], others: [Day]) -> Int {
  all_brackets().sum(bracket => expected_feed_in(own, others, bracket))
}

// Says that this is how the days in `own` stand against those in `others`.
pub spec fn is_standing(standing: Standing, own: [Day], others: [Day]) -> Bool {
  brackets = all_brackets()
  standing.expected_feed == expected_feed(own, others)
    and standing.expected_lost_feed
      == brackets.sum(bracket => expected_lost_feed_in(own, others, bracket))
    and is_matched_total(standing.matched, own, others, brackets)
}

pub spec fn nth(groups: [List<Day>], number: Int) -> [Day] {
  if 0 <= number < groups.size { groups[number] } else { [] }
}

// The days of the groups with these numbers.
pub spec fn pooled(groups: [List<Day>], numbers: [Int]) -> [Day] {
  numbers.flat_map(number => nth(groups, number))
}

// The numbers of every group but one.
pub spec fn all_but(count: Int, left_out: Int) -> [Int] {
  range_list(0, left_out) + range_list(left_out + 1, count)
}

pub spec fn matched_days(own: [Day], others: [Day]) -> Int {
  all_brackets().sum(it => if is_matched(others, it) { days_in(own, it) } else { 0 })
}

pub spec fn matched_feed(own: [Day], others: [Day]) -> Int {
  all_brackets().sum(it => if is_matched(others, it) { feed_in(own, it) } else { 0 })
}

// Where a cage goes in a ranking, lowest first. Those at +∞ go by their feed, the rest by their
// gaps in thousandths, and those with under 21 matched days go last.
pub spec fn place_of(own: [Day], others: [Day]) -> (Int, Int) {
  (used, expected) = (matched_feed(own, others), expected_feed(own, others))
  if matched_days(own, others) < 21 { return (2, 0) }
  if expected != 0 { return (1, -((used - expected) * 1000 / expected)) }
  if used > 0 { (0, -own.sum(day => day.tally.feed)) } else { (1, 0) }
}

// It can be ranked, and is 10% or more over, or at +∞.
pub spec fn is_wasteful(own: [Day], others: [Day]) -> Bool {
  (used, expected) = (matched_feed(own, others), expected_feed(own, others))
  matched_days(own, others) >= 21 and used > expected and 100 * used >= 110 * expected
}

// Which of the entrants comes first when each is ranked against the rest, if that one is wasteful.
pub spec fn first_if_wasteful(cages: [List<Day>], entrants: [Int]) -> Int? {
  claim if result is some(at) { 0 <= at < entrants.size }

  if entrants.is_empty() { return none }
  first = lowest(places_of(cages, entrants))
  own = nth(cages, entrants[first])
  if is_wasteful(own, pooled(cages, entrants.without(first))) { first } else { none }
}

// Where the lowest place is in the list. A tie goes to the one that's listed first.
pub spec fn lowest(places: [(Int, Int)]) -> Int {
  claim if places.size > 0 { is_lowest(places, result) }

  last = places.size - 1
  if last <= 0 { return 0 }
  earlier = lowest(places[..last])
  if places[last] < places[earlier] { last } else { earlier }
}

pub spec fn is_lowest(places: [(Int, Int)], at: Int) -> Bool {
  0 <= at < places.size and every i, place in places {
    if i < at { places[at] < place } else { places[at] <= place }
  }
}

pub spec fn places_of(cages: [List<Day>], entrants: [Int]) -> [(Int, Int)] {
  range_list(0, entrants.size)
    .map(at => place_of(nth(cages, entrants[at]), pooled(cages, entrants.without(at))))
}

// The entrants that remain once the wasteful have been set aside, one at a time.
pub spec fn remaining(cages: [List<Day>], entrants: [Int]) -> [Int] {
  decreases entrants.size

  first = first_if_wasteful(cages, entrants) else return entrants
  remaining(cages, entrants.without(first))
}

// The `preferred` days in each bracket where they're a yardstick, and the `fallback` ones
// elsewhere.
pub spec fn falling_back(preferred: [Day], fallback: [Day]) -> [Day] {
  preferred.filter(day => is_matched(preferred, bracket_of(day)))
    + fallback.filter(day => not is_matched(preferred, bracket_of(day)))
}

// This takes all of a cage's days, and not just those that are chosen.
pub spec fn is_too_new(days: [Day]) -> Bool { days.count(day => not day.is_projected) < 21 }

// The cages that may serve in a yardstick.
pub spec fn old_enough(cages: [List<Day>]) -> [Int] {
  range_list(0, cages.size).filter(cage => not is_too_new(nth(cages, cage)))
}

pub spec fn other_than(numbers: [Int], judged: Int) -> [Int] {
  numbers.filter(number => number != judged)
}

// The cages that may serve for one that's being judged.
pub spec fn others_for(cages: [List<Day>], judged: Int) -> [Int] {
  other_than(old_enough(cages), judged)
}

// Which of those others are set aside.
pub spec fn set_aside_among(cages: [List<Day>], others: [Int]) -> [Int] {
  others.filter(other => not remaining(cages, others).has(other))
}

// The days that the judged cage is held to.
pub spec fn days_among(cages: [List<Day>], others: [Int]) -> [Day] {
  falling_back(pooled(cages, remaining(cages, others)), pooled(cages, others))
}

pub spec fn by_feed(days: [Day], feed_count: Int) -> [List<Day>] {
  range_list(0, feed_count).map(feed => days.filter(day => day.entry.feed == feed))
}

// The days on which each feed is compared, which are those of the stretches that it had to itself.
pub spec fn by_diet(days: [Day], feed_count: Int) -> [List<Day>] {
  range_list(0, feed_count).map(feed => days.filter(day => day.diet == Diet.only(feed)))
}
