// What follows from the definitions in yardstick.stet, for any days.
part of yardstick

// Under 1,500 g, no fish is held to one that's 150 g heavier or lighter, or to any from 1,500 g up.
pub proof fn only_like_sizes_are_matched(a: Day, b: Day) {
  require bracket_of(a) == bracket_of(b) and a.morning_weight < 1_500_000
  claim b.morning_weight < 1_500_000
  claim -150_000 < a.morning_weight - b.morning_weight < 150_000
}

// Less new growth on the same feed never makes less of that feed extra, and no more of it is extra
// than was given.
pub proof fn poor_growth_is_never_rewarded(worse: [Day], better: [Day], others: [Day]) {
  require every bracket in 0..bracket_count {
    feed_in(worse, bracket) == feed_in(better, bracket)
      and new_growth_in(worse, bracket) <= new_growth_in(better, bracket)
  }

  claim 0 <= expected_feed(worse, others) <= expected_feed(better, others)

  // It holds in each bracket, and so for their sum.
  prove every bracket in 0..bracket_count {
    0 <= expected_feed_in(worse, others, bracket) <= expected_feed_in(better, others, bracket)
  }
}

// A cage that feeds at the others' ratio or better wherever it's matched has no extra feed, however
// cold its water or large its fish.
pub proof fn conditions_are_never_blamed(standing: Standing, own: [Day], others: [Day]) {
  require is_standing(standing, own, others)
  require every bracket in 0..bracket_count {
    if is_matched(others, bracket) {
      feed_in(own, bracket) * new_growth_in(others, bracket)
        <= feed_in(others, bracket) * new_growth_in(own, bracket)
    }
  }

  claim standing.extra_feed() <= 0

  prove every bracket in 0..bracket_count {
    if is_matched(others, bracket) {
      feed_in(own, bracket) <= expected_feed_in(own, others, bracket)
    }
  }
}

// The ratio that's shown for the others lies among those that they had where they're matched, which
// are from `low` to `high`. Rounding can take a gram of feed off each bracket.
pub proof fn others_ratio_is_among_their_own(
  standing: Standing,
  own: [Day],
  others: [Day],
  low: Int,
  high: Int,
) {
  require is_standing(standing, own, others)
  require every bracket in 0..bracket_count { has_ratio_between(own, others, bracket, low, high) }

  spec grown = standing.matched.new_growth
  claim if standing.expected_ratio() is some(ratio) {
    ratio <= high and low * grown < (ratio + 1) * grown + bracket_count * 1_000_000
  }

  expected_feed_is_between(own, others, bracket_count, low, high)
}

spec fn has_ratio_between(own: [Day], others: [Day], bracket: Int, low: Int, high: Int) -> Bool {
  (feed, grown) = (feed_in(others, bracket), new_growth_in(others, bracket))
  if is_matched(others, bracket) and new_growth_in(own, bracket) > 0 {
    low * grown <= feed * 1_000_000 <= high * grown
  } else {
    true
  }
}

proof fn expected_feed_is_between(own: [Day], others: [Day], count: Int, low: Int, high: Int) {
  require count >= 0
    and every bracket in 0..count { has_ratio_between(own, others, bracket, low, high) }
  decreases count

  spec brackets = range_list(0, count)
  spec feed = brackets.sum(bracket => expected_feed_in(own, others, bracket))
  spec grown = brackets.sum(it => if is_matched(others, it) { new_growth_in(own, it) } else { 0 })
  claim low * grown - count * 1_000_000 <= feed * 1_000_000 <= high * grown

  if count > 0 {
    expected_feed_is_between(own, others, count - 1, low, high)
    last = count - 1
    if is_matched(others, last) and new_growth_in(own, last) > 0 {
      priced_between(
        new_growth_in(own, last),
        feed_in(others, last),
        new_growth_in(others, last),
        low,
        high,
      )
    }
  }
}

proof fn priced_between(own_growth: Int, feed: Int, growth: Int, low: Int, high: Int) {
  require own_growth >= 0 and feed >= 0 and growth > 0
  require low * growth <= feed * 1_000_000 <= high * growth
  claim low * own_growth - 1_000_000 <= own_growth * feed / growth * 1_000_000 <= high * own_growth
}

// What a cage ate and grew where nobody can match it neither hides its waste nor adds to it.
pub proof fn unmatched_days_change_no_verdict(
  a: Standing,
  a_days: [Day],
  b: Standing,
  b_days: [Day],
  others: [Day],
) {
  require tally.is_total(a.tally, a_days.map(day => day.tally)) and is_standing(a, a_days, others)
  require tally.is_total(b.tally, b_days.map(day => day.tally)) and is_standing(b, b_days, others)
  require every bracket in 0..bracket_count {
    if is_matched(others, bracket) {
      days_in(a_days, bracket) == days_in(b_days, bracket)
        and feed_in(a_days, bracket) == feed_in(b_days, bracket)
        and lost_feed_in(a_days, bracket) == lost_feed_in(b_days, bracket)
        and growth_in(a_days, bracket) == growth_in(b_days, bracket)
        and new_growth_in(a_days, bracket) == new_growth_in(b_days, bracket)
    }
  }

  claim a.excess_by_cause() == b.excess_by_cause() and a.verdict() == b.verdict()
  claim a.expected_ratio() == b.expected_ratio()

  // The figures that those come from agree in each bracket, and so in all.
  prove every bracket in 0..bracket_count {
    expected_feed_in(a_days, others, bracket) == expected_feed_in(b_days, others, bracket)
      and expected_lost_feed_in(a_days, others, bracket)
        == expected_lost_feed_in(b_days, others, bracket)
  }

  prove a.expected_feed == b.expected_feed and a.expected_lost_feed == b.expected_lost_feed
  prove a.matched.days == b.matched.days and a.matched.feed == b.matched.feed
  prove a.matched.lost_feed == b.matched.lost_feed and a.matched.growth == b.matched.growth
}

// Setting aside costs no cage a matched day.
pub proof fn no_matched_day_is_lost(own: [Day], cages: [List<Day>], others: [Int]) {
  spec all = pooled(cages, others)
  claim matched_days(own, days_among(cages, others)) >= matched_days(own, all)

  spec kept = pooled(cages, remaining(cages, others))
  prove every bracket in 0..bracket_count {
    if is_matched(all, bracket) { is_matched(days_among(cages, others), bracket) }
  } by {
    falls_back_by_bracket(kept, all, bracket)
  }
}

pub proof fn falls_back_by_bracket(preferred: [Day], fallback: [Day], bracket: Int) {
  spec days = falling_back(preferred, fallback)
  spec source = if is_matched(preferred, bracket) { preferred } else { fallback }
  claim days_in(days, bracket) == days_in(source, bracket)
  claim feed_in(days, bracket) == feed_in(source, bracket)
  claim lost_feed_in(days, bracket) == lost_feed_in(source, bracket)
  claim new_growth_in(days, bracket) == new_growth_in(source, bracket)
}

pub proof fn same_cages_are_old_enough(a: [List<Day>], b: [List<Day>]) {
  require a.size == b.size and every i in 0..a.size { is_too_new(a[i]) == is_too_new(b[i]) }
  claim identical(old_enough(a), old_enough(b))

  filter_same(
    range_list(0, a.size),
    cage => not is_too_new(nth(a, cage)),
    cage => not is_too_new(nth(b, cage)),
  )
}

pub proof fn same_others_serve(a: [List<Day>], b: [List<Day>], judged: Int) {
  require a.size == b.size
  require every i in 0..a.size { i == judged or is_too_new(a[i]) == is_too_new(b[i]) }
  claim identical(others_for(a, judged), others_for(b, judged))

  same_others_among(a, b, judged, range_list(0, a.size))
}

proof fn same_others_among(a: [List<Day>], b: [List<Day>], judged: Int, numbers: [Int]) {
  require every it in numbers {
    it == judged or is_too_new(nth(a, it)) == is_too_new(nth(b, it))
  }

  decreases numbers.size
  claim identical(
    other_than(numbers.filter(cage => not is_too_new(nth(a, cage))), judged),
    other_than(numbers.filter(cage => not is_too_new(nth(b, cage))), judged),
  )

  if numbers.size > 0 { same_others_among(a, b, judged, numbers[..numbers.size - 1]) }
}

pub proof fn only_the_others_count(a: [List<Day>], b: [List<Day>], others: [Int]) {
  require every number in others { identical(nth(a, number), nth(b, number)) }
  claim set_aside_among(a, others) == set_aside_among(b, others)
  claim identical(days_among(a, others), days_among(b, others))

  only_entrants_count(a, b, others)
  only_entrants_are_pooled(a, b, others)
  filter_same(
    others,
    other => not remaining(a, others).has(other),
    other => not remaining(b, others).has(other),
  )
}

pub proof fn only_entrants_count(a: [List<Day>], b: [List<Day>], entrants: [Int]) {
  require every number in entrants { identical(nth(a, number), nth(b, number)) }
  decreases entrants.size
  claim identical(remaining(a, entrants), remaining(b, entrants))
  claim identical(pooled(a, remaining(a, entrants)), pooled(b, remaining(b, entrants)))

  only_entrants_are_pooled(a, b, entrants)
  prove every at in 0..entrants.size {
    identical(pooled(a, entrants.without(at)), pooled(b, entrants.without(at)))
  } by {
    only_entrants_are_pooled(a, b, entrants.without(at))
  }

  prove identical(places_of(a, entrants), places_of(b, entrants))
  if first_if_wasteful(a, entrants) is some(first) {
    only_entrants_count(a, b, entrants.without(first))
  }
}

proof fn only_entrants_are_pooled(a: [List<Day>], b: [List<Day>], entrants: [Int]) {
  require every number in entrants { identical(nth(a, number), nth(b, number)) }
  claim identical(pooled(a, entrants), pooled(b, entrants))
}
