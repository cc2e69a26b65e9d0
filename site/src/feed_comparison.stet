// Compares each feed with the other feeds, over the days that are selected.
import ./comparison { Group, Standing, compare, days_by_group, groups_of, numbers_below, total_of }
import ./conditions { Selection, square_of }
import ./diets { Diet }
import ./feeds { Feed }
import ./ledger { Day }
import ./setting_aside { old_enough, without_the_wasteful }
import ./tally { Tally }
import ./yardstick { all_but, by_diet, by_feed, is_standing, pooled }

// Each feed's standing, in the farm's order. The selection's own feed is ignored, since there would
// be nothing left to compare it with. A standing's `tally` counts every day that names the feed,
// but only the cages that aren't too new or set aside are compared, and only on the stretches in
// which they were given one feed.
pub fn compare_feeds(cages: [List<Day>], feed_count: Size, selection: Selection) -> List<Standing> {
  spec chosen = on_any_feed(cages, selection)
  spec everyone = range_list(0, cages.size)
  claim result.size == feed_count
  claim every i, standing in result {
    tally.is_total(
      standing.tally,
      by_feed(pooled(chosen, everyone), feed_count)[i].map(day => day.tally),
    )
  }

  // No feed is compared on growth that it shared with another, on either side.
  spec serving = yardstick.remaining(chosen, yardstick.old_enough(cages))
  spec kept = by_diet(pooled(chosen, serving), feed_count)
  claim every i, standing in result {
    is_standing(standing, kept[i], pooled(kept, all_but(feed_count, i)))
  }

  any_feed = Selection { ..selection, feed: none }
  groups = groups_of(cages.map(days => any_feed.counted(days)))
  proof every_feeds_days_are_counted(cages, selection, days_by_group(groups))
  remaining = without_the_wasteful(groups, old_enough(cages))
  standings = each_against_the_rest(days_given_alone(groups, remaining, feed_count))
  List.filled_by(feed_count, feed => Standing {
    ..standings[feed],
    tally: total_named(groups, feed),
  })
}

// Each cage's measured days at the selected sizes and temperatures.
pub spec fn on_any_feed(cages: [List<Day>], selection: Selection) -> [List<Day>] {
  cages.map(
    days => days.filter(day => selection.has_square(square_of(day)) and not day.is_projected)
  )
}

// A group for each feed, of the stretches in which these cages were given no other.
fn days_given_alone(cages: [Group], numbers: [Int], feed_count: Size) -> List<Group> {
  proved require every number in numbers { 0 <= number < cages.size }
  claim identical(days_by_group(result), by_diet(pooled(days_by_group(cages), numbers), feed_count))

  groups_of(
    List.filled_by(
      feed_count,
      feed => days_where(cages, numbers, day => day.diet == Diet.only(feed)),
    )
  )
}

fn each_against_the_rest(feeds: [Group]) -> List<Standing> {
  spec days = days_by_group(feeds)
  claim result.size == feeds.size
  claim every i, standing in result {
    is_standing(standing, days[i], pooled(days, all_but(feeds.size, i)))
  }

  compare(feeds, numbers_below(feeds.size))
}

// The total of every cage's days whose rows name this feed, whether or not any of it was given.
fn total_named(cages: [Group], feed: Feed) -> Tally {
  spec days = pooled(days_by_group(cages), range_list(0, cages.size))
  claim tally.is_total(result, days.filter(day => day.entry.feed == feed).map(day => day.tally))

  total_of(days_where(cages, numbers_below(cages.size), day => day.entry.feed == feed))
}

// The days that are wanted, from the cages with these numbers.
fn days_where(cages: [Group], numbers: [Int], is_wanted: fn(Day) -> Bool) -> List<Day> {
  proved require every number in numbers { 0 <= number < cages.size }
  claim identical(result, pooled(days_by_group(cages), numbers).filter(is_wanted))
  claim every day in result { not day.is_projected }

  numbers.flat_map(number => cages[number].days.filter(is_wanted))
}

proof fn every_feeds_days_are_counted(
  cages: [List<Day>],
  selection: Selection,
  counted: [List<Day>],
) {
  spec any_feed = Selection { ..selection, feed: none }

  require identical(counted, cages.map(days => any_feed.counted(days)))

  claim identical(counted, on_any_feed(cages, selection))
}
