// Puts the cages in order, and compares the feeds, over the days that are selected.
import ./comparison { Group, Standing, compare, days_by_group, groups_of, numbers_below }
import ./conditions { Selection, cell_of }
import ./diets { Diet }
import ./feeds { Feed }
import ./ledger { Day }
import ./setting_aside { old_enough, without_the_wasteful }
import ./tally
import ./yardstick { all_but, by_diet, by_feed, days_among, is_standing, others_for, pooled }

// A cage is known by its place in the list that was ranked. `set_aside` has the cages that were too
// wasteful to be this one's yardstick.
pub data Ranked { cage: Int, standing: Standing, set_aside: List<Int> = [] }

// The most wasteful cage comes first, and those that can't be judged come last.
pub fn rank_cages(cages: [List<Day>], selection: Selection) -> List<Ranked> {
  claim is_permutation(result.map(row => row.cage), range_list(0, cages.size))
  claim every row in result {
    days = cages[row.cage].filter(day => selection.has(day) and not day.is_projected)
    tally.is_total(row.standing.tally, days.map(day => day.tally))
  }

  // Each cage is priced against the same choice of days in the other cages, less those that are too
  // new and the wasteful.
  spec chosen = chosen_in(cages, selection)
  claim every row in result {
    others = others_for(cages, row.cage)
    is_standing(row.standing, chosen[row.cage], days_among(chosen, others))
      and row.set_aside == yardstick.set_aside_among(chosen, others)
  }

  claim every i in 1..result.size { may_precede(result[i - 1].standing, result[i].standing) }

  groups = groups_of(cages.map(days => selection.counted(days)))
  prove identical(days_by_group(groups), chosen)
  entrants = old_enough(cages)
  var rows = List.filled_by(cages.size, cage => row_of(groups, cage, entrants))

  // Each cage has one row before the sort, and so after it.
  prove identical(rows.map(row => row.cage), range_list(0, cages.size))
  rows.sort_by(row => row.standing.sort_key())
  prove every i in 1..rows.size { may_precede(rows[i - 1].standing, rows[i].standing) } by {
    sorts_by_gap(rows[i - 1].standing, rows[i].standing)
  }

  rows
}

pub spec fn chosen_in(cages: [List<Day>], selection: Selection) -> [List<Day>] {
  cages.map(days => days.filter(day => selection.has(day) and not day.is_projected))
}

fn row_of(groups: [Group], cage: Int, entrants: [Int]) -> Ranked {
  proved require 0 <= cage < groups.size
  proved require every number in entrants { 0 <= number < groups.size }

  spec days = days_by_group(groups)
  spec peers = yardstick.other_than(entrants, cage)
  claim result.cage == cage and result.set_aside == yardstick.set_aside_among(days, peers)
  claim tally.is_total(result.standing.tally, days[cage].map(day => day.tally))
  claim is_standing(result.standing, days[cage], days_among(days, peers))

  others = entrants.filter(other => other != cage)
  remaining = without_the_wasteful(groups, others)
  Ranked {
    cage,
    standing: comparison.judge(groups, cage, remaining, others),
    set_aside: others.filter(other => not remaining.has(other)),
  }
}

spec fn may_precede(upper: Standing, lower: Standing) -> Bool {
  if lower.is_off_the_scale() {
    upper.is_off_the_scale() and upper.tally.feed >= lower.tally.feed
  } else if lower.excess() is some(gap) {
    upper.is_off_the_scale() or (upper.excess() is some(higher) and higher >= gap)
  } else {
    true
  }
}

proof fn sorts_by_gap(upper: Standing, lower: Standing) {
  require upper.sort_key() returns _ and lower.sort_key() returns _
  require upper.sort_key() <= lower.sort_key()
  claim may_precede(upper, lower)
}

// Each feed against the other feeds, in the farm's order. The selection's own feed is
// ignored, since there would be nothing left to compare it with. A standing's `tally` counts every
// day that names the feed, but only the cages that aren't too new or set aside are compared, and
// only on the stretches in which they had one feed.
pub fn compare_feeds(cages: [List<Day>], feed_count: Size, selection: Selection) -> List<Standing> {
  spec chosen = on_any_feed(cages, selection)
  spec everyone = range_list(0, cages.size)
  claim result.size == feed_count
  claim every i, standing in result {
    tally.is_total(
      standing.tally,
      by_feed(pooled(chosen, everyone), feed_count)[i].map(day => day.tally),
    )
  }

  // No feed is compared on growth that it shared with another, on either side.
  spec serving = yardstick.remaining(chosen, yardstick.old_enough(cages))
  spec kept = by_diet(pooled(chosen, serving), feed_count)
  claim every i, standing in result {
    is_standing(standing, kept[i], pooled(kept, all_but(feed_count, i)))
  }

  any_feed = Selection { ..selection, feed: none }
  groups = groups_of(cages.map(days => any_feed.counted(days)))
  prove every i in 0..cages.size { identical(days_by_group(groups)[i], chosen[i]) } by {
    filter_same(
      cages[i],
      day => any_feed.has(day) and not day.is_projected,
      day => selection.has_cell(cell_of(day)) and not day.is_projected,
    )
  }

  prove identical(days_by_group(groups), chosen)
  all = numbers_below(cages.size)
  prove identical(all, everyone)
  remaining = without_the_wasteful(groups, old_enough(cages))
  feeds = groups_of(List.filled_by(feed_count, feed => days_only_on(feed, groups, remaining)))
  prove identical(days_by_group(feeds), kept)
  numbers = numbers_below(feeds.size)
  prove every i in 0..feeds.size { identical(numbers.without(i), all_but(feeds.size, i)) }
  standings = compare(feeds, numbers)
  List.filled_by(feeds.size, i => {
    Standing { ..standings[i], tally: comparison.total_of(days_on(i, groups, all)) }
  })
}

pub spec fn on_any_feed(cages: [List<Day>], selection: Selection) -> [List<Day>] {
  cages.map(days => days.filter(day => selection.has_cell(cell_of(day)) and not day.is_projected))
}

// The days that the cages with these numbers spent on a feed.
fn days_on(feed: Feed, groups: [Group], numbers: [Int]) -> List<Day> {
  proved require every number in numbers { 0 <= number < groups.size }
  claim identical(
    result,
    pooled(days_by_group(groups), numbers).filter(day => day.entry.feed == feed),
  )

  numbers.flat_map(number => groups[number].days.filter(day => day.entry.feed == feed))
}

// Their days in the stretches where it was the only feed given.
fn days_only_on(feed: Feed, groups: [Group], numbers: [Int]) -> List<Day> {
  proved require every number in numbers { 0 <= number < groups.size }
  claim identical(
    result,
    pooled(days_by_group(groups), numbers).filter(day => day.diet == Diet.only(feed)),
  )
  claim every day in result { not day.is_projected }

  numbers.flat_map(number => groups[number].days.filter(day => day.diet == Diet.only(feed)))
}
