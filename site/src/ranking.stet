// Puts the cages in order, and compares the feeds, over the days that are selected.
import ./comparison { Group, Standing, compare, days_by_group }
import ./conditions { Selection, cell_of }
import ./feeds { Feed }
import ./ledger { Day }
import ./logbook { Logbook }
import ./tally
import ./yardstick { all_but, is_standing, pooled }

// A cage that's this many thousandths over is no yardstick for the rest.
pub const set_aside_from = 100

// A cage is known by its place in the list that was ranked. `set_aside` has the cages that were too
// wasteful to be this one's yardstick.
pub data Ranked { cage: Int, standing: Standing, set_aside: List<Int> = [] }

// The most wasteful cage comes first, and those that can't be judged come last.
pub fn rank_cages(cages: [List<Day>], selection: Selection) -> List<Ranked> {
  claim is_permutation(result.map(row => row.cage), range_list(0, cages.size))
  claim every row in result {
    days = cages[row.cage].filter(day => selection.has(day) and not day.is_projected)
    tally.is_total(row.standing.tally, days.map(day => day.tally))
  }

  // Each cage is priced against the same choice of days in the other cages, less the wasteful.
  spec chosen = cages.map(days => days.filter(day => selection.has(day) and not day.is_projected))
  claim every row in result {
    is_standing(row.standing, chosen[row.cage], yardstick.days_for(chosen, row.cage))
      and row.set_aside == yardstick.set_aside_for(chosen, row.cage)
  }

  claim every i in 1..result.size { may_precede(result[i - 1].standing, result[i].standing) }

  groups = cages.map(days => Group(selection.counted(days)))
  var rows = List.filled_by(cages.size, cage => row_of(groups, cage))
  rows.sort_by(row => order_of(row.standing))
  rows
}

fn row_of(groups: [Group], cage: Int) -> Ranked {
  proved require 0 <= cage < groups.size

  spec days = days_by_group(groups)
  claim result.cage == cage and result.set_aside == yardstick.set_aside_for(days, cage)
  claim tally.is_total(result.standing.tally, days[cage].map(day => day.tally))
  claim is_standing(result.standing, days[cage], yardstick.days_for(days, cage))

  var others = numbers_below(groups.size)
  others.remove(cage)
  remaining = without_the_wasteful(groups, others)
  Ranked {
    cage,
    standing: comparison.judge(groups, cage, remaining, others),
    set_aside: others.filter(other => not remaining.has(other)),
  }
}

// Ranks the entrants among themselves, and again without the first for as long as that's wasteful.
fn without_the_wasteful(groups: [Group], entrants: [Int]) -> List<Int> {
  proved require every number in entrants { 0 <= number < groups.size }
  claim identical(result, yardstick.remaining(days_by_group(groups), entrants))
  claim every number in result { 0 <= number < groups.size }

  var remaining: List<Int> = entrants
  while first_if_wasteful(groups, remaining) is some(first) { remaining.remove(first) }

  remaining
}

fn first_if_wasteful(groups: [Group], entrants: [Int]) -> Int? {
  proved require every number in entrants { 0 <= number < groups.size }
  claim result == yardstick.first_if_wasteful(days_by_group(groups), entrants)

  standings = compare(groups, entrants)
  first = try standings.find_min_by(order_of)
  if is_wasteful(standings[first]) { first } else { none }
}

fn is_wasteful(standing: Standing) -> Bool {
  standing.is_off_the_scale() or (standing.excess() is some(excess) and excess >= set_aside_from)
}

fn numbers_below(count: Size) -> List<Int> { List.filled_by(count, number => number) }

spec fn may_precede(upper: Standing, lower: Standing) -> Bool {
  if lower.is_off_the_scale() {
    upper.is_off_the_scale() and upper.tally.feed >= lower.tally.feed
  } else if lower.excess() is some(gap) {
    upper.is_off_the_scale() or (upper.excess() is some(higher) and higher >= gap)
  } else {
    true
  }
}

fn order_of(standing: Standing) -> (Int, Int) {
  if standing.is_off_the_scale() { return (0, -standing.tally.feed) }
  if standing.excess() is some(excess) { (1, -excess) } else { (2, 0) }
}

// Each feed against the other feeds, in the order of `Feed.all`. The selection's own feed is
// ignored, since there would be nothing left to compare it with.
pub fn compare_feeds(days: [Day], selection: Selection) -> List<Standing> {
  spec chosen = Feed.all.map(
    feed => days.filter(
      day => day.entry.feed == feed and selection.has_cell(cell_of(day)) and not day.is_projected
    )
  )
  claim result.size == Feed.all.size
  claim every i, standing in result {
    tally.is_total(standing.tally, chosen[i].map(day => day.tally))
      and is_standing(standing, chosen[i], pooled(chosen, all_but(chosen.size, i)))
  }

  groups = Feed.all.map(feed => Selection { ..selection, feed }.counted(days))
  prove every i in 0..Feed.all.size { identical(groups[i], chosen[i]) } by {
    filter_same(
      days,
      day => Selection { ..selection, feed: Feed.all[i] }.has(day) and not day.is_projected,
      day => day.entry.feed == Feed.all[i]
        and selection.has_cell(cell_of(day))
        and not day.is_projected,
    )
  }

  compare(groups.map(group => Group(group)), numbers_below(groups.size))
}

// Nothing that's written after a cage's latest weighing changes the ranking or the feeds' figures,
// whatever is selected. `days` and `other_days` are what the page makes of two sets of books.
pub proof fn later_entries_change_no_ranking(
  books: [Logbook],
  days: [List<Day>],
  other_books: [Logbook],
  other_days: [List<Day>],
  selection: Selection,
) {
  require books.size == days.size == other_books.size == other_days.size
  require every i, book in books {
    ledger.days_of(book) returns _ and identical(days[i], ledger.days_of(book))
  }

  require every i, book in other_books {
    ledger.days_of(book) returns _ and identical(other_days[i], ledger.days_of(book))
  }

  require every i, book in books { logbook.agree_until_weighed(book, other_books[i]) }
  claim rank_cages(days, selection) == rank_cages(other_days, selection)
  claim compare_feeds(days.flatten(), selection) == compare_feeds(other_days.flatten(), selection)

  prove every i in 0..days.size {
    identical(
      days[i].filter(day => not day.is_projected),
      other_days[i].filter(day => not day.is_projected),
    )
  } by {
    ledger.later_entries_change_no_measured_day(books[i], other_books[i])
  }

  prove every i in 0..days.size {
    identical(selection.counted(days[i]), selection.counted(other_days[i]))
  } by {
    counted_days_are_measured(days[i], other_days[i], selection)
  }

  farms_days_are_measured(days, other_days)
  if days.flatten() returns all and other_days.flatten() returns other_all {
    projected_days_change_no_feed(all, other_all, selection)
  }
}

proof fn projected_days_change_no_feed(a: [Day], b: [Day], selection: Selection) {
  require identical(a.filter(day => not day.is_projected), b.filter(day => not day.is_projected))
  claim compare_feeds(a, selection) == compare_feeds(b, selection)

  prove every feed in Feed.all {
    identical(
      Selection { ..selection, feed }.counted(a),
      Selection { ..selection, feed }.counted(b),
    )
  } by {
    counted_days_are_measured(a, b, Selection { ..selection, feed })
  }
}

proof fn farms_days_are_measured(a: [List<Day>], b: [List<Day>]) {
  require a.size == b.size
  require every i in 0..a.size {
    identical(a[i].filter(day => not day.is_projected), b[i].filter(day => not day.is_projected))
  }

  claim identical(
    a.flat_map(days => days).filter(day => not day.is_projected),
    b.flat_map(days => days).filter(day => not day.is_projected),
  )

  if a.size > 0 { farms_days_are_measured(a[1..], b[1..]) }
}

proof fn counted_days_are_measured(a: [Day], b: [Day], selection: Selection) {
  require identical(a.filter(day => not day.is_projected), b.filter(day => not day.is_projected))
  claim identical(selection.counted(a), selection.counted(b))
}
