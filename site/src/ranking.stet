// Puts the cages in order, and compares the feeds, over the days that are selected.
import ./comparison { Standing, compare }
import ./conditions { Selection, cell_of }
import ./feeds { Feed }
import ./ledger { Day }
import ./tally
import ./yardstick { all_but, is_standing }

// `cage` is the cage's place in the list that was ranked.
pub data Ranked { cage: Int, standing: Standing }

// The most wasteful cage comes first, and those that can't be judged come last.
pub fn rank_cages(cages: [List<Day>], selection: Selection) -> List<Ranked> {
  claim is_permutation(result.map(row => row.cage), range_list(0, cages.size))
  claim every row in result {
    days = cages[row.cage].filter(day => selection.has(day) and not day.is_projected)
    tally.is_total(row.standing.tally, days.map(day => day.tally))
  }

  // Each cage is priced against the same choice of days in all the other cages.
  spec chosen = cages.map(days => days.filter(day => selection.has(day) and not day.is_projected))
  claim every row in result {
    is_standing(row.standing, chosen[row.cage], all_but(chosen, row.cage))
  }

  claim every i in 1..result.size { may_precede(result[i - 1].standing, result[i].standing) }

  standings = compare(cages.map(days => selection.counted(days)))
  var rows = List.filled_by(cages.size, cage => Ranked { cage, standing: standings[cage] })
  rows.sort_by(row => order_of(row.standing))
  rows
}

spec fn may_precede(upper: Standing, lower: Standing) -> Bool {
  if lower.is_off_the_scale() {
    upper.is_off_the_scale() and upper.tally.feed >= lower.tally.feed
  } else if lower.excess() is some(gap) {
    upper.is_off_the_scale() or (upper.excess() is some(higher) and higher >= gap)
  } else {
    true
  }
}

fn order_of(standing: Standing) -> (Int, Int) {
  if standing.is_off_the_scale() { return (0, -standing.tally.feed) }
  if standing.excess() is some(excess) { (1, -excess) } else { (2, 0) }
}

// Each feed against the other feeds, in the order of `Feed.all`. The selection's own feed is
// ignored, since there would be nothing left to compare it with.
pub fn compare_feeds(days: [Day], selection: Selection) -> List<Standing> {
  spec chosen = Feed.all.map(
    feed => days.filter(
      day => day.entry.feed == feed and selection.has_cell(cell_of(day)) and not day.is_projected
    )
  )
  claim result.size == Feed.all.size
  claim every i, standing in result {
    tally.is_total(standing.tally, chosen[i].map(day => day.tally))
      and is_standing(standing, chosen[i], all_but(chosen, i))
  }

  groups = Feed.all.map(feed => Selection { ..selection, feed }.counted(days))
  prove every i in 0..Feed.all.size { identical(groups[i], chosen[i]) } by {
    filter_same(
      days,
      day => Selection { ..selection, feed: Feed.all[i] }.has(day) and not day.is_projected,
      day => day.entry.feed == Feed.all[i]
        and selection.has_cell(cell_of(day))
        and not day.is_projected,
    )
  }

  prove identical(groups, chosen)
  compare(groups)
}
