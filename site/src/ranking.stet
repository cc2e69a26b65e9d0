// Puts the cages in order, over the days that are selected.
import ./comparison { Group, Standing, days_by_group, groups_of }
import ./conditions { Selection }
import ./ledger { Day }
import ./setting_aside { old_enough, without_the_wasteful }
import ./tally
import ./yardstick { days_among, is_standing, others_for }

// A cage is known by its place in the list that was ranked. `set_aside` has the cages that were too
// wasteful to be this one's yardstick.
pub data Ranked { cage: Int, standing: Standing, set_aside: List<Int> = [] }

// The most wasteful cage comes first, and those that can't be judged come last.
pub fn rank_cages(cages: [List<Day>], selection: Selection) -> List<Ranked> {
  claim is_permutation(result.map(row => row.cage), range_list(0, cages.size))
  claim every row in result {
    days = cages[row.cage].filter(day => selection.has(day) and not day.is_projected)
    tally.is_total(row.standing.tally, days.map(day => day.tally))
  }

  // Each cage is priced against the same choice of days in the other cages, less those that are too
  // new and the wasteful.
  spec chosen = chosen_in(cages, selection)
  claim every row in result {
    others = others_for(cages, row.cage)
    is_standing(row.standing, chosen[row.cage], days_among(chosen, others))
      and row.set_aside == yardstick.set_aside_among(chosen, others)
  }

  claim every i in 1..result.size { may_precede(result[i - 1].standing, result[i].standing) }

  groups = groups_of(cages.map(days => selection.counted(days)))
  prove identical(days_by_group(groups), chosen)
  entrants = old_enough(cages)
  var rows = List.filled_by(cages.size, cage => row_of(groups, cage, entrants))

  // Each cage has one row before the sort, and so after it.
  prove identical(rows.map(row => row.cage), range_list(0, cages.size))
  rows.sort_by(row => row.standing.sort_key())
  prove every i in 1..rows.size { may_precede(rows[i - 1].standing, rows[i].standing) } by {
    sorts_by_gap(rows[i - 1].standing, rows[i].standing)
  }

  rows
}

pub spec fn chosen_in(cages: [List<Day>], selection: Selection) -> [List<Day>] {
  cages.map(days => days.filter(day => selection.has(day) and not day.is_projected))
}

fn row_of(groups: [Group], cage: Int, entrants: [Int]) -> Ranked {
  proved require 0 <= cage < groups.size
  proved require every number in entrants { 0 <= number < groups.size }

  spec days = days_by_group(groups)
  spec peers = yardstick.other_than(entrants, cage)
  claim result.cage == cage and result.set_aside == yardstick.set_aside_among(days, peers)
  claim tally.is_total(result.standing.tally, days[cage].map(day => day.tally))
  claim is_standing(result.standing, days[cage], days_among(days, peers))

  others = entrants.filter(other => other != cage)
  remaining = without_the_wasteful(groups, others)
  Ranked {
    cage,
    standing: comparison.judge(groups, cage, remaining, others),
    set_aside: others.filter(other => not remaining.has(other)),
  }
}

spec fn may_precede(upper: Standing, lower: Standing) -> Bool {
  if lower.is_off_the_scale() {
    upper.is_off_the_scale() and upper.tally.feed >= lower.tally.feed
  } else if lower.excess() is some(gap) {
    upper.is_off_the_scale() or (upper.excess() is some(higher) and higher >= gap)
  } else {
    true
  }
}

proof fn sorts_by_gap(upper: Standing, lower: Standing) {
  require upper.sort_key() returns _ and lower.sort_key() returns _
  require upper.sort_key() <= lower.sort_key()
  claim may_precede(upper, lower)
}
