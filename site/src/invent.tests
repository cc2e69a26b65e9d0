import ./comparison { Standing, Verdict }
import ./conditions { Selection, Span }
import ./ledger
import ./ranking

fn standing_of(all: [Cage], trouble: Trouble?, selection: Selection = Selection {}) -> Standing {
  rows = ranking.rank_cages(all.map(cage => ledger.days_of(cage.book)), selection)
  rows.filter(row => all[row.cage].trouble == trouble)[0].standing
}

test "a farm's number decides all of it" { expect cages(7) == cages(7) and cages(7) != cages(8) }

test "every cage is followed up to today, and ends in projected days" {
  number = each(1..=10)
  for cage in cages(number) {
    expect cage.stocked_on + cage.book.entries.size == today + 1
    expect 0 < cage.book.measured_days() < cage.book.entries.size
  }

  expect cages(number).any(cage => cage.book.harvested > 0)
}

// The rankings see only the logbooks, so these check the whole method against a known truth.
test "the rankings find the troubles that were planted, and their causes" {
  number = each(1..=20)
  all = cages(number)
  cold = Selection { temperatures: Span { from: 12, to: 18 } }
  hot = Selection { temperatures: Span { from: 24, to: 28 } }
  expect standing_of(all, :overfed).verdict() == Verdict.poor_growth
  expect standing_of(all, :outbreak).verdict() == Verdict.deaths
  expect standing_of(all, :winter_overfed, cold).verdict() == Verdict.poor_growth
  expect standing_of(all, :stifled, hot).verdict() == Verdict.poor_growth
}

test "the worst of the well-run cages isn't blamed" {
  number = each(1..=20)
  expect standing_of(cages(number), none).verdict() is :in_line | :thrifty
}

test "the unnoticed trouble shows only once its cage is weighed" {
  number = each(1..=20)
  var all = cages(number)
  expect standing_of(all, :unnoticed).verdict() is :in_line | :thrifty
  for edit cage in all { cage.weigh_today() }
  expect standing_of(all, :unnoticed).verdict() == Verdict.poor_growth
}
