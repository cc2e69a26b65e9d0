// Proves that some records have no effect on a comparison: a cage's own on its yardstick, those of
// a cage that's too new on any other gap, and those of projected days on any gap at all.
import ../comparison { Standing }
import ../conditions { Selection }
import ../feed_comparison { compare_feeds, on_any_feed }
import ../ledger { Day }
import ../logbook { Logbook }
import ../ranking { chosen_in, rank_cages }
import ../yardstick { days_among, is_too_new, others_for }

// Nothing in a cage's own records, or in those of a cage that's too new, changes which cages are
// set aside for it, or the days that it's held to, and so the ratio in any bracket.
pub proof fn own_and_new_records_change_no_yardstick(
  a: [List<Day>],
  b: [List<Day>],
  judged: Int,
  selection: Selection,
) {
  require a.size == b.size
  require every i in 0..a.size {
    i == judged or identical(a[i], b[i]) or (is_too_new(a[i]) and is_too_new(b[i]))
  }

  spec in_a = chosen_in(a, selection)
  spec in_b = chosen_in(b, selection)
  claim yardstick.set_aside_among(in_a, others_for(a, judged))
    == yardstick.set_aside_among(in_b, others_for(b, judged))
  claim identical(days_among(in_a, others_for(a, judged)), days_among(in_b, others_for(b, judged)))

  yardstick.same_others_serve(a, b, judged)
  yardstick.only_the_others_count(in_a, in_b, others_for(a, judged))
}

// Says that two farms differ only in cages that are too new, which may have no days at all.
spec fn agree_but_for_new_cages(a: [List<Day>], b: [List<Day>]) -> Bool {
  a.size == b.size and every i in 0..a.size {
    identical(a[i], b[i]) or (is_too_new(a[i]) and is_too_new(b[i]))
  }
}

pub proof fn new_cages_change_no_other_gap(a: [List<Day>], b: [List<Day>], selection: Selection) {
  require agree_but_for_new_cages(a, b)
  claim every row in rank_cages(a, selection) {
    every other in rank_cages(b, selection) {
      if row.cage == other.cage and not is_too_new(yardstick.nth(a, row.cage)) {
        has_same_gap(row.standing, other.standing)
      }
    }
  }

  prove every cage in 0..a.size {
    identical(
      days_among(chosen_in(a, selection), others_for(a, cage)),
      days_among(chosen_in(b, selection), others_for(b, cage)),
    )
  } by {
    own_and_new_records_change_no_yardstick(a, b, cage, selection)
  }
}

pub proof fn new_cages_change_no_feeds_gap(
  a: [List<Day>],
  b: [List<Day>],
  feed_count: Size,
  selection: Selection,
) {
  require agree_but_for_new_cages(a, b)
  claim if compare_feeds(a, feed_count, selection) returns in_a
      and compare_feeds(b, feed_count, selection) returns in_b {
    every feed in 0..feed_count { has_same_gap(in_a[feed], in_b[feed]) }
  }

  yardstick.same_cages_are_old_enough(a, b)
  yardstick.only_entrants_count(
    on_any_feed(a, selection),
    on_any_feed(b, selection),
    yardstick.old_enough(a),
  )
}

// A gap, its causes, its cost and its verdict are worked out from just these.
spec fn has_same_gap(a: Standing, b: Standing) -> Bool {
  a.matched == b.matched
    and a.expected_feed == b.expected_feed
    and a.expected_lost_feed == b.expected_lost_feed
}

// Nothing that's written after a cage's latest weighing changes the ranking or the feeds' figures,
// whatever is selected. `days` and `other_days` are what the page makes of two sets of books.
pub proof fn later_entries_change_no_ranking(
  books: [Logbook],
  days: [List<Day>],
  other_books: [Logbook],
  other_days: [List<Day>],
  feed_count: Size,
  selection: Selection,
) {
  require books.size == days.size == other_books.size == other_days.size
  require every i, book in books {
    ledger.days_of(book) returns _ and identical(days[i], ledger.days_of(book))
  }

  require every i, book in other_books {
    ledger.days_of(book) returns _ and identical(other_days[i], ledger.days_of(book))
  }

  require every i, book in books { logbook.agree_until_weighed(book, other_books[i]) }
  claim rank_cages(days, selection) == rank_cages(other_days, selection)
  claim compare_feeds(days, feed_count, selection)
    == compare_feeds(other_days, feed_count, selection)

  prove every i in 0..days.size {
    identical(
      days[i].filter(day => not day.is_projected),
      other_days[i].filter(day => not day.is_projected),
    )
  } by {
    ledger.later_entries_change_no_measured_day(books[i], other_books[i])
  }

  // So the same cages are too new, and the same days are counted.
  prove every i in 0..days.size { is_too_new(days[i]) == is_too_new(other_days[i]) } by {
    projected_days_age_no_cage(days[i], other_days[i])
  }

  yardstick.same_cages_are_old_enough(days, other_days)
  projected_days_count_in_no_cage(days, other_days, selection)
  projected_days_count_in_no_cage(days, other_days, Selection { ..selection, feed: none })
}

proof fn projected_days_age_no_cage(a: [Day], b: [Day]) {
  require identical(a.filter(day => not day.is_projected), b.filter(day => not day.is_projected))
  claim is_too_new(a) == is_too_new(b)
}

// Two farms with the same measured days count the same days, whatever is selected.
proof fn projected_days_count_in_no_cage(a: [List<Day>], b: [List<Day>], selection: Selection) {
  require a.size == b.size
  require every i in 0..a.size {
    identical(a[i].filter(day => not day.is_projected), b[i].filter(day => not day.is_projected))
  }

  claim identical(a.map(days => selection.counted(days)), b.map(days => selection.counted(days)))

  prove every i in 0..a.size { identical(selection.counted(a[i]), selection.counted(b[i])) } by {
    projected_days_never_count(a[i], b[i], selection)
  }
}

proof fn projected_days_never_count(a: [Day], b: [Day], selection: Selection) {
  require identical(a.filter(day => not day.is_projected), b.filter(day => not day.is_projected))
  claim identical(selection.counted(a), selection.counted(b))
}
