// What the books say about the days that are selected.
import ./books
import ./choices
import ./comparison { Standing }
import ./conditions { Selection }
import ./feed_comparison
import ./ranking { Ranked }

pub live ranked = ranking.rank_cages(books.days, choices.selection)

fn row_of(cage: Int) -> Ranked {
  @ranked.first_where(row => row.cage == cage) else panic("every cage is in the ranking")
}

pub fn standing_of(cage: Int) -> Standing { row_of(cage).standing }

pub fn names_set_aside_for(cage: Int) -> List<Text> {
  row_of(cage).set_aside.map(other => books.cages[other].name)
}

pub live feeds = feed_comparison.compare_feeds(books.days, books.feeds.size, choices.selection)

// The farm's measured days that count in no feed's gap for having had several, whatever is chosen.
pub live days_on_several_feeds =
  books.all_days.count(day => not day.is_projected and day.diet is :several)

// The whole farm's totals in each square. The brush doesn't narrow these, since it's drawn over
// them.
live feed = choices.selection.feed
pub live squares = comparison.by_square(Selection { feed: @feed }.counted(books.all_days))
