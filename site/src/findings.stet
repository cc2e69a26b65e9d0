// What the books say about the days that are selected.
import ./books
import ./choices
import ./comparison { Standing }
import ./conditions { Selection }
import ./ranking

pub live ranked = ranking.rank_cages(books.days, choices.selection)

pub fn standing_of(cage: Int) -> Standing {
  (@ranked.first_where(row => row.cage == cage) else panic("every cage is in the ranking")).standing
}

pub live feeds = ranking.compare_feeds(books.all_days, choices.selection)

// The whole farm's totals in each cell. The brush doesn't narrow these, since it's drawn over them.
live feed = choices.selection.feed
pub live cells = comparison.by_cell(Selection { feed: @feed }.counted(books.all_days))
