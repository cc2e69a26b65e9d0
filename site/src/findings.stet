// What the books say about the days that are selected.
import ./books
import ./choices
import ./ranking

pub live ranked = ranking.rank_cages(books.days, choices.selection)

pub live feeds = ranking.compare_feeds(books.all_days, choices.selection)
