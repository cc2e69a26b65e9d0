// What the books say about the days that are selected.
import ./books
import ./conditions { Selection }
import ./ranking

pub live ranked = ranking.rank_cages(books.days, Selection {})
