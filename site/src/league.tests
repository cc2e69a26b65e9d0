import test_tabs { css, open_tab }
import ./cells { Column }
import ./comparison { Standing }
import ./june { june }
import ./model
import ./reading { open_records, ranked_names }
import ./tally { Tally }

// No invented farm is known to have such a cage, so its line is made by hand.
test "a cage that's off the scale has a rank and a cost, and sorts above any gap" {
  days = Tally { days: 21, feed: 30_000, cost: 4_440_000 }
  starved = Standing { tally: days, matched: days }
  expect line_of(Ranked { cage: 4, standing: starved }, 1, "A5") == Line {
    cage: 4,
    name: "A5",
    verdict: :poor_growth,
    ratio: tally.infinite,
    gap: "+∞",
    rank: 1,
    matched_ratio: tally.infinite,
    excess: Int.max_value(),
    cost: "€0",
    cents: 4440.0,
  }
}

test "a row at +∞ has a full bar, in the color of its cause" with test_tabs {
  (column, cell, cause) =
    each((Column.sample_g, "110", "poor_growth"), (Column.died, "100000", "deaths"))
  tab = open_tab("/")
  open_records(tab, june().changed(61, column, cell).text())
  expect ranked_names(tab)[0] == "K10" and tab.texts(css(".league td.gap"))[0] == "+∞"
  bar = tab.attribute(css(".league tbody tr:first-child i.{cause}"), "style") else ""
  expect bar.split(';').list()[..2].map(it => model.number_in(it)) == [50.0, 50.0]
}

test "the costs and the others' ratios are sorted as numbers" with test_tabs {
  (heading, cells) = each(("Cost", ".league td.cost"), ("Others", ".league td.others"))
  tab = open_tab("/")
  tab.click(heading)
  expect tab.texts(css(cells)).map(text => model.number_in(text)).is_sorted()
}
