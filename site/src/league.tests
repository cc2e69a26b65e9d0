import test_tabs { css, open_tab }
import ./cells { Column }
import ./comparison { Standing }
import ./model
import ./tally { Tally }
import ./helpers/june { june }
import ./helpers/pages { ranked_names, strike_out, tab_with }

// No invented farm is known to have such a cage, so its line is made by hand.
test "a cage that's off the scale has a rank and a cost, and sorts above any gap" {
  days = Tally { days: 21, feed: 30_000, cost: 4_440_000 }
  starved = Standing { tally: days, matched: days }
  expect line_of(Ranked { cage: 4, standing: starved }, 1, "A5") == Line {
    cage: 4,
    name: "A5",
    verdict: :poor_growth,
    ratio: tally.infinite,
    rank: 1,
    matched_ratio: tally.infinite,
    gap: Figure { text: "+∞", value: F64(Int.max_value()) },
    cost: Figure { text: "€0", value: 4440.0 },
  }
}

test "a row at +∞ has a full bar, in the color of its cause" with test_tabs {
  (column, cell, cause) =
    each((Column.sample_g, "110", "poor_growth"), (Column.died, "100000", "deaths"))
  tab = tab_with(june().filled("K10", [30], column, cell).text())
  expect ranked_names(tab)[0] == "K10" and tab.texts(css(".league td.gap"))[0] == "+∞"
  bar = tab.attribute(css(".league tbody tr:first-child i.{cause}"), "style") else ""
  expect bar.split(';').list()[..2].map(it => model.number_in(it)) == [50.0, 50.0]
}

test "the costs, the gaps and the others' ratios are sorted as numbers" with test_tabs {
  (heading, cells) =
    each(("Cost", ".league td.cost"), ("Gap", ".league td.gap"), ("Others", ".league td.others"))
  tab = open_tab("/")
  tab.click(heading)
  expect tab.texts(css(cells)).map(text => model.number_in(text)).is_sorted()
}

test "four lines follow the ranking, and a sheet gives the focus back to the one that opened it"
    with test_tabs {
  set_time_limit(120s)
  var file =
    june(k2_days: 90).filled("K2", [10], :sample_g, "120").filled("K2", [60], :died, "6000")
  file.add_cage("K3", "Alfa", "200", "1.50", days: 7, days_later: 23)
  tab = tab_with(file.filled("K3", [7], :sample_g, "120").text())
  tab.click("Open cage K2")
  strike_out(tab, "10 Jun 2026")
  tab.click("Close")

  overdue = ["K2", "K3", "K10", "Νότος"].map(name => "{name} hasn't been weighed for 60 days.")
  expect tab.texts(
    css(".league p:is(.late-deaths-note, .struck-out-note, .too-few, .projected-note)")
  )
    == [
      "The ranking doesn't count deaths since a cage's latest weighing, and they come to 5% or more in K2 (6,000 fish).",
      "1 sample is struck out, in K2.",
      "A cage is ranked once 21 of its measured days can be matched in other cages. Choose more days to rank the rest.",
      "In all, 60 days since the cages' latest weighings are projected, and aren't ranked. {overdue.join(" ")}",
    ]

  for line in ["late-deaths-note", "struck-out-note", "projected-note"] {
    button = css(".{line} button:first-of-type")
    tab.press_in(button, "enter")
    expect tab.texts(css(".cage-sheet h2")) == ["Cage K2"]
    tab.press("escape")
    expect tab.is_focused(button)
  }
}
