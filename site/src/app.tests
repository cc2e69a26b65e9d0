import test_tabs { css, open_tab }
import ./invent
import ./model { number_in }
import ./reading { expect_league, ranked_names }

with test_tabs

test "the ranking's figures are those of the plain model" {
  expect_league(open_tab("/"), model.facts_of(invent.cages(1)))
}

test "each cage is given its finding" {
  tab = open_tab("/")
  expect ranked_names(tab)[..4] == ["A1", "B3", "B6", "A5"]
  findings = tab.texts(css(".league .finding"))
  expect findings[..4] == ["Fed fish that died", "Poor growth", "Poor growth", "In line"]
  expect findings[11] == "Thrifty"
}

test "the cages can be sorted by their plain ratio, and keep their ranks" {
  tab = open_tab("/")
  tab.click("Feed per kg")
  expect tab.texts(css(".league td.ratio")).map(text => number_in(text)).is_sorted()
  expect ranked_names(tab)[11] == "A1" and tab.texts(css(".league td.rank"))[11] == "1"
}
