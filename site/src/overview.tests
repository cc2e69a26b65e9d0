import test_tabs { css, open_tab }
import ./invent
import ./model { number_in }
import ./helpers/csv_files { plain_farm }
import ./helpers/june { june }
import ./helpers/pages { tab_with }

with test_tabs

test "the totals are those of the selected measured days" {
  facts = model.facts_of(invent.cages(1)).filter(it => it.celsius >= 20.0)
  tab = open_tab("/")
  tab.type("Coldest water", "20")
  figures = tab.texts(css(".totals dd")).map(text => number_in(text))
  expect figures[0].is_near(facts.sum(it => it.eaten) / 1000.0, 0.051)
  expect figures[1].is_near(facts.sum(it => it.grown) / 1000.0, 0.051)
  expect figures[2].is_near(model.ratio(facts), 0.0051)
  expect figures[3].is_near(facts.sum(it => it.lost) / 1000.0, 0.051)
}

test "the headline adds up just the cages that are 5% over, or 10% on a short record" {
  warmest = each(28, 20)
  facts = model.facts_of(invent.cages(1)).filter(it => warmest == 28 or it.celsius < F64(warmest))
  var count = 0, kilos = 0.0, euros = 0.0
  for name, _ in facts.group_by(it => it.cage) {
    if model.cage_gap(facts, name) is some(gap) and model.is_blamed(gap) {
      count += 1
      kilos += gap.extra
      euros += gap.euros
    }
  }

  cost = ((euros / 100.0).round().to_int_clamped() * 100).with_commas()
  tab = open_tab("/")
  tab.type("Warmest water", "{warmest}")
  expect tab.texts(css(".headline"))
    == ["{count} cages used {(kilos / 1000.0).to_fixed(1)} t of extra feed, worth about €{cost}."]
}

test "the headline doesn't clear cages that it couldn't judge" {
  tab = open_tab("/")
  tab.type("Largest fish", "0")
  expect tab.texts(css(".headline")) == ["These days are too few to compare the cages."]
  expect tab.texts(css(".totals dd")) == ["0 kg", "0 kg", "–", "0 kg"]
}

test "the headline says so when no cage is wasteful" {
  even = Standing { matched: tally.Tally { days: 30, feed: 100, growth: 100 }, expected_feed: 100 }

  expect headline([even, even]) == "No cage stands out as wasteful on these days."
}

test "a pen shows its cage's gap, and opens its sheet" {
  tab = open_tab("/")
  expect tab.texts(css(".pen small"))[8] == tab.texts(css(".league td.gap"))[1]
  tab.click("Cage B3: Poor growth")
  expect tab.texts(css(".cage-sheet h2")) == ["Cage B3"]
}

test "on a phone, no fish can reach a pen's percentage" {
  set_time_limit(120s)
  tab = open_tab("/")
  tab.resize(each(320, 390, 700), 800)
  (nets, gaps) = (tab.bounding_boxes(css(".net")), tab.bounding_boxes(css(".pen small")))
  expect nets.size == 12 and gaps.size == 12
  for gap in gaps {
    expect gap.height > 0.0 and nets.all(net => not net.overlaps(gap))
  }
}

test "a single cage isn't told to choose more days" {
  tab = tab_with(plain_farm(1, 1, 30).text())
  expect tab.texts(css(".headline")) == ["It takes a second cage to compare this one with."]
  expect not tab.is_visible(css(".too-few")) and tab.texts(css(".league td.ratio")) == ["2.00"]
}

test "an empty cage has no fish in its net" {
  tab = tab_with(june().filled("Νότος", [30], :harvested, "100000").text())
  expect [1, 2, 3].map(pen => tab.count(css(".pen:nth-child({pen}) path"))) == [7, 7, 0]
}
