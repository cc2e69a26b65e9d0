import test_tabs { css, open_tab }
import ./feeds { Brand }
import ./invent
import ./model { number_in }
import ./helpers/pages { expect_league, ranked_names }

with test_tabs

test "narrowing the water to the cold months brings out the cage that's overfed in winter" {
  tab = open_tab("/")
  tab.type("Warmest water", "18")
  expect tab.is_visible("Fish of any size, in water under 18 °C, on any feed")
  expect ranked_names(tab)[0] == "B2"
  expect_league(tab, model.facts_of(invent.cages(1)).filter(it => it.celsius < 18.0))
}

test "size, temperature and feed narrow the ranking together, and Show all undoes them" {
  facts = model.facts_of(invent.cages(1))
  tab = open_tab("/")
  expect tab.is_disabled("Show all") and not tab.is_visible(css(".too-few"))
  tab.type("Smallest fish", "50")
  tab.type("Largest fish", "300")
  tab.type("Coldest water", "16")
  tab.click(css(".feed-1"))
  expect tab.is_visible("Fish of 50 to 300 g, in water of 16 °C or more, on Kyma Rich")
  expect tab.is_visible(css(".too-few"))
  expect_league(
    tab,
    facts.filter(
      it => 50.0 <= it.grams < 300.0 and it.celsius >= 16.0 and it.feed == Brand.rich.feed()
    ),
  )

  tab.click("Show all")
  expect tab.value("Smallest fish") == "0" and tab.is_disabled("Show all")
  expect_league(tab, facts)
}

test "one feed is chosen at a time, and a second click lets it go" {
  tab = open_tab("/")
  tab.click(css(".feed-1"))
  tab.click(css(".feed-2"))
  expect tab.texts(css(".feed[aria-pressed=true] .name")) == ["Elia Plant €1.39/kg"]
  tab.click(css(".feed-2"))
  expect tab.count(css(".feed[aria-pressed=true]")) == 0 and tab.is_disabled("Show all")
}

test "each feed's button has its ratio in every cage, and its gap in those that remain" {
  tab = open_tab("/")
  expect tab.texts(css(".feed b")) == ["1.81", "1.75", "1.82"]
  expect tab.texts(css(".feed .finding")) == ["+2.1%", "−7.4%", "+5.8%"]
}

test "each feed's figures follow the sliders" {
  facts = model.facts_of(invent.cages(1)).filter(it => it.grams >= 100.0)
  tab = open_tab("/")
  tab.type("Smallest fish", "100")
  tab.click(css(".feed-1"))
  for feed in 0..3 {
    own = facts.filter(it => it.feed == feed)
    gap = model.feed_gap(facts, feed) else panic("every feed has peers")
    expect number_in(tab.texts(css(".feed b"))[feed]).is_near(model.ratio(own), 0.0051)
    expect number_in(tab.texts(css(".feed .finding"))[feed]).is_near(gap.percent, 0.101)
  }
}

test "with a slider's thumbs together there's nothing to rank" {
  tab = open_tab("/")
  tab.type("Warmest water", "12")
  expect tab.is_visible(css(".too-few"))
  expect_league(tab, [])
}

test "the overfed cage is blamed on a feed that few of its peers were given" {
  expect invent.cages(9)[11].trouble is some(:overfed)
  tab = open_tab("/?farm=9")
  tab.click(css(".feed-1"))
  expect_league(tab, model.facts_of(invent.cages(9)).filter(it => it.feed == Brand.rich.feed()))
  tab.click("Open cage B6")
  expect tab.texts(css(".cage-sheet .finding")) == ["Poor growth"]
}
