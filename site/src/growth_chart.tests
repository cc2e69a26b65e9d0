import test_tabs { BrowserTab, css, open_tab }
import ./invent
import ./model
import ./helpers/big_farms { crowded_farm }
import ./helpers/june { june }
import ./helpers/pages { open_records, place_of, points_of, tab_with, value_on_axis }

with test_tabs

// Where the measured part of the third cage's curve ends, in the units of the axes.
fn measured_end(tab: BrowserTab) -> (F64, F64) {
  (x, y) = points_of(tab, "[data-cage='2'] .stroke:not(.projected)").last() else panic("no points")
  (value_on_axis(tab, ".growth-chart", "x", x), value_on_axis(tab, ".growth-chart", "y", y))
}

test "a brushed curve adds up the chosen days' feed, warmth and growth" {
  facts = model.facts_of(invent.cages(1)).filter(it => it.cage == "A3" and it.celsius < 20.0)
  tab = open_tab("/")
  tab.type("Warmest water", "20")
  tab.click("By feed")
  (feed, gain) = measured_end(tab)
  expect feed.is_near(facts.sum(it => 1000.0 * it.eaten / it.fish), 0.2)
  expect gain.is_near(facts.sum(it => it.gain), 0.2)
  tab.click("By warmth")
  expect measured_end(tab).0.is_near(facts.sum(it => it.celsius - 10.0), 0.5)
}

test "by date, a curve turns from measured to projected at the latest weighing" {
  cage = invent.cages(1)[2]
  days = cage.book.measured_days()
  tab = open_tab("/")
  (x, y) = points_of(tab, "[data-cage='2'] .projected")[0]
  expect x.is_near(100.0 * F64(cage.stocked_on + days) / 647.0, 0.01)
  expect value_on_axis(tab, ".growth-chart", "y", y).is_near(model.grams_after(cage, days), 0.2)
  expect tab.count(css(".series .projected")) == 12 and tab.count(css(".series .faint")) == 0
  tab.click(css(".feed-1"))
  expect tab.count(css(".series .faint")) > 0
}

test "the axes close in on the chosen days" {
  tab = open_tab("/")
  expect tab.texts(css(".growth-chart .y-tick")).last() == "600"
  tab.type("Largest fish", "50")
  expect tab.texts(css(".growth-chart .y-tick")).last() == "50"
  expect tab.texts(css(".growth-chart .x-tick")).last() == "Jul ’26"
}

test "a cage's curve is picked out by the pointer, and kept so by a click" {
  pointed = css(".pin.pointed")
  tab = open_tab("/")
  tab.click("Pick out A3")
  tab.hover("Pick out B5")
  expect tab.texts(pointed) == ["B5"]
  tab.hover(css("h1"))
  expect tab.texts(pointed) == ["A3"] and tab.attribute(css(".series.pointed"), "data-cage") == "2"
  tab.click("Pick out A3")
  tab.hover(css("h1"))
  expect tab.count(pointed) == 0
}

test "with no days chosen, the chart says so" {
  tab = open_tab("/")
  tab.type("Largest fish", "0")
  expect tab.is_visible("No cage has had a day like that. Choose more days.")
}

test "a curve has its cage's color, and its name at its end" {
  tab = open_tab("/")
  expect tab.attribute(css(".series.deaths"), "data-cage") == "0"
  expect tab.texts(css(".pin.poor_growth")) == ["B3", "B6", "B2"]
  end = points_of(tab, "[data-cage='0'] .projected").last() else panic("no points")
  (x, y) = place_of(tab, css(".pin.name", text: "A1"))
  expect x.is_near(end.0, 0.011) and y.is_near(end.1, 0.011)
}

test "a choice of days within one month still has dates under it" {
  tab = open_tab("/")
  tab.click(css(".feed-0"))
  tab.type("Coldest water", "22")
  tab.type("Warmest water", "24")
  tab.type("Smallest fish", "450")
  expect tab.count(css(".series")) > 0 and tab.count(css(".growth-chart .x-tick")) > 0
}

test "a curve that's cut into runs has a gap between them, where it's faint" {
  tab = tab_with(june().filled("K2", [10, 20], :feed, "Beta").text())
  tab.click(css(".feed-0"))
  lengths = [":not(.faint)", ".faint"].map(look => {
    line = tab.attribute(css("[data-cage='0'] .stroke{look}"), "d") else ""
    line.split('M').list()[1..].map(run => run.bytes.count(it => it == ' '))
  })

  expect lengths == [[9, 9, 10], [1, 1]]
}

// The names that show are inside the panel, and clear of each other.
fn expect_readable_names(tab: BrowserTab) {
  panel = tab.bounding_box(css(".growth-chart"))
  boxes = tab.bounding_boxes(css(".pin.name:is(.poor_growth, .deaths)"))
  for i, box in boxes {
    expect box.width > 0.0 and box.x + box.width <= panel.x + panel.width
    expect boxes[..i].all(other => not other.overlaps(box))
  }
}

test "every blamed cage's curve has its name, even where two end together" {
  set_time_limit(120s)
  tab = open_tab("/")
  tab.resize(each(360, 1280), 800)
  tab.click("Open cage A4")
  tab.click("Weigh a sample today")
  tab.click("Close")
  for chart in ["By date", "By feed", "By warmth"] {
    tab.click(chart)
    expect tab.texts(css(".pin:is(.poor_growth, .deaths)")) == ["A4", "A1", "B6", "B3", "B2"]
    expect_readable_names(tab)
  }
}

test "and so it has where 23 with long names end at one point" {
  set_time_limit(120s)
  tab = open_tab("/")
  tab.resize(each(360, 700, 1280), 800)
  open_records(tab, crowded_farm().text())
  expect tab.texts(css(".pin.poor_growth")).size == 23 and tab.count(css(".leader")) > 0
  expect_readable_names(tab)
}
