import test_tabs { css, open_tab }
import ./invent
import ./model { number_in }
import ./helpers/big_farms { crowded_farm }
import ./helpers/csv_files { plain_farm }
import ./helpers/pages { expect_league, ranked_names, tab_with }

with test_tabs

test "the ranking's figures are those of the plain model" {
  expect_league(open_tab("/"), model.facts_of(invent.cages(1)))
}

test "each cage is given its finding" {
  tab = open_tab("/")
  (names, findings) = (ranked_names(tab), tab.texts(css(".league .finding")))
  expect names[..5] == ["A1", "B3", "B6", "B2", "A5"]
  expect tab.texts(css(".league td.gap"))[..5] == ["+25.7%", "+22.3%", "+18.8%", "+9.9%", "+4.8%"]
  expect findings[..4] == ["Fed fish that died", "Poor growth", "Poor growth", "Poor growth"]
  expect findings[4..11].all(it => it == "In line")
    and (names[11], findings[11]) == ("A6", "Thrifty")
  expect tab.texts(css(".totals dd"))[..2] == ["591.2 t", "330.5 t"]
}

test "the method gives the rules' own numbers" {
  tab = open_tab("/")
  for rule in [
    "Only new growth earns feed",
    "While the first is 10% or more over, it's set aside",
    "top row is split at 600 g, and then at every 100 g up to 1,500 g.",
    "A cage with under 21 measured days in all, whatever is chosen, serves in no yardstick",
    "a line under the ranking once they're 5% of its fish",
    "“Where matched” and “Others” are both per kg of new growth.",
    "in which it was the only feed given",
    "under 7 days or no new growth",
    "It takes 21 matched days to be ranked. With under 180,",
    "its gap is 10% or more. With 180 or more, 5% is enough.",
  ] {
    expect tab.has_text(css(".method"), rule)
  }
}

test "the cages can be sorted by their plain ratio, and keep their ranks" {
  tab = open_tab("/")
  tab.click("Feed per kg")
  expect tab.texts(css(".league td.ratio")).map(text => number_in(text)).is_sorted()
  expect ranked_names(tab)[11] == "A1" and tab.texts(css(".league td.rank"))[11] == "1"
}

test "another farm starts with no weighings or answers, and Back returns to the first" {
  tab = open_tab("/")
  tab.click("Open cage A4")
  tab.click("Weigh a sample today")
  tab.click("Close")
  tab.click("Show the answers")
  expect tab.count(css(".answers li")) == 5
  expect tab.texts(css(".answers li"))[0]
    == "A1 An outbreak of vibriosis killed about a quarter of its fish."
  first = ranked_names(tab)

  tab.click("Invent another farm")
  expect tab.address() == "/?farm=2" and tab.count(css(".answers li")) == 0
  expect_league(tab, model.facts_of(invent.cages(2)))
  tab.back()
  expect ranked_names(tab) == first
}

test "a link opens its own farm" {
  expect_league(open_tab("/?farm=31"), model.facts_of(invent.cages(31)))
}

test "a link that names no farm opens the first" {
  tab = open_tab("/?farm={each("", "bass", "-4", "9223372036854775807")}")
  expect tab.has_text(css(".masthead"), "no. 1,")
}

test "the page and a cage's sheet fit the window" {
  set_time_limit(120s)
  tab = open_tab("/")
  tab.resize(each(360, 700, 1024, 1100, 1280), 800)
  expect not tab.overflows_horizontally(css("html"))
  expect tab.bounding_box(css(".league table")).width
    <= tab.bounding_box(css(".league > header")).width
  tab.click("Open cage A1")
  expect not tab.overflows_horizontally(css(".cage-sheet"))
}

test "my farm fits the window too, with one cage or with 24 long names" {
  set_time_limit(120s)
  file = if each(true, false) { crowded_farm() } else { plain_farm(1, 1, 40) }
  tab = tab_with(file.text(), name: "{"records_".repeat(12)}.csv")
  for width in [360, 700, 1024, 1100, 1280, 1400] {
    tab.resize(width, 800)
    expect not tab.overflows_horizontally(css("html"))
    expect not tab.overflows_horizontally(css(".filters"))
    expect tab.bounding_box(css(".league table")).width
      <= tab.bounding_box(css(".league > header")).width
    tab.click(css(".pen:first-child"))
    expect not tab.overflows_horizontally(css(".cage-sheet"))
    tab.click("Close")
  }
}

test "there's room between the figures in the ranking's last three columns" {
  set_time_limit(120s)
  tab = open_tab("/")
  tab.resize(each(1241, 1280, 1340), 800)
  tab.type("Warmest water", each("28", "14"))
  figures = tab.bounding_boxes(css(".league td:is(.deaths, .gap, .cost) span"))
  expect figures.size == 12 * 3
  for row in figures.chunks(3) {
    for i in 1..3 { expect row[i].x - (row[i - 1].x + row[i - 1].width) >= 16.0 }
  }

  expect tab.bounding_box(css(".league table")).width
    <= tab.bounding_box(css(".league > header")).width
}

test "the map stays still while the headline changes" {
  tab = open_tab("/")
  tab.resize(each(360, 1280), 1400)
  before = tab.bounding_box(css(".heat-map"))
  tab.type("Largest fish", "0")
  expect tab.bounding_box(css(".heat-map")) == before
}

test "the page survives being used at random" {
  set_time_limit(120s)
  open_tab("/").run_random_steps(60)
}

test "a cage's bars are as long as its two causes, and lie on their side of the middle" {
  tab = open_tab("/")
  causes = [".league td.growth", ".league td.deaths"].map(
    cells => tab.texts(css(cells)).map(text => number_in(text))
  )
  reach = List
    .filled_by(12, i => causes[0][i].abs() + causes[1][i].abs())
    .sorted_by(it => it.ordered_bits())[11]
  for i in 0..12 {
    (growth, deaths) = (50.0 * causes[0][i] / reach, 50.0 * causes[1][i] / reach)
    base = if (growth < 0.0) == (deaths < 0.0) { 50.0 + growth } else { 50.0 }
    for (cause, from, length) in [("poor_growth", 50.0, growth), ("deaths", base, deaths)] {
      style = tab.attribute(css(".league tbody tr:nth-child({i + 1}) i.{cause}"), "style") else ""
      (left, width) = style.cut(';')
      expect number_in(left).is_near(min(from, from + length), 0.051)
      expect number_in(width else "").is_near(length.abs(), 0.051)
    }
  }
}

test "nothing that's done to one farm's cage shows on another farm" {
  fresh = open_tab("/", browser: "other")
  tab = open_tab("/")
  tab.click("Invent another farm")
  match each("hover", "pin", "open", "weigh") {
    "hover" => tab.hover("Pick out A3")
    "pin" => tab.click("Pick out A3")
    "open" => tab.click("Open cage A3")
    else => {
      tab.click("Open cage A3")
      tab.click("Weigh a sample today")
    }
  }

  expect tab.count(css(".pointed, .cage-sheet")) > 0
  tab.back()
  expect tab.count(css(".pointed, .cage-sheet")) == 0 and tab.screen() == fresh.screen()
}
