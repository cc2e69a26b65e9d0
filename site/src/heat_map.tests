import test_tabs { BrowserTab, css, open_blank_tab, open_tab }
import ./feeds { Brand }
import ./invent
import ./model { Fact, number_in }
import ./helpers/pages { expect_league }

with test_tabs

const map = css(".heat-map")

// The point on the screen where the map has this temperature and size.
fn point(tab: BrowserTab, celsius: F64, grams: F64) -> (F64, F64) {
  scale = tab.bounding_box(map).width / 312.0
  ((40.0 + (celsius - 12.0) * 16.5) * scale, (218.0 - grams * 0.42) * scale)
}

fn point_at(tab: BrowserTab, celsius: F64, grams: F64) {
  (x, y) = point(tab, celsius, grams)
  tab.point_at(map, x, y)
}

fn sweep(tab: BrowserTab, from: (F64, F64), to: (F64, F64)) {
  point_at(tab, from.0, from.1)
  tab.pointer_down()
  point_at(tab, to.0, to.1)
}

fn chosen(tab: BrowserTab) -> List<Text> { tab.texts(css(".slider output")) }

// Each square is found by where it's drawn, and an empty one has no figure.
fn expect_squares(tab: BrowserTab, facts: [Fact]) {
  for row in 0..10 {
    for column in 0..8 {
      figures = tab.texts(css(".square text[x='{56 + column * 33}'][y='{211 - row * 21}']"))
      days = facts.filter(it => model.place_on_map(it) == (6 + column, row))
      if days.is_empty() {
        expect figures.is_empty()
      } else {
        expect number_in(figures[0]).is_near(model.ratio(days), 0.0051)
      }
    }
  }
}

test "each square has the farm's measured ratio for its conditions, on the chosen feed" {
  facts = model.facts_of(invent.cages(1))
  tab = open_tab("/")
  expect_squares(tab, facts)
  expect tab.attribute(css(".labels text", text: "100 g"), "y") == "179"
  expect tab.attribute(css(".labels text", text: "18°"), "x") == "139"
  tab.click(css(".feed-2"))
  expect_squares(tab, facts.filter(it => it.feed == Brand.plant.feed()))
}

test "a click selects one square, and a right click selects nothing" {
  tab = open_tab("/")
  point_at(tab, 25.0, 75.0)
  tab.right_click(map)
  expect chosen(tab) == ["of any temperature", "of any size"]
  point_at(tab, 25.0, 75.0)
  tab.pointer_down()
  tab.pointer_up()
  expect chosen(tab) == ["of 24 to 26 °C", "of 50 to 100 g"]
}

test "a drag selects the squares that it covers, until the button is let go" {
  tab = open_tab("/")
  sweep(tab, (25.0, 75.0), (19.0, 275.0))
  tab.pointer_up()
  point_at(tab, 13.0, 400.0)
  expect chosen(tab) == ["of 18 to 26 °C", "of 50 to 300 g"]
  expect tab.count(css(".square:not(.left-out)")) == 20
  expect ["x", "y", "width", "height"].map(name => tab.attribute(css(".outline"), name))
    == [some("139"), some("92"), some("132"), some("105")]
  facts = model.facts_of(invent.cages(1))
  expect_league(tab, facts.filter(it => 18.0 <= it.celsius < 26.0 and 50.0 <= it.grams < 300.0))
}

test "a drag along an axis leaves the other axis and the feed alone, and stops at the edge" {
  tab = open_tab("/")
  tab.click(css(".feed-1"))
  sweep(tab, (10.5, 125.0), (10.5, 175.0))
  tab.pointer_up()
  expect chosen(tab) == ["of any temperature", "of 100 to 200 g"]
  sweep(tab, (23.0, -30.0), (34.0, 300.0))
  tab.pointer_up()
  expect tab.is_visible("Fish of 100 to 200 g, in water of 22 °C or more, on Kyma Rich")
}

test "Escape takes back a drag" {
  tab = open_tab("/")
  tab.type("Warmest water", "20")
  sweep(tab, (23.0, 75.0), (25.0, 175.0))
  expect chosen(tab) == ["of 22 to 26 °C", "of 50 to 200 g"]
  tab.press("escape")
  point_at(tab, 15.0, 300.0)
  tab.pointer_up()
  expect chosen(tab) == ["under 20 °C", "of any size"]
}

test "a second finger doesn't disturb a drag, and an interrupted touch is taken back" {
  tab = open_blank_tab()
  tab.add_touch_screen()
  tab.visit("/")
  (start, other, end) = (point(tab, 15.0, 75.0), point(tab, 27.0, 425.0), point(tab, 19.0, 125.0))
  tab.finger_down(map, start.0, start.1)
  tab.finger_down(map, other.0, other.1, finger: 2)
  tab.finger_up(finger: 2)
  tab.finger_move(map, end.0, end.1)
  expect chosen(tab) == ["of 14 to 20 °C", "of 50 to 150 g"]
  tab.cancel_touch()
  expect chosen(tab) == ["of any temperature", "of any size"]
}

test "a square that was fed and lost weight is the darkest, and isn't left empty" {
  tab = open_tab("/?farm=64")
  tab.click("Open cage B3")
  tab.click("Weigh a sample today")
  row = tab.texts(css(".weighings tbody tr:first-child td"))
  tab.click("Close")
  tab.click(css(".feed-1"))
  expect tab.texts(css("[data-place='73'] text")) == ["∞"]
  expect tab.attribute(css("[data-place='73'] rect:not(.bed)"), "fill") == "hsl(215 58% 22%)"
  expect row[7].starts_with("-") and row[8] == "∞"
}
