// Follows README.md's two examples, and reads back the figures that it gives.
import test_tabs { css, open_tab }
import ./helpers/june { june }
import ./helpers/pages { gaps, tab_with }

with test_tabs

const example: [u8] = embed "../../examples/june.csv"

test "the tour of farm 1 finds A1, then B2 in cold water, and A4 once it's weighed" {
  tab = open_tab("/")
  expect gaps(tab).starts_with("A1 +25.7% B3 +22.3% B6 +18.8% B2 +9.9%")
  tab.type("Warmest water", "18")
  expect gaps(tab).starts_with("B2 +72.1%")
  tab.click("Show all")
  tab.click("Open cage A4")
  tab.click("Weigh a sample today")
  expect gaps(tab).starts_with("A4 +30.4%")
}

test "the example is the June file, in which Νότος wastes 3 t" {
  text = example.utf8() else panic("it's UTF-8")
  expect text == june().text()
  tab = tab_with(text)
  expect tab.texts(css(".headline")) == ["1 cage used 3.0 t of extra feed, worth about €4,800."]
  expect tab.texts(css(".league :is(td.cage b, td.ratio, td.others, td.gap, td.cost)")).join(" ")
    == "Νότος 3.00 2.00 +50.0% +€4,800 K2 2.00 2.00 0.0% €0 K10 2.00 2.00 0.0% €0"
}
