import test_tabs { css, open_tab }
import ./june
import ./reading { open_records, ranked_names }

with test_tabs

test "the largest farm opens, can be brushed, and is there after a reload" {
  set_time_limit(180s)
  tab = open_tab("/")
  open_records(tab, june.largest_farm().text())
  expect ranked_names(tab) == List.filled_by(24, i => "K{24 - i}")
  tab.reload()
  expect ranked_names(tab).size == 24 and tab.count(css(".feed")) == 6
  tab.click("Open cage K1")
  tab.click("Close")
  tab.type("Warmest water", "26")
  tab.type("Warmest water", "24")
  tab.type("Smallest fish", "50")
  expect ranked_names(tab)[0] == "K24" and tab.is_enabled("Show all")
}
