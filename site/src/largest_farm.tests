import json
import test_tabs { css, open_tab }
import ./logbook { Sample }
import ./strikes { Strike, Strikes }
import ./helpers/big_farms { largest_farm }
import ./helpers/pages { ranked_names, tab_with }

with test_tabs

test "the largest farm opens, can be brushed, and is there after a reload" {
  set_time_limit(180s)
  tab = tab_with(largest_farm().text())
  expect ranked_names(tab) == List.filled_by(24, i => "K{24 - i}")
  tab.reload()
  expect ranked_names(tab).size == 24 and tab.count(css(".feed")) == 6
  tab.click("Open cage K1")
  tab.click("Close")
  tab.type("Warmest water", "26")
  tab.type("Warmest water", "24")
  tab.type("Smallest fish", "50")
  expect ranked_names(tab)[0] == "K24" and tab.is_enabled("Show all")
}

test "it can have a sample on every day, with nearly all of them struck out" {
  set_time_limit(180s)
  var file = largest_farm(), struck = Strikes {}
  for i, edit line in file.lines {
    (cage, day) = (i / 1100, i % 1100)
    line[10] = "{10 + day / 2}"
    sample = Sample { day, weight: (10 + day / 2) * 1000 }
    if day % 30 != 29 { struck.all.push(Strike { farm: :mine, cage, sample }) }
  }

  tab = tab_with(file.text())
  tab.store(:local, "struck-out", json.encode(struck))
  tab.reload()
  expect ranked_names(tab) == List.filled_by(24, i => "K{24 - i}")
  expect tab.has_text(css(".struck-out-note"), "25,536 samples are struck out, in K1, K2, K3,")
  tab.click("Open cage K1")
  tab.press_in("Put back the sample of 1 Jun 2026", "enter")
  expect tab.is_focused("Strike out the sample of 1 Jun 2026")
  tab.press("enter")
  expect tab.count(css(".struck-out li")) == 1064
}
