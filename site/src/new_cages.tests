// A cage with under 21 measured days is listed and added up, but nobody is held to it.
import test_tabs { css }
import ./helpers/csv_files { Table, days_from }
import ./helpers/june { june }
import ./helpers/pages { expect_set_aside, feed_gaps, gaps, open_records, ratios_and_gap, tab_with }

with test_tabs

// The June file, with a K3 that gets 200 kg of Alfa on each of its days, up to 30 June.
fn with_k3(stocked_on: Int, grams: Str) -> Table {
  var file = june()
  days = 31 - stocked_on
  file.add_cage("K3", "Alfa", "200", "1.50", days: days, days_later: stocked_on - 1)
  file.filled("K3", [days], :sample_g, grams)
}

test "a cage that's too new to rank gets nobody blamed, and gives no feed a gap" {
  (stocked_on, grams) = each((24, "120"), (11, "140"))
  tab = tab_with(with_k3(stocked_on, grams).text())
  expect gaps(tab) == "Νότος +50.0% K2 0.0% K10 0.0% K3 –" and feed_gaps(tab) == ["0.0%", "0.0%"]
  expect tab.texts(css(".league .finding"))[3] == "Too little to compare"
  tab.click("Open cage K2")
  expect_set_aside(tab, "Νότος")
}

test "it still counts in the totals, the map, the curves and its feed's ratio" {
  tab = tab_with(with_k3(24, "120").text())
  expect tab.texts(css(".totals dd"))[..3] == ["22.4 t", "10.0 t", "2.24"]
  expect tab.texts(css(".square text")) == ["2.24"] and tab.is_visible("Pick out K3")
  expect tab.texts(css(".feed b")) == ["2.34", "2.00"]
}

test "with 21 measured days, it serves" {
  expect gaps(tab_with(with_k3(10, "140").text())).ends_with("K2 +42.8% K10 +42.8% K3 −30.0%")
}

test "it's all of a cage's measured days that count, and not the chosen or the projected ones" {
  // K3 has 21 measured days, of which only the last 7 are warm.
  cold = with_k3(10, "140").filled("K3", days_from(1, 14), :celsius, "14")
  tab = tab_with(cold.text())
  tab.type("Coldest water", "20")
  expect tab.texts(css(".league .finding"))
    == ["Poor growth", "Poor growth", "Poor growth", "Too little to compare"]

  // With its sample a day earlier, it has 20 and a projected one.
  open_records(
    tab,
    cold.filled("K3", [21], :sample_g, "").filled("K3", [20], :sample_g, "140").text(),
  )
  expect gaps(tab) == "Νότος +50.0% K2 0.0% K10 0.0% K3 –"
}

test "days that only a too-new cage shared are unmatched, and are still on the map" {
  var file = june(k2_days: 37)
  file.add_cage("K3", "Alfa", "200", "1.50", days: 7, days_later: 30)
  file = file.filled("K2", days_from(31, 37), :celsius, "14").filled("K2", [37], :sample_g, "142")
  file = file.filled("K3", days_from(1, 7), :celsius, "14").filled("K3", [7], :sample_g, "142")
  tab = tab_with(file.filled("K3", [1], :stocked_g, "140").text())
  expect ratios_and_gap(tab, "K2") == ["2.31", "2.00", "2.00", "0.0%"]
  expect tab.texts(css(".square text")) == ["7.00", "2.33"]
  tab.click("Open cage K2")
  expect tab.texts(css(".unmatched")) == [
    "No other cage was enough like it on 7 of these 37 days, so this comparison leaves those out.",
  ]
}
