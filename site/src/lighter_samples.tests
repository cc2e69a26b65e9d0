// Both ratios in a comparison are over new growth, as the gap between them is.
import test_tabs { BrowserTab, css }
import ./helpers/csv_files { Table, days_from }
import ./helpers/june { june }
import ./helpers/pages { ratios_and_gap, tab_with }

with test_tabs

// The June file, with Νότος on 200 kg a day like the others.
fn fed_alike() -> Table { june().filled("Νότος", days_from(1, 30), :feed_kg, "200") }

fn lighter_sample_note(tab: BrowserTab) -> List<Text> {
  tab.texts(css(".cage-sheet .lighter-sample"))
}

test "after a light sample, the others' ratio is still their own, and the sheet says why" {
  tab = tab_with(
    fed_alike()
      .filled("Νότος", [28], :sample_g, "140")
      .filled("Νότος", [30], :sample_g, "114")
      .text()
  )
  expect ratios_and_gap(tab, "Νότος") == ["15.00", "2.00", "2.00", "0.0%"]
  tab.click("Open cage Νότος")
  expect tab.has_text(
    css(".diagnosis"),
    "used 2.00 kg of feed for each kg grown, where the others needed 2.00.",
  )
  expect lighter_sample_note(tab) == [
    "A sample was lighter than an earlier weight. Lost and regained weight are left out of this comparison.",
  ]
  tab.click("Close")
  tab.click("Open cage K2")
  expect lighter_sample_note(tab).is_empty()
}

test "a cage that only regained weight has no ratio to compare" {
  file = fed_alike().filled("Νότος", [1], :stocked_g, "140").filled("Νότος", [5], :sample_g, "110")
  tab = tab_with(file.filled("Νότος", days_from(1, 5), :celsius, "14").text())
  expect ratios_and_gap(tab, "Νότος") == ["∞", "∞", "–", "+∞"]
  tab.click("Open cage Νότος")
  expect tab.has_text(css(".diagnosis"), "It used 5.0 t of feed and had no new growth")
  expect lighter_sample_note(tab).size == 1
}

test "a cage with no feed and no new growth has a dash on both sides" {
  file = june().filled("Νότος", days_from(1, 30), :feed_kg, "0")
  tab = tab_with(file.filled("Νότος", [30], :sample_g, "110").text())
  expect ratios_and_gap(tab, "Νότος") == ["–", "–", "–", "0.0%"]
  tab.click("Open cage Νότος")
  expect lighter_sample_note(tab).is_empty()
}

test "a loss that was all regained on the matched days isn't told of" {
  tab = tab_with(fed_alike().filled("Νότος", [10], :sample_g, "101").text())
  expect ratios_and_gap(tab, "Νότος") == ["2.00", "2.00", "2.00", "0.0%"]
  tab.click("Open cage Νότος")
  expect tab.texts(css(".weighings td.ratio")) == ["1.03", "∞"]
    and lighter_sample_note(tab).is_empty()
}
