// A feed is compared only from one weighing to the next, where it was the only feed given.
import test_tabs { BrowserTab, css, open_tab }
import ./helpers/csv_files { Table, days_from }
import ./helpers/june { june }
import ./helpers/pages { feed_gaps, gaps, strike_out, tab_with }

with test_tabs

fn several_feeds_note(tab: BrowserTab) -> List<Text> { tab.texts(css(".filters .several-feeds")) }

// Three cages get 110 kg of Alfa a day in June and 150 kg of Beta in July, and end at 149 g.
fn changed_feed(sample_in_june: Str) -> Table {
  var file = Table {}
  july = days_from(31, 60)
  for cage in ["K1", "K2", "K3"] {
    file.add_cage(cage, "Alfa", "110", "1.50", days: 60)
    file = file.filled(cage, july, :feed, "Beta").filled(cage, july, :feed_kg, "150")
    file = file.filled(cage, [30], :sample_g, sample_in_june).filled(cage, [60], :sample_g, "149")
  }

  file
}

test "feeds that were changed between weighings keep their ratios, and have no gaps" {
  tab = tab_with(changed_feed("").text())
  expect tab.texts(css(".feed b")) == ["1.78", "2.20"]
  expect feed_gaps(tab) == ["–", "–"]
  expect gaps(tab) == "K1 0.0% K2 0.0% K3 0.0%"
}

test "a line counts the measured days that had several feeds, whatever is chosen" {
  tab = tab_with(changed_feed("").text())
  line = "The feeds' gaps leave out 180 of the farm's measured days. Several feeds were given between the same two weighings, so nothing shows which grew the fish."
  expect several_feeds_note(tab) == [line]
  tab.click(css(".feed-1"))
  expect tab.texts(css(".totals dd"))[0] == "13.5 t" and several_feeds_note(tab) == [line]
  tab.type("Warmest water", "18")
  expect several_feeds_note(tab) == [line]
}

test "a stretch is still shared when only one feed's days are chosen" {
  var file = changed_feed("")
  file.add_cage("K4", "Beta", "200", "1.50")
  for cage in ["K1", "K2", "K3"] { file = file.filled(cage, days_from(31, 60), :celsius, "14") }

  tab = tab_with(file.text())
  tab.type("Coldest water", "20")
  expect feed_gaps(tab) == ["–", "–"]
}

test "a change of feed on projected days isn't counted, and nor is any on farm 1" {
  tab = tab_with(june(k2_days: 40).filled("K2", [35], :feed, "Beta").text())
  expect several_feeds_note(tab).is_empty() and feed_gaps(tab) == ["0.0%", "0.0%"]
  tab.visit("/?farm=1")
  expect several_feeds_note(tab).is_empty()
}

test "a weighing at the change gives them gaps, but not in a cage where it's struck out" {
  tab = tab_with(changed_feed("130").text())
  expect feed_gaps(tab) == ["−30.3%", "+43.5%"] and several_feeds_note(tab).is_empty()
  tab.click("Open cage K1")
  strike_out(tab, "30 Jun 2026")
  expect feed_gaps(tab) == ["−30.3%", "+43.5%"]
    and several_feeds_note(tab)[0].contains("leave out 60 of")
}

fn unfed_on_sundays() -> Table {
  var file = june()
  for cage in ["K2", "K10", "Νότος"] {
    file = file.filled(cage, [7, 14, 21, 28], :feed, "none")
    file = file.filled(cage, [7, 14, 21, 28], :feed_kg, "0")
  }

  file
}

test "unfed days count for their stretch's feed, whatever their rows name" {
  tab = tab_with(unfed_on_sundays().text())
  expect feed_gaps(tab) == ["0.0%", "0.0%", "–"] and several_feeds_note(tab).is_empty()
  expect gaps(tab).starts_with("Νότος +50.0%")
}

test "a stretch with no feed given counts for no feed" {
  file = june(k2_days: 45).filled("K2", days_from(31, 45), :feed_kg, "0")
  tab = tab_with(file.filled("K2", [45], :sample_g, "141").text())
  expect feed_gaps(tab) == ["0.0%", "0.0%"] and several_feeds_note(tab).is_empty()
}

test "a row of weighings has the feeds that were named, but only one that was given is shared" {
  (kilos, expected_gaps, lines) = each(("0", "−3.3% +3.4%", 0), ("0.001", "– –", 1))
  tab = tab_with(
    june().filled("K2", [10], :feed, "Beta").filled("K2", [10], :feed_kg, kilos).text()
  )
  expect tab.texts(css(".feed b")) == ["2.51", "1.94"] and feed_gaps(tab).join(" ") == expected_gaps
  expect several_feeds_note(tab).size == lines
    and several_feeds_note(tab).all(it => it.contains("leave out 30 of"))
  expect gaps(tab) == "Νότος +52.5% K10 +3.4% K2 −3.3%"
  tab.click("Open cage K2")
  expect tab.count(css(".weighings tbody tr")) == 1
  expect tab.texts(css(".weighings td div:has(> .pellet)")) == ["Alfa", "Beta"]
}
