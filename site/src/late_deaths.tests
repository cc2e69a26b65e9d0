// Deaths since a cage's latest weighing stay out of its figures, and the page tells of them.
import test_tabs { BrowserTab, css }
import ./june { Table }
import ./reading { gaps, tab_of }

with test_tabs

fn note(tab: BrowserTab) -> List<Text> { tab.texts(css(".league .late-deaths-note")) }

fn on_sheet(tab: BrowserTab) -> List<Text> { tab.texts(css(".cage-sheet .late-deaths")) }

const note_start =
  "The ranking doesn't count deaths since a cage's latest weighing, and they come to 5% or more in"

// Both weigh 140 g on 30 June. K2 is weighed again on 30 July, and K10's rows end on 15 July.
fn with_deaths(fish: Str) -> Table {
  var file = Table {}
  file.add_cage("K2", "Alfa", "200", "1.50", days: 60)
  file.add_cage("K10", "Alfa", "200", "1.50", days: 45)
  file.filled("K2", [60], :sample_g, "170").filled("K10", [45], :died, fish)
}

test "a cage that died after its last sample keeps its figures, and the page says what they miss" {
  tab = tab_of(with_deaths("100000"))
  expect gaps(tab).ends_with("K10 −1.0%") and tab.texts(css(".league .finding"))[1] == "In line"
  expect tab.texts(css(".totals dd")) == ["18.0 t", "9.0 t", "2.00", "0 kg"]
  expect note(tab) == ["{note_start} K10 (100,000 fish)."]
  tab.click("Open cage K10")
  expect on_sheet(tab) == [
    "100,000 of its fish died after its latest weighing. Those deaths aren't counted in its gap or its ratios.",
  ]
  expect tab.has_text(
    css(".cage-sheet"),
    "which ate 0 kg of this feed. That covers only those that died by its latest weighing.",
  )
}

test "the line under the ranking takes 5% of the fish, and the sheet takes any" {
  (died, told, lines) = each(("5000", "5,000", 1), ("4999", "4,999", 0), ("1", "1", 0))
  tab = tab_of(with_deaths(died))
  expect note(tab).size == lines
  tab.click("Open cage K10")
  expect on_sheet(tab).size == 1 and on_sheet(tab)[0].starts_with("{told} of its fish died after")
}
