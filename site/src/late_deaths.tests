// Deaths since a cage's latest weighing stay out of its figures, and the page tells of them.
import random { Rng }
import test_tabs { BrowserTab, css, open_tab }
import ./helpers/csv_files { Table }
import ./helpers/june { june }
import ./helpers/pages { gaps, strike_out, tab_with }

with test_tabs

fn late_deaths_note(tab: BrowserTab) -> List<Text> { tab.texts(css(".league .late-deaths-note")) }

fn on_sheet(tab: BrowserTab) -> List<Text> { tab.texts(css(".cage-sheet .late-deaths")) }

const note_start =
  "The ranking doesn't count deaths since a cage's latest weighing, and they come to 5% or more in"

// Both weigh 140 g on 30 June. K2 is weighed again on 30 July, and K10's rows end on 15 July.
fn with_deaths(fish: Str) -> Table {
  var file = Table {}
  file.add_cage("K2", "Alfa", "200", "1.50", days: 60)
  file.add_cage("K10", "Alfa", "200", "1.50", days: 45)
  file.filled("K2", [60], :sample_g, "170").filled("K10", [45], :died, fish)
}

test "a cage that died after its last sample keeps its figures, and the page says what they miss" {
  tab = tab_with(with_deaths("100000").text())
  expect gaps(tab).ends_with("K10 −1.0%") and tab.texts(css(".league .finding"))[1] == "In line"
  expect tab.texts(css(".totals dd")) == ["18.0 t", "9.0 t", "2.00", "0 kg"]
  expect late_deaths_note(tab) == ["{note_start} K10 (100,000 fish)."]
  tab.click("Open cage K10")
  expect on_sheet(tab) == [
    "100,000 of its fish died after its latest weighing. Those deaths aren't counted in its gap or its ratios.",
  ]
  expect tab.has_text(
    css(".cage-sheet"),
    "which ate 0 kg of this feed. That covers only those that died by its latest weighing.",
  )
}

test "the line under the ranking takes 5% of the fish, and the sheet takes any" {
  (died, told, lines) = each(("5000", "5,000", 1), ("4999", "4,999", 0), ("1", "1", 0))
  tab = tab_with(with_deaths(died).text())
  expect late_deaths_note(tab).size == lines
  tab.click("Open cage K10")
  expect on_sheet(tab).size == 1 and on_sheet(tab)[0].starts_with("{told} of its fish died after")
}

test "the line names its cages in name order, whatever is chosen, and each opens its sheet" {
  tab = tab_with(
    with_deaths("5000").filled("K2", [60], :sample_g, "").filled("K2", [31], :died, "7000").text()
  )
  tab.type("Warmest water", "14")
  expect late_deaths_note(tab) == ["{note_start} K2 (7,000 fish), K10 (5,000 fish)."]
  name = css(".late-deaths-note button", text: "K10")
  tab.press_in(name, "enter")
  expect tab.texts(css(".cage-sheet h2")) == ["Cage K10"]
  tab.press("escape")
  expect tab.is_focused(name)
}

test "deaths on the day of a weighing are counted, until its sample is struck out" {
  tab = tab_with(with_deaths("").filled("K10", [30], :died, "5000").text())
  tab.click("Open cage K10")
  expect late_deaths_note(tab).is_empty() and on_sheet(tab).is_empty()
  expect not tab.has_text(css(".cage-sheet"), "That covers only")

  strike_out(tab, "30 Jun 2026")
  expect late_deaths_note(tab) == ["{note_start} K10 (5,000 fish)."]
  expect on_sheet(tab)[0].starts_with("5,000 of its fish died after it was stocked.")
  expect tab.has_text(css(".cage-sheet"), "died by a weighing, and it has no sample.")
}

test "a cage that was emptied by its latest weighing isn't named" {
  expect late_deaths_note(tab_with(june().filled("K10", [30], :died, "100000").text())).is_empty()
}

test "farm 1 has no such line, and weighing a cage today counts its deaths" {
  tab = open_tab("/")
  tab.click("Open cage A4")
  expect late_deaths_note(tab).is_empty() and on_sheet(tab).size == 1
  tab.click("Weigh a sample today")
  expect on_sheet(tab).is_empty()
}

// Adds a cage of 200 fish with random deaths, harvests and samples. Returns how many died since its
// last sample, and how many it had after that day.
fn add_random_cage(edit rng: Rng, name: Str, edit file: Table) -> (Int, Int) {
  file.add_cage(name, "Alfa", "1", "1.50", days: 6)
  file = file.filled(name, [1], :stocked, "200")
  var alive = 200, died_since = 0, had = 200
  for day in 1..=6 {
    (died, harvested) = (rng.below(2) * rng.below(9), rng.below(2) * rng.below(25))
    file = file.filled(name, [day], :died, "{died}").filled(name, [day], :harvested, "{harvested}")
    alive -= died + harvested
    died_since += died
    if rng.chance(0.25) {
      file = file.filled(name, [day], :sample_g, "{110 + day}")
      (died_since, had) = (0, alive)
    }
  }

  (died_since, had)
}

test "every death that the figures leave out is on its sheet, and from 5% under the ranking" {
  set_time_limit(120s)
  var rng = random.new(each(1..=3)), file = Table {}
  var counts = List<Int>(), named = List<Text>()
  for i in 1..=12 {
    (died, had) = add_random_cage(edit rng, "K{i}", edit file)
    counts.push(died)
    if 100 * died >= 5 * had { named.push("K{i} ({died} fish)") }
  }

  tab = tab_with(file.text())
  expect late_deaths_note(tab) == ["{note_start} {named.join(", ")}."]
  for i, died in counts {
    tab.click("Open cage K{i + 1}")
    told = on_sheet(tab).map(text => text.cut(' ').0.to_int())
    expect told.size == min(died, 1) and told.all(count => count == died)
    tab.click("Close")
  }
}
