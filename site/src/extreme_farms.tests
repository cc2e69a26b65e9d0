// Files that keep to the limits, but have the worst numbers that those allow.
import random { Rng }
import test_tabs { BrowserTab, css, open_tab }
import time
import ./conditions { Selection }
import ./feed_comparison
import ./ledger
import ./ranking
import ./records
import ./words
import ./helpers/csv_files { Table }
import ./helpers/pages { tab_with }

// Opens the file, and then draws all that can be drawn of it. A panic would fail the test.
fn explore(file: Table) -> BrowserTab {
  tab = tab_with(file.text())
  expect tab.has_text(css(".masthead"), "june.csv")
  for chart in ["By feed", "By warmth", "By date"] { tab.click(chart) }
  for i in 0..tab.count(css(".pen")) {
    tab.click(css(".pen:nth-child({i + 1})"))
    expect tab.is_visible(css(".weighings"))
    tab.click("Close")
  }

  tab.click("Save records")
  tab
}

test "a projection that would run away stops at 5,000 g" with test_tabs {
  var file = Table {}
  file.add_cage("K1", "Alfa", "200", "1", days: 1100)
  file = file
    .filled("K1", [1], :stocked, "2000000")
    .filled("K1", [1], :stocked_g, "0.1")
    .filled("K1", [30], :sample_g, "")
  tab = explore(file.filled("K1", [1], :celsius, "0").filled("K1", [1], :sample_g, "4000"))
  tab.click("Open cage K1")
  expect tab.has_text(css(".readout"), "5000.0 g, projected")
}

test "two million fish can be held to a yardstick of one fish that put on a milligram"
    with test_tabs {
  var file = Table {}
  for name in ["Giant", "Tiny"] { file.add_cage(name, name, "20000", "20") }
  file = file.filled("Giant", [1], :stocked, "2000000").filled("Giant", [1], :stocked_g, "500")
  file = file.filled("Tiny", [1], :stocked, "1").filled("Tiny", [1], :stocked_g, "500")

  // Giant does all its growing on the last day, so that every morning is in Tiny's band.
  file = file.filled("Giant", [29], :sample_g, "500")
  tab = explore(
    file.filled("Giant", [30], :sample_g, "5000").filled("Tiny", [30], :sample_g, "500.001")
  )

  // Tiny needed 600 t for a milligram, and Giant grew 9,000 t.
  expect tab.texts(css(".league td.others"))[1] == "600000000000.00"
  expect tab.texts(css(".league td.cost"))[1] == "−€107,999,999,999,988,000,000"
}

test "a file may have the first or the last day that can be written" with test_tabs {
  (date, shown) = each(("0000-01-01", "1 Jan 0"), ("31/12/9999", "31 Dec 9999"))
  var file = Table {}
  file.add_cage("K1", "Alfa", "0", "0", days: 1)
  expect explore(file.filled("K1", [1], :date, date)).texts(css(".masthead p"))
    == ["june.csv, on {shown}"]
}

fn one_of(edit rng: Rng, cells: [Str]) -> Text { cells[rng.below(cells.size)] }

fn extreme_cage(edit rng: Rng, name: Str, edit file: Table) {
  weights = ["0.1", "0.101", "500", "500.001", "5000"]
  start = time.Date { year: 2026, month: 1, day: 1 }
  (fish, days, offset) =
    ([1, 2, 2_000_000][rng.below(3)], [1, 8, 25, 50][rng.below(4)], rng.below(9))
  (celsius, kilos) = (one_of(edit rng, ["0", "40"]), one_of(edit rng, ["0", "0.001", "20000"]))
  var alive = fish
  for day in 0..days {
    if alive == 0 { return }
    died = if rng.chance(0.03) { alive - rng.below(2) } else { 0 }
    harvested = if rng.chance(0.01) { alive - died } else { 0 }
    alive -= died + harvested
    file.lines.push([
      "{start.plus_days(offset + day) else start}",
      name,
      one_of(edit rng, ["Alfa", "Beta"]),
      if day == 0 { "{fish}" } else { "" },
      if day == 0 { one_of(edit rng, weights) } else { "" },
      if rng.chance(0.9) { celsius } else { "40" },
      kilos,
      one_of(edit rng, ["0", "20"]),
      "{died}",
      "{harvested}",
      if rng.chance(0.15) { one_of(edit rng, weights) } else { "" },
    ])
  }
}

fn extreme_farm(seed: Int) -> Table {
  var rng = random.new(seed), file = Table {}
  for name in ["A", "B", "C", "D"] { extreme_cage(edit rng, name, edit file) }

  file
}

test "no mix of extreme cells stops the page" with test_tabs {
  set_time_limit(120s)
  _ = explore(extreme_farm(each(1..=5)))
}

test "or any of its sums, and the farm is saved as it was" (seed: u32) {
  opened = records.read(extreme_farm(Int(seed)).text())
  expect records.read(records.write(opened)) == opened
  days = opened.cages.map(cage => ledger.days_of(cage.book))
  cages = ranking.rank_cages(days, Selection {}).map(row => row.standing)
  for standing in cages + feed_comparison.compare_feeds(days, opened.feeds.size, Selection {}) {
    expect (standing.excess_by_cause() is none) == (words.gap(standing) is "–" | "+∞")
    expect words.ratio(standing.expected_ratio()) != "∞"
    expect words.euros(standing.extra_cents()).starts_with("€")
  }
}
