import random
import test_tabs { BrowserTab, becomes_true, css, open_tab }
import ./invent
import ./model
import ./helpers/csv_files { Table, plain_farm }
import ./helpers/june { june }
import ./helpers/pages {
  expect_league, expect_set_aside, open_records, points_of, ranked_names, tab_with,
}

with test_tabs

fn column(tab: BrowserTab, class: Str) -> List<Text> { tab.texts(css(".league td.{class}")) }

fn expect_june(tab: BrowserTab, date: Str = "30 Jun 2026", alfa: Str = "€1.56") {
  expect tab.texts(css(".masthead p")) == ["june.csv, on {date}"]
  expect tab.texts(css(".totals dd")) == ["21.0 t", "9.0 t", "2.33", "0 kg"]
  expect ranked_names(tab) == ["Νότος", "K2", "K10"]
  expect column(tab, "ratio") == ["3.00", "2.00", "2.00"]
  expect column(tab, "gap") == ["+50.0%", "0.0%", "0.0%"]
  expect column(tab, "cost") == ["+€4,800", "€0", "€0"]
  expect tab.texts(css(".league .finding")) == ["Poor growth", "In line", "In line"]
  expect tab.texts(css(".feed .name")) == ["Alfa {alfa}/kg", "Beta €2.00/kg"]
  expect tab.texts(css(".feed b")) == ["2.50", "2.00"]
  expect tab.texts(css(".feed .finding")) == ["0.0%", "0.0%"]
}

test "the June file gets the whole page, as it's written here or in Greece" {
  tab = tab_with(if each(false, true) { june().greek_text() } else { june().text() })
  expect_june(tab)
  expect tab.texts(css(".pen b")) == ["K2", "K10", "Νότος"]
  for cage in ["K2", "K10"] {
    tab.click("Open cage {cage}")
    expect_set_aside(tab, "Νότος")
    tab.click("Close")
  }
}

test "nothing is invented for my farm" {
  tab = tab_with(june(k2_days: 40).text())
  expect not tab.is_visible("Show the answers")
  tab.click("Open cage K2")
  expect tab.is_visible(css(".diagnosis")) and not tab.is_visible("Weigh a sample today")
}

test "my cage's deaths and harvests are counted" {
  tab = tab_with(
    june().filled("K10", [10], :died, "10000").filled("K10", [20], :harvested, "30000").text()
  )
  expect ranked_names(tab) == ["Νότος", "K10", "K2"] and column(tab, "ratio")[1] == "2.52"
  expect column(tab, "gap")[..2] == ["+50.0%", "+25.8%"]
  expect tab.texts(css(".league .finding"))[1] == "Poor growth"
  tab.click("Open cage Νότος")
  expect_set_aside(tab, "K10")
  tab.click("Close")
  tab.click("Open cage K10")
  expect tab.texts(css(".equation.fish"))
    == ["100,000 stocked = 60,000 alive + 30,000 harvested + 10,000 dead"]
}

test "those set aside are named in name order, and a feed that wasn't given has no price" {
  var file = Table {}
  for (name, kilos) in [("K10", "400"), ("K2", "300"), ("A", "200"), ("B", "200")] {
    file.add_cage(name, "F2", kilos, "1")
  }

  tab = tab_with(file.filled("K10", [1], :feed, "F10").filled("K10", [1], :feed_kg, "0").text())
  tab.click("Open cage A")
  expect_set_aside(tab, "K2, K10")
  tab.click("Close")
  expect tab.texts(css(".feed .name")) == ["F2 €1.00/kg", "F10 –"]
  tab.click("Cage")
  expect ranked_names(tab) == ["A", "B", "K2", "K10"]
}

test "a file that's refused says why, and leaves the page as it was" {
  set_time_limit(120s)
  stricken = june().filled("K2", [10], :died, "40000")
  tab = tab_with(june().text())
  tab.click(css(".feed-1"))
  before = tab.screen()
  for (text, reason) in [
    (june().without("K2", 15).text(), "K2 has no row for 15 Jun 2026."),
    (june().filled("K2", [5], :date, "31/6/2026").text(), "Line 6: "),
    (stricken.filled("K2", [20], :harvested, "60001").text(), "Line 21: "),
    (stricken.filled("K2", [20], :harvested, "60000").text(), "Line 22: "),
    (june().text().replace("celsius,", "").replace(",20,", ","), "no column named celsius"),
    (Table {}.text(), "no rows"),
    (june().greek_text().replace(";300;1,70;;;140", ";1.200;1,70;;;140"), "Line 2: feed_kg"),
    (plain_farm(25, 1, 1).text(), "at most 24 cages"),
    (plain_farm(7, 7, 1).text(), "at most 6 feeds"),
    (plain_farm(1, 1, 1101).text(), "at most 1,100 days"),
  ] {
    open_records(tab, text, name: "bad.csv")
    [said] = tab.texts(css(".problem p")) else panic("one problem is shown")
    expect said.starts_with("bad.csv wasn't opened. ") and said.contains(reason)
    tab.press_in("Dismiss", "enter")
    expect tab.screen() == before and tab.is_focused(css("#farm-name"))
  }
}

test "a file that isn't UTF-8 is refused at its line, until the same file is mended" {
  tab = open_tab("/")
  tab.add_file("june.csv", "text/csv", june().text().bytes.replace("Νότος", [0xcd, 0xfc]))
  tab.type(css("input[type=file]"), "june.csv")
  expect tab.has_text(css(".problem"), "Line 62: it isn't UTF-8") and tab.address() == "/"
  open_records(tab, june().text())
  expect_june(tab)
  expect not tab.is_visible(css(".problem"))
}

test "farm 1, saved and opened in any order of rows, has the same figures and nothing chosen" {
  set_time_limit(120s)
  var cages = invent.cages(1), rng = random.new(1)
  cages[3].weigh_today()
  tab = open_tab("/")
  tab.click("Open cage A4")
  tab.click("Weigh a sample today")
  tab.click("Close")
  before = tab.texts(css(".league td, .square, .totals"))
  tab.type("Warmest water", "18")
  tab.click("Save records")

  var lines = tab.downloads()[0].text().lines().map(line => Text(line))
  rng.shuffle(edit lines[1..])
  open_records(tab, lines.join("\n"))
  expect tab.is_disabled("Show all") and tab.texts(css(".totals dd"))[..2] == ["616.0 t", "336.5 t"]
  expect ranked_names(tab)[..5] == ["A4", "A1", "B6", "B3", "B2"]
  expect column(tab, "gap")[..5] == ["+30.4%", "+25.9%", "+18.8%", "+12.2%", "+10.1%"]
  expect tab.texts(css(".league td, .square, .totals")) == before
  expect_league(tab, model.facts_of(cages))
}

test "my farm is saved under its own name, and opens the same" {
  tab = tab_with(june().greek_text())
  tab.click(css(".feed-1"))
  tab.click("Save records")
  saved = tab.downloads()[0]
  open_records(tab, saved.text(), name: saved.name)
  expect_june(tab)
}

test "nothing that's chosen on a larger farm is left over for a smaller one" {
  set_time_limit(120s)
  tab = tab_with(plain_farm(24, 6, 30).text())
  expect ranked_names(tab).size == 24
  tab.click(css(".feed-5"))
  tab.click("Pick out K24")
  if each(true, false) {
    tab.click("Open cage K24")
    tab.back()
    expect tab.screen()
      == open_tab("/", browser: "other").screen().replace("[Invent", "[My farm] [Invent")
  } else {
    tab.click("Feed per kg")
    open_records(tab, june().text())
    expect_june(tab)
  }

  expect tab.is_disabled("Show all") and tab.count(css(".pointed, .cage-sheet")) == 0
}

fn expect_farm_1(tab: BrowserTab) {
  expect tab.has_text(css(".masthead"), "no. 1,") and not tab.is_visible("My farm")
}

fn forget_records(tab: BrowserTab) {
  tab.press_in("Forget my records", "enter")
  tab.press_in("Forget", "enter")
}

test "my farm outlasts a reload and a visit to an invented one, until it's forgotten" {
  set_time_limit(120s)
  seventh = open_tab("/?farm=7", browser: "other")
  tab = tab_with(june().text())
  tab.reload()
  expect_june(tab)
  tab.visit("/?farm=7")
  expect tab.screen().replace("[My farm] ", "") == seventh.screen()
  tab.click(css(".feed-2"))
  tab.press_in("My farm", "enter")
  expect_june(tab)
  expect tab.count(css(":focus")) == 1

  tab.click("Forget my records")
  tab.click("Cancel")
  tab.reload()
  expect_june(tab)
  forget_records(tab)
  expect_farm_1(tab)
  expect tab.is_focused(css("#farm-name")) and tab.stored_file(storage_key) is none
  tab.reload()
  expect_farm_1(tab)
  tab.visit("/?farm=mine")
  expect_farm_1(tab)
}

test "an invented farm keeps its address and its samples" {
  tab = open_tab("/")
  tab.click("Open cage A4")
  tab.click("Weigh a sample today")
  tab.click("Close")
  open_records(tab, june().text())
  if each(true, false) { forget_records(tab) }
  tab.visit("/")
  expect tab.is_visible("Cage A4: Poor growth")
}

test "a file that's opened replaces the kept one, and one that's refused doesn't" {
  tab = tab_with(plain_farm(1, 1, 1).text())
  open_records(tab, june().text())
  open_records(tab, june().without("K2", 15).text(), name: "bad.csv")
  tab.reload()
  expect_june(tab)
}

test "a file that can't be kept is shown anyway, and the one before doesn't come back" {
  tab = tab_with(plain_farm(1, 1, 1).text())
  expect not tab.is_visible(css(".not-kept"))
  tab.set_storage_full(true)
  open_records(tab, june().text())
  tab.click("Invent a farm")
  tab.click("My farm")
  expect_june(tab)
  expect tab.has_text(css(".not-kept"), "couldn't keep these records")
  if each(true, false) { tab.reload() } else { forget_records(tab) }
  expect_farm_1(tab)
}

test "kept records that are damaged are reported, and can be forgotten" {
  tab = tab_with(june().text())
  tab.store_file(storage_key, june().without("K2", 15).text().bytes)
  tab.reload()
  expect_farm_1(tab)
  expect tab.has_text(css(".problem"), "Your kept records couldn't be opened. K2 has no row")
  forget_records(tab)
  expect tab.stored_file(storage_key) is none and not tab.is_visible(css(".problem"))
}

test "two tabs show the same records, whichever opens or forgets them" {
  set_time_limit(120s)
  (first, second) = (tab_with(plain_farm(24, 6, 30).text()), open_tab("/?farm=mine"))
  second.click(css(".feed-5"))
  second.click("Open cage K24")
  open_records(first, june().text())
  expect_june(second)
  first.click("Open cage K2")
  forget_records(second)
  expect_farm_1(first)
  expect not first.is_visible(css(".cage-sheet"))
}

test "cages may end on different days, and an empty one is never overdue" {
  tab = tab_with(june(k2_days: 90).filled("Νότος", [30], :harvested, "100000").text())

  // K2's projected days count in its feed's price.
  expect_june(tab, date: "29 Aug 2026", alfa: "€1.53")
  expect tab.has_text(css(".projected-note"), "In all, 60 days since")
  expect tab.texts(css(".projected-note button"))
    == ["K2 hasn't been weighed for 60 days.", "K10 hasn't been weighed for 60 days."]
  expect tab.count(css(".series .projected")) == 1

  tab.click("K10 hasn't been weighed for 60 days.")
  expect tab.texts(css(".sampling.overdue"))
    == ["It was last weighed 60 days ago. Its records end on 30 Jun 2026."]
  expect tab.has_text(css(".readout"), "30 Jun 2026") and not tab.is_visible(css(".projected-days"))
  expect points_of(tab, ".weights .stroke").last()?.0 == 100.0
  tab.click("Close")
  tab.click("Open cage Νότος")
  expect tab.texts(css(".sampling:not(.overdue)")) == ["It has been empty since 30 Jun 2026."]
}

test "a drag that's under way ends with its farm" {
  set_time_limit(120s)
  (first, second) = (tab_with(plain_farm(6, 6, 30).text()), open_tab("/"))
  first.click(css(".feed-5"))
  first.point_at(css(".heat-map"), 100.0, 100.0)
  first.pointer_down()
  open_records(second, june().text())
  expect becomes_true(10s, () => ranked_names(first).size == 3)
  first.point_at(css(".heat-map"), 200.0, 50.0)
  first.pointer_up()
  expect_june(first)
}

test "my farm survives being used at random" {
  set_time_limit(120s)
  tab_with(june(k2_days: 90).text()).run_random_steps(40)
}

test "a file that's far too large isn't read" {
  set_time_limit(120s)
  tab = tab_with("\n".repeat(50_000_001))
  expect tab.texts(css(".problem p")) == ["june.csv wasn't opened. It's over 50 MB."]
}
