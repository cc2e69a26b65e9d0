import random
import test_tabs { BrowserTab, css, open_tab, wait }
import time
import ./invent
import ./model
import ./helpers/big_farms { crowded_farm }
import ./helpers/csv_files { Table }
import ./helpers/june { june, mended, mistyped, upset }
import ./helpers/pages {
  expect_league, gaps, open_records, put_back, strike_out, struck_out_note, tab_with,
}

with test_tabs

fn sheet_of_notos(file: Table) -> BrowserTab {
  tab = tab_with(file.text())
  tab.click("Open cage Νότος")
  tab
}

fn listed(tab: BrowserTab) -> List<Text> { tab.texts(css(".struck-out li > :not(button)")) }

fn row_dates(tab: BrowserTab) -> List<Text> { tab.texts(css(".weighings tbody td:first-child")) }

fn row(tab: BrowserTab, date: Str) -> List<Text> {
  place = row_dates(tab).find(date) else panic("there's no row for {date}")
  tab.texts(css(".weighings tbody tr:nth-child({place + 1}) td"))
}

test "striking out a mistyped sample mends the ranking, and putting it back undoes that" {
  tab = sheet_of_notos(mistyped())
  before = tab.screen()
  expect gaps(tab) == upset and tab.texts(css(".league .finding"))[2] == "Too little to compare"
  expect tab.texts(css(".totals dd"))[..3] == ["21.0 t", "9.0 t", "2.33"]
  expect tab.count(css(".pin.weighing")) == 2 and not tab.is_visible(css(".struck-out"))

  tab.press_in("Strike out the sample of 10 Jun 2026", "enter")
  expect gaps(tab) == mended and tab.texts(css(".league .finding"))[0] == "Poor growth"
  expect tab.texts(css(".league td:is(.ratio, .cost)"))[..2] == ["3.00", "+€4,800"]
  expect tab.texts(css(".totals dd"))[..3] == ["21.0 t", "9.0 t", "2.33"]
  expect tab.texts(css(".weighings tbody td")) == [
    "30 Jun 2026", "30", "Alfa", "140.0 g", "0", "0", "9,000 kg", "3,000 kg", "3.00", "Strike out",
  ]
  expect listed(tab) == ["10 Jun 2026", "210.0 g"] and tab.count(css(".pin.weighing")) == 1
  expect struck_out_note(tab) == ["1 sample is struck out, in Νότος."]
  expect tab.is_focused("Put back the sample of 10 Jun 2026")

  tab.press("enter")
  expect gaps(tab) == upset and row_dates(tab) == ["30 Jun 2026", "10 Jun 2026"]
  expect struck_out_note(tab).is_empty()
  expect tab.is_focused("Strike out the sample of 10 Jun 2026") and tab.screen() == before
}

test "several samples are listed oldest first, and can be put back in any order" {
  tab = sheet_of_notos(mistyped().filled("Νότος", [20], :sample_g, "149"))
  strike_out(tab, "10 Jun 2026")
  expect gaps(tab).starts_with("Νότος +15.3%") and tab.texts(css(".league td.cost"))[0] == "+€1,900"
  expect row(tab, "20 Jun 2026")[1] == "20" and row(tab, "20 Jun 2026")[8] == "1.54"
  strike_out(tab, "20 Jun 2026")
  expect gaps(tab) == mended and struck_out_note(tab) == ["2 samples are struck out, in Νότος."]
  put_back(tab, "10 Jun 2026")
  expect gaps(tab) == upset and listed(tab) == ["20 Jun 2026", "149.0 g"]
  strike_out(tab, "10 Jun 2026")
  expect listed(tab) == ["10 Jun 2026", "210.0 g", "20 Jun 2026", "149.0 g"]
}

test "an invented farm's sample stays struck out through a reload, on that farm alone" {
  set_time_limit(120s)
  tab = open_tab("/")
  tab.click("Open cage A6")
  head_count = tab.texts(css(".equation.fish"))
  expect gaps(tab).contains("A6 −5.0%") and tab.texts(css(".cage-sheet .finding")) == ["Thrifty"]
  expect tab.texts(css(".totals dd"))[..2] == ["591.2 t", "330.5 t"]

  strike_out(tab, "15 Oct 2026")
  if each(false, true) {
    tab.reload()
    tab.click("Open cage A6")
  }

  expect gaps(tab).contains("A6 −4.6%") and tab.texts(css(".cage-sheet .finding")) == ["In line"]
  expect tab.texts(css(".totals dd"))[..2] == ["591.2 t", "330.4 t"]
  expect listed(tab) == ["15 Oct 2026", "352.5 g"] and row(tab, "13 Nov 2026")[1] == "64"
  expect tab.texts(css(".equation.fish")) == head_count
  tab.visit("/?farm=7")
  expect tab.screen() == open_tab("/?farm=7", browser: "other").screen()
}

test "the line under the ranking names the cages in name order, and each name opens its sheet" {
  set_time_limit(120s)
  tab = sheet_of_notos(mistyped())
  strike_out(tab, "10 Jun 2026")
  for name in ["K10", "Νότος", "K2"] {
    tab.click("Close")
    tab.click("Open cage {name}")
    strike_out(tab, "30 Jun 2026")
  }

  tab.click("Close")
  expect struck_out_note(tab) == ["4 samples are struck out, in K2, K10, Νότος."]
  k10 = css(".struck-out-note button", text: "K10")
  tab.press_in(k10, "enter")
  expect tab.texts(css(".cage-sheet h2")) == ["Cage K10"]
  tab.press("escape")
  expect tab.is_focused(k10)

  // With its last sample put back, the name that opened the sheet has gone.
  tab.press("enter")
  put_back(tab, "30 Jun 2026")
  tab.press("escape")
  expect struck_out_note(tab) == ["3 samples are struck out, in K2, Νότος."]
    and tab.is_focused("Open cage K10")
}

test "what's chosen stays chosen, and the sheet stays open" {
  tab = tab_with(mistyped().text())
  tab.click(css(".feed-0"))
  tab.type("Warmest water", "24")
  tab.click("Pick out K2")
  tab.click("Open cage Νότος")
  strike_out(tab, "10 Jun 2026")
  expect tab.texts(css(".cage-sheet .chosen"))
    == ["Fish of any size, in water under 24 °C, on Alfa"]
  expect tab.texts(css(".pin.pointed")) == ["K2"] and gaps(tab) == "Νότος +50.0% K2 −33.3% K10 –"
  expect tab.texts(css(".league .finding"))[2] == "Too little to compare"
}

fn figures(tab: BrowserTab) -> List<Text> {
  curve = tab.attribute(css(".series[data-cage='2'] .stroke"), "d") else panic("it has a curve")
  tab.texts(css(".headline, .totals, .pen, .league td, .square, .feed")) + [curve]
}

test "the map, the feeds and the curves follow, and saved records open with the same figures" {
  tab = sheet_of_notos(mistyped())
  strike_out(tab, "10 Jun 2026")
  shown = figures(tab)
  tab.click("Close")
  tab.click("Save records")
  text = if each(true, false) { tab.downloads()[0].text() } else { june().text() }
  expect figures(tab_with(text, browser: "other")) == shown
}

test "without its latest sample a cage's last days are projected, and its stocking weight stays" {
  tab = sheet_of_notos(mistyped())
  strike_out(tab, "30 Jun 2026")
  expect row(tab, "30 Jun 2026")[8..] == ["Projected", ""]
  expect tab.has_text(css(".projected-note"), "In all, 20 days since")
  strike_out(tab, "10 Jun 2026")
  expect row(tab, "30 Jun 2026")[1..7] == ["30", "Alfa", "≈ 110.0 g", "0", "0", "9,000 kg"]
  expect tab.count(css(".weighings td button")) == 0 and gaps(tab) == "K2 0.0% K10 0.0% Νότος –"
}

test "samples struck out at random give the plain model's figures, until all are put back" {
  set_time_limit(120s)
  number = each(2, 3)
  var cages = invent.cages(number), rng = random.new(number)
  tab = open_tab("/?farm={number}")
  before = tab.screen()
  var struck = List<(Text, List<Text>)>()
  for edit cage in cages[number..number + 2] {
    var dates = List<time.Date>()
    for i, entry in cage.book.entries {
      if entry.sample is not none { dates.push(farm.date_of(cage.stocked_on + i)) }
    }

    rng.shuffle(edit dates)
    dates.truncate(4)
    tab.click("Open cage {cage.name}")
    for date in dates { strike_out(tab, words.date(date)) }
    tab.click("Close")
    cage = model.without_samples(cage, dates.map(date => "{date}"))
    rng.shuffle(edit dates)
    struck.push((cage.name, dates.map(words.date)))
  }

  expect_league(tab, model.facts_of(cages))
  for (name, dates) in struck {
    tab.click("Open cage {name}")
    for date in dates { put_back(tab, date) }
    tab.click("Close")
  }

  expect tab.screen() == before
}

test "the buttons are in sight with no scrolling sideways, even beside long names" {
  set_time_limit(120s)
  tab = open_tab("/")
  if each(true, false) {
    open_records(tab, crowded_farm().filled("NORTHERNMOST_CAGE_11", [10], :sample_g, "120").text())
  }

  tab.click(css(".pen:first-child"))
  tab.click(css(".weighings tbody tr:last-child button"))
  for width in [320, 700, 770, 820, 900, 1024, 1280] {
    tab.resize(width, 800)
    expect not tab.overflows_horizontally(css(".cage-sheet"))
    buttons = tab.bounding_boxes(css(".struck-out button, .weighings td button"))
    table = tab.bounding_box(css(".weighings table"))
    expect table.x >= 0.0 and table.x + table.width <= F64(width)
    expect buttons.size >= 2 and buttons.all(it => it.x + it.width <= table.x + table.width)
  }
}

fn expect_focus_in_sight(tab: BrowserTab, label: Str) {
  box = tab.bounding_box(label)
  expect tab.is_focused(label) and 0.0 <= box.y + box.height / 2.0 <= 800.0
}

test "the focus follows a sample to whichever page of the table has its row" {
  set_time_limit(120s)
  var file = june()
  for day in 1..=25 { file = file.filled("Νότος", [day], :sample_g, "{110 + day}") }
  tab = sheet_of_notos(file)
  is_sorted_by_weight = each(false, true)
  if is_sorted_by_weight { tab.click(css(".weighings th button", text: "Fish")) }
  tab.resize(each(390, 1280), 800)

  // The 26th row has the second page to itself.
  (first, last) = if is_sorted_by_weight { ("1", "30") } else { ("30", "1") }
  tab.press_in("Next page", "enter")
  expect row_dates(tab) == ["{last} Jun 2026"]
  tab.press_in("Strike out the sample of {last} Jun 2026", "enter")
  expect_focus_in_sight(tab, "Put back the sample of {last} Jun 2026")
  expect row_dates(tab)[0] == "30 Jun 2026"
  tab.press("enter")
  expect_focus_in_sight(tab, "Strike out the sample of {last} Jun 2026")
  expect row_dates(tab) == ["{last} Jun 2026"]

  tab.press_in("Previous page", "enter")
  tab.press_in("Strike out the sample of {first} Jun 2026", "enter")
  if not is_sorted_by_weight { tab.press_in("Next page", "enter") }
  tab.press_in("Put back the sample of {first} Jun 2026", "enter")
  expect_focus_in_sight(tab, "Strike out the sample of {first} Jun 2026")
}

test "a finger can strike out a sample and put it back" {
  tab = test_tabs.open_blank_tab()
  tab.add_touch_screen()
  tab.resize(390, 800)
  tab.visit("/")
  tab.tap("Open cage A6")
  tab.tap("Strike out the sample of 17 Jun 2025")
  expect_focus_in_sight(tab, "Put back the sample of 17 Jun 2025")
  wait(1s)
  tab.tap("Put back the sample of 17 Jun 2025")
  expect_focus_in_sight(tab, "Strike out the sample of 17 Jun 2025")
}

test "a double click strikes out just one sample" {
  tab = open_tab("/")
  tab.click("Open cage A6")
  tab.double_click("Strike out the sample of 15 Oct 2026")
  expect listed(tab) == ["15 Oct 2026", "352.5 g"]
}
