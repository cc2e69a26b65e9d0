import random
import test_tabs { css, open_tab }
import ./invent
import ./model
import ./records
import ./helpers/june { june }
import ./helpers/pages { expect_league, open_records, put_back, strike_out, tab_with }

with test_tabs

test "weighing the neglected cage brings its projected days into the ranking, and Undo takes them out" {
  var cages = invent.cages(1)
  before = model.facts_of(cages)
  projected = cages.sum(cage => cage.book.entries.size) - before.size
  cages[3].weigh_today()

  tab = open_tab("/")
  expect tab.has_text(css(".projected-note"), "In all, {projected} days since")
  tab.click("A4 hasn't been weighed for 128 days.")
  expect tab.has_text(css(".sampling"), "last weighed 128 days ago")
  expect tab.texts(css(".cage-sheet .finding")) == ["In line"]
  projection = tab.texts(css(".weighings tbody tr:first-child td"))[3].replace("≈ ", "")

  tab.double_click("Weigh a sample today")
  sample = model.grams_after(cages[3], cages[3].book.entries.size).to_fixed(1)
  expect tab.has_text(
    css(".sampling"),
    "averaged {sample} g, against a projection of {projection}.",
  )
  expect tab.texts(css(".cage-sheet .finding")) == ["Poor growth"]
  expect tab.is_disabled("Weigh a sample today")
  expect tab.count(css(".cage-sheet :is(.projected, .projected-days, .badge)")) == 0
  tab.click("Close")
  expect_league(tab, model.facts_of(cages))
  expect tab.has_text(css(".projected-note"), "In all, {projected - 128} days since")
  expect tab.count(css(".projected-note button")) == 0

  tab.click("Open cage A4")
  tab.click("Undo")
  tab.click("Close")
  expect_league(tab, before)
}

test "once every cage is weighed, nothing is projected" {
  tab = open_tab("/")
  for cage in invent.cages(1) {
    tab.click("Open cage {cage.name}")
    tab.click("Weigh a sample today")
    tab.click("Close")
  }

  expect tab.is_visible("Every cage was weighed today, so no days are projected.")
  expect tab.count(css(".series .projected")) == 0
}

test "a sample that's lighter than the one before is ranked with the rest" {
  var cages = invent.cages(64)
  book = cages[8].book
  sample = cages[8].todays_sample else panic("an invented cage has one")
  expect sample < (book.entries[book.measured_days() - 1].sample else 0)

  // The other cages are weighed too, so that B3's last days have a yardstick.
  tab = open_tab("/?farm=64")
  for edit cage in cages {
    cage.weigh_today()
    tab.click("Open cage {cage.name}")
    tab.click("Weigh a sample today")
    tab.click("Close")
  }

  expect_league(tab, model.facts_of(cages))
}

test "a sample outlasts a reload" {
  tab = open_tab("/")
  tab.click("Open cage A4")
  tab.click("Weigh a sample today")
  tab.reload()
  expect tab.is_visible("Cage A4: Poor growth")
}

test "samples stay until they're undone, whichever tab, farm or reload comes between" {
  set_time_limit(120s)
  var rng = random.new(each(1..=3)), weighed = Set<(Int, Text)>()
  tabs = [open_tab("/"), open_tab("/")]
  for _ in 0..12 {
    tab = tabs[rng.below(2)]
    (farm, name) = (rng.between(1, 2), ["A1", "B6"][rng.below(2)])
    if tab.address() != "/?farm={farm}" { tab.visit("/?farm={farm}") }
    if rng.chance(0.3) { tab.reload() }
    tab.click("Open cage {name}")
    expect tab.is_visible("Undo") == weighed.has((farm, name))
    if weighed.add((farm, name)) {
      tab.click("Weigh a sample today")
    } else {
      tab.click("Undo")
      _ = weighed.swap_remove((farm, name))
    }

    tab.click("Close")
  }
}

test "a sample is still taken if what's saved can't be read, or there's no room to save it" {
  tab = open_tab("/")
  match each("damaged", "unknown cage", "full") {
    "damaged" => tab.store(:local, "weighed", "[\{")
    "unknown cage" => tab.store(:local, "weighed", `[{"farm":1,"cage":99}]`)
    else => tab.set_storage_full(true)
  }

  tab.reload()
  tab.click("Open cage A4")
  tab.click("Weigh a sample today")
  expect tab.texts(css(".cage-sheet .finding")) == ["Poor growth"]
}

test "a sheet of my own says when its cage was weighed, and what's projected" {
  file = june(k2_days: 31).filled("K10", [30], :sample_g, "").filled("Νότος", [30], :died, "100000")
  cages = records.read(file.text()).cages
  latest = cages[0].last_day()
  expect cages.map(cage => weighing_note(cage, latest)) == [
    "It was last weighed 1 day ago. It has 1 projected day, left out of the ranking.",
    "It hasn't been weighed in the 31 days since it was stocked. Its records end on 30 Jun 2026. It has 30 projected days, left out of the ranking.",
    "It has been empty since 30 Jun 2026.",
  ]
}

test "one more day, and one death, are told of in the singular" {
  tab = tab_with(june().text())
  tab.click("Open cage K10")
  expect tab.texts(css(".sampling")) == ["It was last weighed on 30 Jun 2026."]
  tab.click("Close")

  open_records(tab, june(k2_days: 31).filled("K2", [31], :died, "1").text())
  expect tab.texts(css(".projected-note"))
    == ["One day since a cage's latest weighing is projected, and isn't ranked."]
  tab.click("Open cage K2")
  expect tab.texts(css(".late-deaths")) == [
    "1 of its fish died after its latest weighing. That death isn't counted in its gap or its ratios.",
  ]
  tab.click("Close")
  tab.click("Open cage K10")
  expect tab.texts(css(".sampling"))
    == ["It was last weighed 1 day ago. Its records end on 30 Jun 2026."]
}

test "a cage whose records have ended is overdue from 60 days, with none projected" {
  days = each(89, 90)
  tab = tab_with(june(k2_days: days).filled("K2", [days], :sample_g, "200").text())
  expect tab.has_text(css(".projected-note"), "Every cage's records end with a weighing")
  expect tab.count(css(".projected-note button")) == if days == 90 { 2 } else { 0 }
}

test "today's sample can be struck out, and then put back, or undone and weighed afresh" {
  set_time_limit(120s)
  tab = open_tab("/")
  tab.click("Open cage A4")
  (unweighed, ranking) = (tab.screen(), tab.texts(css(".league td, .projected-note")))
  tab.press_in("Weigh a sample today", "enter")
  weighed = tab.screen()
  strike_out(tab, "7 Jan 2027")
  expect tab.texts(css(".league td, .projected-note")) == ranking
  expect tab.has_text(css(".sampling.overdue"), "aren't ranked. Today's sample is struck out.")
  expect tab.is_disabled("Weigh a sample today")
  if each(true, false) {
    put_back(tab, "7 Jan 2027")
  } else {
    tab.press_in("Undo the weighing", "enter")
    expect tab.screen() == unweighed and tab.is_focused("Weigh a sample today")
    tab.press("enter")
  }

  expect tab.screen() == weighed
}

test "a struck-out sample doesn't steer the projection for today's, and outlasts Undo" {
  tab = open_tab("/")
  tab.click("Open cage A6")
  strike_out(tab, "13 Dec 2026")
  expect tab.has_text(css(".sampling"), "last weighed 55 days ago")
  projection = tab.texts(css(".weighings tbody tr:first-child td"))[3].replace("≈ ", "")
  tab.press_in("Weigh a sample today", "enter")
  expect tab.has_text(css(".sampling"), "against a projection of {projection}. Undo")
  tab.press_in("Undo", "enter")
  expect tab.is_visible("Put back the sample of 13 Dec 2026")
}

test "every sample of an invented cage can be struck out" {
  set_time_limit(120s)
  book = invent.cages(1)[3].book
  tab = open_tab("/")
  tab.click("Open cage A4")
  for _ in 0..book.entries.count(entry => entry.sample is not none) {
    tab.press_in(css(".weighings tbody tr:last-child button"), "enter")
  }

  expect tab.has_text(css(".sampling"), "hasn't been weighed in the {book.entries.size} days since")
  expect tab.texts(css(".cage-sheet .finding")) == ["Too little to compare"]
}
