import test_tabs { BrowserTab, css, open_tab }
import ./farm
import ./feeds { Brand }
import ./invent
import ./model { number_in }
import ./tally { Tally }
import ./helpers/june { june }
import ./helpers/pages { expect_set_aside, ranked_names, tab_with }

with test_tabs

test "a cage's sheet accounts for every fish, and closes again" {
  book = invent.cages(1)[0].book
  (dead, harvested) = (book.entries.sum(it => it.deaths), book.entries.sum(it => it.harvested))
  tab = open_tab("/")
  tab.click("Open cage A1")
  counts = [book.stocked, book.stocked - harvested - dead, harvested, dead]
  expect harvested > 0
    and tab.texts(css(".equation.fish b")) == counts.map(count => count.with_commas())
  for i, part in ["alive", "harvested", "dead"] {
    expect tab.attribute(css(".head-count .{part}"), "style")?.contains(" {counts[i + 1]};") == true
  }

  tab.click("Close")
  expect not tab.is_visible(css(".cage-sheet"))
  tab.click("Open cage B6")
  expect tab.texts(css(".cage-sheet h2")) == ["Cage B6"]
  tab.press("escape")
  expect not tab.is_visible(css(".cage-sheet"))
}

test "the total is all the measured feed over all the measured growth, whatever is selected" {
  facts = model.facts_of(invent.cages(1)).filter(it => it.cage == "A1")
  tab = open_tab("/")
  tab.click(css(".feed-1"))
  tab.click("Open cage A1")
  figures = tab.texts(css(".equation.total b")).map(text => number_in(text))
  expect figures[0].is_near(facts.sum(it => it.eaten), 0.51)
  expect figures[1].is_near(facts.sum(it => it.grown), 0.51)
  expect figures[2].is_near(model.ratio(facts), 0.0051)
  expect tab.has_text(css(".equation.total"), "over all {facts.size} measured days")
  expect tab.has_text(
    css(".cage-sheet"),
    "which ate {facts.sum(it => it.lost).round().to_int_clamped().with_commas()} kg",
  )
}

test "each weighing has a row, newest first, below the projected days" {
  cage = invent.cages(1)[0]
  facts = model.facts_of([cage])
  entries = cage.book.entries
  tab = open_tab("/")
  tab.click("Open cage A1")
  top = tab.texts(css(".weighings tbody tr:first-child td"))
  expect (top[0], top[1], top[8]) == ("7 Jan 2027", "{entries.size - facts.size}", "Projected")
  expect top[3].starts_with("≈") and tab.count(css(".weighings .badge")) == 1

  var end = facts.size, row = 2
  while end > 0 {
    start = (entries[..end - 1].find_last_where(it => it.sample is not none) else -1) + 1
    cells = tab.texts(css(".weighings tbody tr:nth-child({row}) td"))
    (run, days) = (entries[start..end], facts[start..end])
    expect cells[0].starts_with("{farm.date_of(cage.stocked_on + end - 1).day} ")
    expect cells[1] == "{run.size}" and run.all(it => invent.feed_names[it.feed] == cells[2])
    expect number_in(cells[3]).is_near(model.grams_after(cage, end), 0.051)
    expect cells[4..6]
      == [run.sum(it => it.deaths).with_commas(), run.sum(it => it.harvested).with_commas()]
    expect number_in(cells[6]).is_near(days.sum(it => it.eaten), 0.51)
    expect number_in(cells[7]).is_near(days.sum(it => it.grown), 0.51)
    expect number_in(cells[8]).is_near(model.ratio(days), 0.0051)
    (end, row) = (start, row + 1)
  }

  expect tab.count(css(".weighings tbody tr")) == row - 1
}

test "the diagnosis names the cause, for the days that are selected" {
  tab = open_tab("/")
  tab.click("Open cage A1")
  expect tab.texts(css(".diagnosis")) == [
    "It used 2.17 kg of feed for each kg grown, where the others needed 1.73. That's 10.6 t more, worth €16,700, and most of it went to fish that later died.",
  ]
  tab.click("Close")
  tab.click("Open cage A6")
  expect tab.has_text(css(".diagnosis"), "t less, worth")
  tab.click("Close")
  tab.click("Open cage A5")
  expect tab.has_text(css(".diagnosis"), "too small a gap")
  tab.click("Close")
  tab.type("Warmest water", "18")
  tab.click("Open cage B2")
  expect tab.has_text(css(".diagnosis"), "grew too little for their feed")
  tab.click("Close")
  tab.type("Warmest water", "12")
  tab.click("Open cage B2")
  expect tab.has_text(css(".diagnosis"), "Too few of these days")
}

test "a sheet says how many of its days had no match in another cage" {
  facts = model.facts_of(invent.cages(1)).filter(it => it.feed == Brand.rich.feed())
  days = facts.count(it => it.cage == "B1")
  gap = model.cage_gap(facts, "B1") else panic("B1 has had this feed")
  tab = open_tab("/")
  tab.click(css(".feed-1"))
  tab.click("Open cage B1")
  expect tab.has_text(css(".unmatched"), "on {days - gap.compared} of these {days} days")
  expect tab.has_text(
    css(".diagnosis"),
    "It used {gap.own_ratio.to_fixed(2)} kg of feed for each kg grown, where the others needed {gap.others_ratio.to_fixed(2)}.",
  )
}

test "a cage that grew nothing is told so, in place of a ratio" {
  starved = Standing { matched: Tally { days: 21, feed: 2_500_000, cost: 370_000_000 } }
  expect diagnosis(starved)
    == "It used 2.5 t of feed and had no new growth, which is all that earns feed. That's 2.5 t more, worth €3,700, mostly because the fish that lived grew too little for their feed."
}

test "a gap that's in line only for want of days says how many there are" {
  matched = Tally { days: 150, feed: 214_000, growth: 100_000_000, new_growth: 100_000_000 }
  expect diagnosis(Standing { matched, expected_feed: 200_000 })
    == "It used 2.14 kg of feed for each kg grown, where the others needed 2.00. Its 150 matched days are too few to be sure of that gap."
  expect diagnosis(Standing { matched, expected_feed: 210_000 })
    .ends_with("too small a gap to act on.")
}

test "a sheet names the cages that were set aside for it" {
  (name, aside) = each(("A5", "A1, B2, B3, B6"), ("B2", "A1, B3, B6"))
  tab = open_tab("/")
  tab.click("Open cage {name}")
  expect_set_aside(tab, aside)
}

test "in cold water, other cages are set aside, and a short record is unsure" {
  tab = open_tab("/")
  tab.type("Warmest water", "18")
  (names, gaps) = (ranked_names(tab), tab.texts(css(".league td.gap")))
  expect (names[0], gaps[0]) == ("B2", "+72.1%") and gaps[names.find("A6") else 0] == "−6.7%"
  tab.click("Open cage B2")
  expect_set_aside(tab, "A1, B3")
  tab.click("Close")
  tab.click("Open cage A6")
  expect tab.texts(css(".cage-sheet .finding")) == ["In line"]
  expect tab.has_text(css(".diagnosis"), "Its 150 matched days are too few to be sure")
}

test "weighing a cage doesn't change who is set aside for it" {
  tab = open_tab("/")
  tab.click("Open cage A4")
  expect_set_aside(tab, "A1, B2, B3, B6")
  tab.click("Weigh a sample today")
  expect_set_aside(tab, "A1, B2, B3, B6")
  tab.click("Close")
  expect (ranked_names(tab)[0], tab.texts(css(".league td.gap"))[0]) == ("A4", "+30.4%")
}

test "a sheet names nobody if its cage isn't judged, or none were set aside" {
  (name, is_judged) = each(("A1", false), ("B3", true))
  facts = model.facts_of(invent.cages(1)).filter(it => it.celsius < 16.0 and it.grams < 50.0)
  expect (model.cage_gap(facts, name) is not none) == is_judged
  expect model.set_aside_for(facts, name).is_empty() == is_judged

  tab = open_tab("/")
  tab.type("Warmest water", "16")
  tab.type("Largest fish", "50")
  tab.click("Open cage {name}")
  expect tab.is_visible(css(".diagnosis")) and not tab.is_visible(css(".set-aside"))
}

test "a weighing's row names each feed that led up to it" {
  tab = tab_with(june().filled("K2", [30], :feed, "Beta").text())
  tab.click("Open cage K2")
  expect tab.texts(css(".weighings td div:has(> .pellet)")) == ["Alfa", "Beta"]
}

test "every weighing can be reached, in a cage that's weighed daily" {
  var file = june()
  for day in 1..=29 { file = file.filled("K2", [day], :sample_g, "{110 + day}") }
  tab = tab_with(file.text())
  tab.click("Open cage K2")
  until = css(".weighings tbody td:first-child")
  newest = tab.texts(until)
  tab.press_in("Next page", "enter")
  expect newest + tab.texts(until) == List.filled_by(30, i => "{30 - i} Jun 2026")
  expect tab.count(css(":focus")) == 1
}

test "the feeds' names line up on the left" {
  tab = open_tab("/")
  tab.click("Open cage A1")
  pellets = tab.bounding_boxes(css(".weighings .pellet"))
  expect pellets.size > 1 and pellets.all(it => it.x == pellets[0].x)
}
