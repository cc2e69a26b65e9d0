import test_tabs { css, open_tab }
import ./invent
import ./model { number_in }
import ./helpers/logbooks { book_of, day }
import ./helpers/pages { place_of, points_of, value_on_axis }

with test_tabs

test "the timeline marks each weighing and harvest, and where the projection starts" {
  book = invent.cages(1)[0].book
  tab = open_tab("/")
  tab.click("Open cage A1")
  expect tab.count(css(".pin.weighing")) == book.entries.count(it => it.sample is not none)
  expect tab.count(css(".pin.harvest")) == book.entries.count(it => it.harvested > 0)
  start = 100.0 * F64(book.measured_days()) / F64(book.entries.size)
  expect number_in(tab.attribute(css(".projected-days"), "style") else "").is_near(start, 0.01)
  expect points_of(tab, ".weights .projected")[0].0.is_near(start, 0.01)
}

test "each strip draws its own column of the logbook, against its tick" {
  entries = invent.cages(1)[0].book.entries
  tab = open_tab("/")
  tab.click("Open cage A1")
  for (strip, values) in [
    (".sea-strip", entries.map(it => F64(it.tenths_celsius) / 10.0)),
    (".feed-strip", entries.map(it => F64(it.feed_given) / 1000.0)),
    (".death-strip", entries.map(it => F64(it.deaths))),
  ] {
    tick = css("{strip} .y-tick")
    per_percent = number_in(tab.texts(tick)[0]) / number_in(tab.attribute(tick, "style") else "")
    points = points_of(tab, "{strip} .area")
    expect points.size == values.size + 2
    for i, value in values {
      expect (points[i + 1].1 * per_percent).is_near(value, per_percent / 50.0)
    }
  }
}

test "the readout is of today, or of the day under the pointer" {
  cage = invent.cages(1)[0]
  entry = cage.book.entries[100]
  tab = open_tab("/")
  tab.click("Open cage A1")
  expect tab.has_text(css(".readout"), "7 Jan 2027") and tab.has_text(css(".readout"), "projected")

  width = tab.bounding_box(css(".timeline")).width
  tab.point_at(css(".timeline"), width * 100.5 / F64(cage.book.entries.size), 50.0)
  parts = tab.texts(css(".readout"))[0].split_text(" · ").list()
  expect parts[1] == "{model.grams_after(cage, 101).to_fixed(1)} g, estimated"
  expect parts[2] == "{entry.tenths_celsius / 10}.{entry.tenths_celsius % 10} °C"
  expect parts[3] == "{(entry.feed_given + 500) / 1000} kg of {invent.feed_names[entry.feed]}"
  expect parts[4] == "{entry.deaths} died"
  tab.hover(css(".diagnosis"))
  expect tab.has_text(css(".readout"), "7 Jan 2027")
}

test "a weighing's dot is at its day and its weight" {
  entries = invent.cages(1)[0].book.entries
  day = entries.find_where(it => it.sample is not none) else panic("A1 has been weighed")
  tab = open_tab("/")
  tab.click("Open cage A1")
  (x, y) = place_of(tab, css(".weights .legend + .pin"))
  expect x.is_near(100.0 * F64(day + 1) / F64(entries.size), 0.01)
  expect value_on_axis(tab, ".weights", "y", y)
    .is_near(F64(entries[day].sample else 0) / 1000.0, 0.05)
}

test "the readout of a day with a harvest and a weighing" {
  book = book_of(5000, 300, [day(deaths: 3, harvested: 1200, weighed: 310)])
  expect describe(ledger.days_of(book)[0], 30, invent.feed_names)
    == "1 May 2025 · 310.0 g, weighed · 20.0 °C · 10 kg of Aegean Standard · 3 died · 1,200 harvested"
}

test "Back, with the pointer on a day that the other farm's cage doesn't have" {
  expect invent.cages(1)[1].book.entries.size < invent.cages(2)[1].book.entries.size - 10
  tab = open_tab("/")
  tab.click("Invent another farm")
  tab.click("Open cage A2")
  tab.point_at(css(".timeline"), tab.bounding_box(css(".timeline")).width - 2.0, 50.0)
  tab.back()
  expect tab.has_text(css(".masthead"), "no. 1,") and not tab.is_visible(css(".cage-sheet"))
}

test "an earlier day can be read with the keyboard" {
  tab = open_tab("/")
  tab.press_in("Open cage A1", "enter")
  for _ in 0..5 {
    tab.press("tab")
    tab.press("left")
    if tab.has_text(css(".readout"), "6 Jan 2027") { break }
  }

  expect tab.has_text(css(".readout"), "6 Jan 2027")
}
