// Whatever the pointer can choose or find out, the keyboard can too.
import test_tabs { BrowserTab, css, open_tab }
import ./invent

with test_tabs

fn move_slider(tab: BrowserTab, label: Str, steps: Int) {
  tab.press_in(label, "home")
  for _ in 0..steps { tab.press("right") }
}

test "the keys read the same day of a timeline as the pointer does" {
  set_time_limit(120s)
  days = invent.cages(1)[1].book.entries.size
  day = each(0, 1, 29, days - 1)
  tab = open_tab("/")
  tab.press_in("Open cage A2", "enter")
  width = tab.bounding_box(css(".timeline")).width
  tab.point_at(css(".timeline"), width * (F64(day) + 0.5) / F64(days), 50.0)
  (readout, cursor) = (tab.texts(css(".readout")), tab.attribute(css(".cursor"), "style"))

  // The pointer is left resting on another day.
  tab.point_at(css(".timeline"), width / 2.0, 50.0)
  if day == days - 1 {
    move_slider(tab, "Day", 0)
    tab.press("end")
  } else {
    move_slider(tab, "Day", day)
  }

  expect tab.texts(css(".readout")) == readout and tab.attribute(css(".cursor"), "style") == cursor
}

test "the keys choose the same square of the map as a click does" {
  set_time_limit(120s)
  (column, row) = each((0, 0), (3, 2), (7, 9))
  tab = open_tab("/")
  tab.click(css(".square[data-place='{row * 8 + column}']"))
  clicked = tab.screen()
  tab.press_in("Show all", "enter")
  move_slider(tab, "Warmest water", column + 1)
  move_slider(tab, "Coldest water", column)
  move_slider(tab, "Largest fish", row + 1)
  move_slider(tab, "Smallest fish", row)
  expect tab.count(css(".square:not(.left-out)")) == 1 and tab.screen() == clicked
}

test "the keys pick out the same curve as the pointer does" {
  tab = open_tab("/")
  tab.hover("Pick out A3")
  expect tab.texts(css(".pin.pointed")) == ["A3"]
  tab.hover(css("h1"))
  tab.press_in("Pick out A3", "enter")
  expect tab.texts(css(".pin.pointed")) == ["A3"]
}

test "weighing and Undo hand each other the focus, and closing gives it to the cage's name" {
  tab = open_tab("/")
  tab.press_in("A4 hasn't been weighed for 128 days.", "enter")
  tab.press_in("Weigh a sample today", "enter")
  expect tab.is_focused("Undo")
  tab.press("enter")
  expect tab.is_focused("Weigh a sample today")
  tab.press("enter")
  match each("escape", "button") {
    "escape" => tab.press("escape")
    else => tab.press_in("Close", "enter")
  }

  expect tab.is_focused("Open cage A4")
}

// Presses Tab until the next button has the focus, and then Enter.
fn press_next_button(tab: BrowserTab) {
  tab.press("tab")
  while tab.count(css("button:focus")) == 0 { tab.press("tab") }
  tab.press("enter")
  expect tab.count(css(":focus")) == 1
}

test "Enter on any of the page's buttons leaves the focus somewhere" {
  set_time_limit(120s)
  tab = open_tab("/")
  tab.click(css(".feed-1"))
  tab.focus("Invent another farm")

  // The last button is the one that shows the answers.
  while not tab.is_visible("Hide the answers") {
    press_next_button(tab)
    if tab.is_visible(css(".cage-sheet")) { tab.press("escape") }
  }
}

test "Enter on any of a sheet's buttons leaves the focus somewhere" {
  set_time_limit(120s)
  tab = open_tab("/")
  tab.press_in("Open cage A4", "enter")

  // The focus starts on Close, and so comes round to it last. Weighing adds a "Strike out".
  for _ in 0..tab.count(css(".cage-sheet button:enabled")) + 1 {
    expect tab.is_visible(css(".cage-sheet"))
    press_next_button(tab)

    // A sample that's struck out is put back, which returns the focus to its place in the round.
    if tab.count(css(".struck-out :focus")) == 1 { tab.press("enter") }
  }

  expect not tab.is_visible(css(".cage-sheet"))
}

test "closing a sheet focuses what opened it, or the cage's name if that has gone" {
  set_time_limit(120s)
  opener =
    each(".pen:nth-child(4)", ".league [aria-label='Open cage A4']", ".projected-note button")
  tab = open_tab("/")
  tab.press_in(css(opener), "enter")
  for label in ["Weigh a sample today", "Undo"][..each(0..=2)] { tab.press_in(label, "enter") }
  tab.press("escape")
  expect tab.is_focused(if tab.count(css(opener)) == 1 { css(opener) } else { "Open cage A4" })
}
