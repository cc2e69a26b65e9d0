import test_tabs { BrowserTab, becomes_true, css, open_tab, role }
import ./helpers/csv_files { Table }
import ./helpers/june { mended, mistyped, upset }
import ./helpers/pages { gaps, open_records, strike_out, struck_out_note, tab_with }

with test_tabs

fn strike_out_in(tab: BrowserTab, cage: Str, date: Str) {
  tab.click("Open cage {cage}")
  strike_out(tab, date)
  tab.click("Close")
}

fn open_and_mend(tab: BrowserTab) {
  open_records(tab, mistyped().text())
  strike_out_in(tab, "Νότος", "10 Jun 2026")
  expect gaps(tab) == mended
}

test "opening a file or forgetting it clears my farm's alone, and a refused file clears nothing" {
  set_time_limit(120s)
  tab = open_tab("/")
  strike_out_in(tab, "A6", "15 Oct 2026")
  only_invented = tab.stored(:local, "struck-out")
  open_and_mend(tab)
  tab.reload()
  expect gaps(tab) == mended and struck_out_note(tab) == ["1 sample is struck out, in Νότος."]
  open_records(tab, Table {}.text())
  expect tab.is_visible(css(".problem")) and gaps(tab) == mended
  open_records(tab, mistyped().text())
  expect gaps(tab) == upset and struck_out_note(tab).is_empty()
  tab.click("Invent a farm")
  expect gaps(tab).contains("A6 −4.6%")

  tab.click("My farm")
  strike_out_in(tab, "Νότος", "10 Jun 2026")
  tab.click("Forget my records")
  tab.click("Cancel")
  expect gaps(tab) == mended
  tab.press_in("Forget my records", "enter")
  tab.press_in("Forget", "enter")
  expect gaps(tab).contains("A6 −4.6%") and tab.stored(:local, "struck-out") == only_invented

  // With no records, this address shows farm 1.
  tab.visit("/?farm=mine")
  expect struck_out_note(tab) == ["1 sample is struck out, in A6."]
}

test "two tabs share their strikes, and neither loses the other's" {
  set_time_limit(120s)
  first = tab_with(mistyped().text())
  second = open_tab("/?farm=mine")
  first.click("Open cage Νότος")
  second.click("Open cage K2")
  strike_out(first, "10 Jun 2026")
  strike_out(second, "30 Jun 2026")
  expect becomes_true(
    10s,
    () => struck_out_note(first) == ["2 samples are struck out, in K2, Νότος."],
  )
  pages.put_back(second, "30 Jun 2026")
  expect becomes_true(10s, () => gaps(first) == mended and gaps(second) == mended)
  second.click("Close")
  open_records(second, mistyped().text())
  expect becomes_true(10s, () => gaps(first) == upset)
}

test "with no room to save, a sample is still struck out, and opening a file still clears it" {
  set_time_limit(120s)
  tab = open_tab("/")
  if each(true, false) { open_and_mend(tab) }
  tab.set_storage_full(true)
  open_records(tab, mistyped().text())
  expect gaps(tab) == upset
  strike_out_in(tab, "K2", "30 Jun 2026")
  expect struck_out_note(tab) == ["1 sample is struck out, in K2."]
}

test "with nothing to clear, a file that can't be kept is only reported once" {
  tab = open_tab("/")
  tab.set_storage_full(true)
  open_records(tab, mistyped().text())
  expect tab.texts(role(:alert)) == tab.texts(css(".not-kept p"))
}

test "what's saved strikes out nothing, unless it names a sample that the farm has" {
  set_time_limit(120s)
  tab = open_tab("/")
  open_and_mend(tab)
  saved = tab.stored(:local, "struck-out") else panic("the strike was saved")
  for (right, wrong) in [
    ("]", ""),
    (`"cage":2`, `"cage":99`),
    (`"day":9`, `"day":-1`),
    ("210000", "120000"),
  ] {
    tab.store(:local, "struck-out", saved.replace(right, wrong))
    tab.reload()
    expect gaps(tab) == upset and struck_out_note(tab).is_empty()
  }
}

// The keys and the texts are just as the page of January 2027 wrote them.
test "what a browser kept under an earlier version of the page still opens" {
  set_time_limit(120s)
  tab = open_tab("/")
  tab.store(:local, "weighed", `[{"farm":1,"cage":3}]`)
  tab.store(
    :local,
    "struck-out",
    `{"all":[{"farm":"mine","cage":2,"sample":{"day":9,"weight":210000}}]}`,
  )
  tab.store_file("records", mistyped().text().bytes)
  tab.reload()
  expect gaps(tab).starts_with("A4 +30.4%")
  tab.click("My farm")
  expect gaps(tab) == mended
  tab.click("Open cage Νότος")
  pages.put_back(tab, "10 Jun 2026")
  expect gaps(tab) == upset
}
