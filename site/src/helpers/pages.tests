// Opens the page and works it, reads it back, and compares it with the plain model.
import test_tabs { BrowserTab, css, open_tab }
import ../model { Fact, number_in }

pub fn ranked_names(tab: BrowserTab) -> List<Text> { tab.texts(css(".league td.cage b")) }

pub fn open_records(tab: BrowserTab, text: Str, name: Str = "june.csv") {
  tab.add_file(name, "text/csv", text.bytes)
  tab.type(css("input[type=file]"), name)
}

// A new tab, in which this file has been opened.
pub fn tab_with(text: Str, name: Str = "june.csv", browser: Str = "tab") -> BrowserTab {
  tab = open_tab("/", browser: browser)
  open_records(tab, text, name: name)
  tab
}

pub fn strike_out(tab: BrowserTab, date: Str) { tab.click("Strike out the sample of {date}") }

pub fn put_back(tab: BrowserTab, date: Str) { tab.click("Put back the sample of {date}") }

// Each cage's name and gap, in the ranking's order.
pub fn gaps(tab: BrowserTab) -> Text { tab.texts(css(".league :is(td.cage b, td.gap)")).join(" ") }

// A cage's "Feed per kg", "Where matched", "Others" and gap.
pub fn ratios_and_gap(tab: BrowserTab, cage: Str) -> List<Text> {
  place = ranked_names(tab).find(cage) else panic("every cage is listed")
  tab.texts(css(".league tbody tr:nth-child({place + 1}) td:is(.ratio, .matched, .others, .gap)"))
}

pub fn feed_gaps(tab: BrowserTab) -> List<Text> { tab.texts(css(".feed .finding")) }

// The line under the ranking, if there is one.
pub fn struck_out_note(tab: BrowserTab) -> List<Text> { tab.texts(css(".league .struck-out-note")) }

// It reads the sheet that's open.
pub fn expect_set_aside(tab: BrowserTab, names: Str) {
  expect tab.texts(css(".set-aside")) == ["Set aside from its yardstick as wasteful: {names}."]
}

// Each tolerance is what the page's own rounding can come to.
pub fn expect_league(tab: BrowserTab, facts: [Fact]) {
  names = ranked_names(tab)
  expect names.size == 12
  var previous = F64.infinity()
  for i, name in names {
    cells = tab.texts(css(".league tbody tr:nth-child({i + 1}) td"))
    own = facts.filter(it => it.cage == name)
    if own.is_empty() {
      expect cells[2] == "–"
    } else {
      expect number_in(cells[2]).is_near(model.ratio(own), 0.0051)
    }

    gap = model.cage_gap(facts, name) else {
      expect [0, 3, 4, 6, 7, 8, 9].all(column => cells[column] == "–")
      previous = -F64.infinity()
      continue
    }

    expect cells[0] == "{i + 1}" and gap.percent <= previous + 0.2
    expect number_in(cells[3]).is_near(gap.own_ratio, 0.0051)
    expect number_in(cells[4]).is_near(gap.others_ratio, 0.0051)
    expect number_in(cells[6]).is_near(gap.growth, 0.2)
    expect number_in(cells[7]).is_near(gap.deaths, 0.101)
    expect number_in(cells[8]).is_near(gap.percent, 0.101)
    expect number_in(cells[9]).is_near(gap.euros, 51.0)
    previous = gap.percent
  }
}

// What a chart's own ticks say lies at a percentage along its "x" or "y" axis.
pub fn value_on_axis(tab: BrowserTab, chart: Str, axis: Str, percent: F64) -> F64 {
  ticks = "{chart} .{axis}-tick"
  labels = tab.texts(css(ticks))
  (first, last) = (labels[0], labels[labels.size - 1])
  (from, to) = (offset_of(tab, css(ticks, text: first)), offset_of(tab, css(ticks, text: last)))
  number_in(first) + (number_in(last) - number_in(first)) * (percent - from) / (to - from)
}

fn offset_of(tab: BrowserTab, target: Str) -> F64 {
  number_in(tab.attribute(target, "style") else "")
}

// A line's points, in percent from the chart's left and from its bottom.
pub fn points_of(tab: BrowserTab, line: Str) -> List<(F64, F64)> {
  text = (tab.attribute(css(line), "d") else "").replace("M", " ")
  text.trim().split(' ').list().map(pair => {
    (x, y) = pair.cut(',')
    (number_in(x), 100.0 - number_in(y else ""))
  })
}

// Where a pin is, in the same terms.
pub fn place_of(tab: BrowserTab, pin: Str) -> (F64, F64) {
  style = tab.attribute(pin, "style") else ""
  (left, bottom) = style.cut(';')
  (number_in(left), number_in(bottom else ""))
}
