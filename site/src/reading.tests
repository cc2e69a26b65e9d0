// Reads the page back, and compares it with the plain model.
import test_tabs { BrowserTab, css }
import ./model { Fact, number_in }

pub fn ranked_names(tab: BrowserTab) -> List<Text> { tab.texts(css(".league td.cage b")) }

// Each tolerance is what the page's own rounding can come to.
pub fn expect_league(tab: BrowserTab, facts: [Fact]) {
  names = ranked_names(tab)
  expect names.size == 12
  var previous = F64.infinity()
  for i, name in names {
    cells = tab.texts(css(".league tbody tr:nth-child({i + 1}) td"))
    own = facts.filter(it => it.cage == name)
    if own.is_empty() {
      expect cells[2] == "–"
    } else {
      expect number_in(cells[2]).is_near(model.ratio(own), 0.0051)
    }

    gap = model.cage_gap(facts, name) else {
      expect [cells[0], cells[3], cells[5], cells[6], cells[7], cells[8]].all(cell => cell == "–")
      previous = -F64.infinity()
      continue
    }

    expect cells[0] == "{i + 1}" and gap.percent <= previous + 0.2
    expect number_in(cells[3]).is_near(gap.others_ratio, 0.0051)
    expect number_in(cells[5]).is_near(gap.growth, 0.2)
    expect number_in(cells[6]).is_near(gap.deaths, 0.101)
    expect number_in(cells[7]).is_near(gap.percent, 0.101)
    expect number_in(cells[8]).is_near(gap.euros, 51.0)
    previous = gap.percent
  }
}
