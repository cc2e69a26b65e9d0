// A slow, plain working of the page's figures, for the page tests to compare with. It starts from
// the logbooks, uses floats, and shares no code with the rules.
import ./farm { Cage }
import ./feeds { Feed }
import ./logbook { Entry }
import ./helpers/logbooks { rewritten }

// One measured day, in kilograms and euros. `grams` and `gain` are one fish's.
pub data Fact {
  cage: Text,
  // Its cage has under 21 measured days in all.
  is_too_new: Bool,
  feed: Feed,
  // The feeds that were given between the weighings on either side of it.
  stretch_feeds: Set<Feed>,
  celsius: F64,
  grams: F64,
  gain: F64,
  fish: F64,
  eaten: F64,
  lost: F64,
  euros: F64,
  grown: F64,
  newly_grown: F64,
}

// The cage's book written out again, with no sample on these dates, such as "2026-10-15".
pub fn without_samples(cage: Cage, dates: [Text]) -> Cage {
  rewritten(cage, (i, entry) => {
    is_struck = dates.has("{farm.date_of(cage.stocked_on + i)}")
    if is_struck { Entry { ..entry, sample: none } } else { entry }
  })
}

pub fn facts_of(cages: [Cage]) -> List<Fact> {
  var facts = List<Fact>()
  for cage in cages {
    entries = cage.book.entries
    latest = entries.find_last_where(entry => entry.sample is not none) else continue
    var heaviest = 0.0
    for i in 0..=latest {
      entry = entries[i]
      fish = F64(cage.book.stocked - entries[..i].sum(it => it.deaths + it.harvested))
      doomed = F64(entries[i..latest + 1].sum(it => it.deaths))
      eaten = F64(entry.feed_given) / 1000.0
      grams = grams_after(cage, i)
      evening = grams_after(cage, i + 1)
      gain = evening - grams
      heaviest = max(heaviest, grams)
      facts.push(Fact {
        cage: cage.name,
        is_too_new: latest + 1 < 21,
        feed: entry.feed,
        stretch_feeds: feeds_around(entries, i),
        celsius: F64(entry.tenths_celsius) / 10.0,
        grams,
        gain,
        fish,
        eaten,
        lost: if doomed == 0.0 { 0.0 } else { eaten * doomed / fish },
        euros: eaten * F64(entry.cents_a_kilo) / 100.0,
        grown: (fish - doomed) * gain / 1000.0,
        newly_grown: if evening > heaviest {
          (fish - doomed) * (evening - heaviest) / 1000.0
        } else {
          0.0
        },
      })
    }
  }

  facts
}

fn feeds_around(entries: [Entry], day: Int) -> Set<Feed> {
  var first = day, last = day
  while first > 0 and entries[first - 1].sample is none { first -= 1 }
  while entries[last].sample is none { last += 1 }

  Set.of(entries[first..last + 1].filter(it => it.feed_given > 0).map(it => it.feed))
}

// A fish's weight after some days, which must not go past the latest weighing.
pub fn grams_after(cage: Cage, days: Int) -> F64 {
  entries = cage.book.entries
  var before = days, after = days
  while before > 0 and entries[before - 1].sample is none { before -= 1 }
  while after > 0 and entries[after - 1].sample is none { after += 1 }
  (from, to) = (weighed_after(cage, before), weighed_after(cage, after))
  if before == after { return from }

  so_far = F64(entries[before..days].sum(it => max(it.tenths_celsius - 100, 1)))
  in_all = F64(entries[before..after].sum(it => max(it.tenths_celsius - 100, 1)))
  (from.cbrt() + (to.cbrt() - from.cbrt()) * so_far / in_all).powi(3).round_to(3)
}

fn weighed_after(cage: Cage, days: Int) -> F64 {
  if days == 0 { return F64(cage.book.stocking_weight) / 1000.0 }
  F64(cage.book.entries[days - 1].sample else panic("no weighing")) / 1000.0
}

pub fn ratio(facts: [Fact]) -> F64 { facts.sum(it => it.eaten) / facts.sum(it => it.grown) }

pub fn place_on_map(fact: Fact) -> (Int, Int) {
  (
    (fact.celsius / 2.0).floor().to_int_clamped(6, 13),
    (fact.grams / 50.0).floor().to_int_clamped(0, 9),
  )
}

const size_edges: List<Int> = [
  50, 100, 150, 200, 250, 300, 350, 400, 450, 600, 700, 800, 900, 1000, 1100, 1200, 1300, 1400,
  1500,
]

// Days are matched with those that have the same.
pub fn conditions(fact: Fact) -> (Int, Int) {
  (place_on_map(fact).0, size_edges.count(edge => fact.grams >= F64(edge)))
}

pub data Gap {
  expected: F64,
  own_ratio: F64,
  others_ratio: F64,
  extra: F64,
  growth: F64,
  deaths: F64,
  percent: F64,
  euros: F64,
  compared: Int,
}

// The rules round to whole grams and tenths of a percent, which can decide who's set aside. A float
// may fall a hair short of the whole number that it stands for.
fn rounded_down(number: F64) -> F64 { (number + 1e-6).floor() }

fn is_yardstick(peers: [Fact]) -> Bool { peers.size >= 7 and peers.any(it => it.newly_grown > 0.0) }

// How the days in `own` that can be compared do, or none if there are under 21. They're compared
// with `others`, or with `fallback` where those are no yardstick.
pub fn gap(own: [Fact], others: [Fact], fallback: [Fact] = []) -> Gap? {
  (alike, spare) = (others.group_by(conditions), fallback.group_by(conditions))
  var expected = 0.0, expected_lost = 0.0, matched = List<Fact>()
  for key, days in own.group_by(conditions) {
    var peers: List<Fact> = alike.get(key) else []
    if not is_yardstick(peers) { peers = spare.get(key) else [] }
    if is_yardstick(peers) {
      share = days.sum(it => it.newly_grown) / peers.sum(it => it.newly_grown)
      expected += rounded_down(share * peers.sum(it => it.eaten) * 1000.0) / 1000.0
      expected_lost += share * peers.sum(it => it.lost)
      matched.extend(days)
    }
  }

  if matched.size < 21 { return none }
  eaten = matched.sum(it => it.eaten)
  percent = 100.0 * (eaten / expected - 1.0)
  deaths = 100.0 * (matched.sum(it => it.lost) - expected_lost) / expected
  Gap {
    expected,
    own_ratio: eaten / matched.sum(it => it.newly_grown),
    extra: eaten - expected,
    others_ratio: expected / matched.sum(it => it.newly_grown),
    growth: percent - deaths,
    deaths,
    percent,
    euros: (eaten - expected) * matched.sum(it => it.euros) / eaten,
    compared: matched.size,
  }
}

pub fn is_blamed(found: Gap) -> Bool {
  found.percent >= if found.compared < 180 { 10.0 } else { 5.0 }
}

fn peers_of(facts: [Fact], name: Str) -> List<Fact> {
  facts.filter(it => it.cage != name and not it.is_too_new)
}

// The cages that are set aside when those in `facts` are ranked among themselves, in name order.
pub fn set_aside(facts: [Fact]) -> List<Text> {
  var worst: Text? = none, worst_score = (0.0, 0.0)
  for name, own in facts.filter(it => not it.is_too_new).group_by(it => it.cage) {
    found = gap(own, peers_of(facts, name)) else continue

    // Gaps are ranked by whole tenths of a percent, and those at +∞ by their feed.
    tenths = rounded_down(found.percent * 10.0)
    score = (tenths, if tenths == F64.infinity() { own.sum(it => it.eaten) } else { 0.0 })
    if tenths >= 100.0 and score > worst_score { (worst, worst_score) = (name, score) }
  }

  first = worst else return []
  (set_aside(facts.filter(it => it.cage != first)) + [first]).sorted()
}

pub fn set_aside_for(facts: [Fact], name: Str) -> List<Text> {
  set_aside(facts.filter(it => it.cage != name))
}

pub fn cage_gap(facts: [Fact], name: Str) -> Gap? {
  (others, aside) = (peers_of(facts, name), set_aside_for(facts, name))
  gap(facts.filter(it => it.cage == name), others.filter(it => not aside.has(it.cage)), others)
}

pub fn feed_gap(facts: [Fact], feed: Feed) -> Gap? {
  aside = set_aside(facts)
  kept =
    facts.filter(it => not it.is_too_new and not aside.has(it.cage) and it.stretch_feeds.size == 1)
  gap(
    kept.filter(it => it.stretch_feeds.has(feed)),
    kept.filter(it => not it.stretch_feeds.has(feed)),
  )
}

// The number in a text such as "−€1,200" or "+4.5%".
pub fn number_in(text: Str) -> F64 {
  var digits = ""
  for c in text.replace("−", "-").chars {
    if c is '0'..='9' | '.' | '-' { digits.push_char(c) }
  }

  digits.to_float() else panic("there's no number in “{text}”")
}
