// Compares the rules with the plain model, on books that are rougher than any invented farm's. They
// have lighter samples, water under 10 °C, days with no feed, feeds that change between weighings,
// and cages that are emptied.
import random { Rng }
import ./comparison { Standing, Verdict }
import ./conditions { Selection, Span }
import ./farm { Cage }
import ./feed_comparison
import ./feeds { Brand }
import ./ledger
import ./logbook { Entry, Logbook, Weight }
import ./model
import ./ranking { Ranked }
import ./tally { Tally }
import ./helpers/logbooks { rewritten }

// The fish stay near `grams` and the water has a few temperatures, so that the cages often meet.
fn rough_cage(edit rng: Rng, name: Text, grams: Int) -> Cage {
  var weight = grams * 1000 + rng.between(-20_000, 10_000)
  var book = Logbook(rng.between(100, 1000), weight)
  for _ in 0..rng.between(0, 6) {
    (days, feed, is_fed) = (rng.between(1, 40), rng.below(2), rng.chance(0.9))
    weight = max(weight + rng.between(-12_000, 24_000), 1)
    for day in 1..=days {
      deaths = some_of(edit rng, book.alive)
      is_skipped = rng.chance(0.1)
      entry = Entry {
        tenths_celsius: [60, 139, 140, 159, 275][rng.below(5)],
        feed: if is_skipped or rng.chance(0.01) { rng.below(3) } else { feed },
        feed_given: if is_fed and not is_skipped { rng.between(1, 3000) } else { 0 },
        cents_a_kilo: 100 + day,
        deaths,
        harvested: some_of(edit rng, book.alive - deaths),
        sample: if day == days and rng.chance(0.8) { Weight(weight) } else { none },
      }

      book.record(entry) catch _ { panic("a day only takes fish that are left") }
    }
  }

  Cage { name, stocked_on: 0, book }
}

fn some_of(edit rng: Rng, fish: Int) -> Int {
  if rng.chance(0.002) { fish } else if rng.chance(0.1) { rng.below(fish / 10 + 1) } else { 0 }
}

fn rough_farm(seed: Int, grams: Int = 100) -> List<Cage> {
  var rng = random.new(seed), cages = List<Cage>()
  for i in 0..4 { cages.push(rough_cage(edit rng, "{i}", grams)) }

  cages
}

fn ranked(cages: [Cage], selection: Selection = Selection {}) -> List<Ranked> {
  ranking.rank_cages(cages.map(cage => ledger.days_of(cage.book)), selection)
}

fn expect_standing(standing: Standing, own: [model.Fact], gap: model.Gap?) {
  expect standing.tally.days == own.size
  expect F64(standing.tally.feed).is_near(own.sum(it => it.eaten) * 1e3, 0.01)
  expect F64(standing.tally.growth).is_near(own.sum(it => it.grown) * 1e6, 0.01)
  expect F64(standing.tally.new_growth).is_near(own.sum(it => it.newly_grown) * 1e6, 0.01)

  // The rules round each day's lost feed to a gram, and each bracket's expected feed down to one.
  expect F64(standing.tally.lost_feed).is_near(own.sum(it => it.lost) * 1e3, 0.501 * F64(own.size))
  expect standing.is_judged() == (gap is not none)
  if gap is some(found) {
    brackets = own.group_by(model.conditions).size
    expect standing.matched.days == found.compared
    expect F64(standing.extra_feed()).is_near(found.extra * 1e3, 1.01 * F64(brackets))
    expect F64(standing.expected_feed).is_near(found.expected * 1e3, 1.01 * F64(brackets))
  }
}

fn expect_model(cages: [Cage], selection: Selection, facts: [model.Fact]) {
  for row in ranked(cages, selection) {
    name = cages[row.cage].name
    expect row.set_aside.map(it => cages[it].name).sorted() == model.set_aside_for(facts, name)
    expect_standing(row.standing, facts.filter(it => it.cage == name), model.cage_gap(facts, name))
  }
}

test "the ranking of a rough farm is that of the plain model" (seed: u32) {
  cages = rough_farm(Int(seed))
  facts = model.facts_of(cages)
  expect_model(cages, Selection {}, facts)
  expect_model(
    cages,
    Selection {
      temperatures: Span { from: 12, to: 16 },
      sizes: Span { from: 100, to: 500 },
      feed: Brand.rich.feed(),
    },
    facts.filter(it => it.celsius < 16.0 and it.grams >= 100.0 and it.feed == Brand.rich.feed()),
  )
}

test "so it is with big fish, of two sizes" (seed: u32, first: u8, second: u8) {
  smaller = rough_farm(Int(seed), grams: 400 + 50 * (Int(first) % 26))
  larger = rough_farm(Int(seed) + 1, grams: 400 + 50 * ((Int(first) + Int(second) % 5) % 26))
  cages = smaller[..2] + larger[2..]
  expect_model(cages, Selection {}, model.facts_of(cages))
}

test "a rough farm's feeds stand as in the plain model" (seed: u32) {
  cages = rough_farm(Int(seed))
  facts = model.facts_of(cages).filter(it => it.celsius < 16.0)
  selection = Selection { temperatures: Span { from: 12, to: 16 }, feed: Brand.rich.feed() }
  for i, standing in feed_comparison.compare_feeds(
    cages.map(it => ledger.days_of(it.book)),
    3,
    selection,
  ) {
    expect_standing(standing, facts.filter(it => it.feed == i), model.feed_gap(facts, i))
  }
}

// What each feed's gap is worked out from.
fn matched_and_expected(cages: [Cage]) -> List<(Tally, i128)> {
  standings =
    feed_comparison.compare_feeds(cages.map(it => ledger.days_of(it.book)), 3, Selection {})
  standings.map(it => (it.matched, i128(it.expected_feed)))
}

// Names other feeds wherever no sample can tell: on unfed days, and in stretches with several.
fn renamed(cage: Cage) -> Cage {
  facts = model.facts_of([cage])
  rewritten(cage, (i, entry) => {
    is_sure = entry.feed_given > 0 and facts.get(i)?.stretch_feeds.size == 1
    if is_sure { entry } else { Entry { ..entry, feed: (entry.feed + 1) % 3 } }
  })
}

test "no feed's gap depends on which feeds shared a stretch, or on an unfed day's name" (
  seed: u32,
) {
  cages = rough_farm(Int(seed))
  expect matched_and_expected(cages.map(renamed)) == matched_and_expected(cages)
}

test "a sheet tells of a lighter sample only where there's one" (seed: u32) {
  cages = rough_farm(Int(seed))
  for row in ranked(cages) {
    book = cages[row.cage].book
    weights = [book.stocking_weight] + book.entries.filter_map(entry => entry.sample)
    expect not (row.standing.has_lost_or_regained() and weights.is_sorted())
  }
}

test "rough farms reach every verdict, and the cases that invented farms don't" {
  rows = List.filled_by(60, seed => ranked(rough_farm(seed))).flatten()
  for count in 0..=2 { expect rows.any(row => row.set_aside.size == count) }
  standings = rows.map(row => row.standing)
  for verdict in Verdict.all { expect standings.any(it => it.verdict() == verdict) }
  expect standings.any(it => it.is_off_the_scale())
  expect any seed in 0..60 { matched_and_expected(rough_farm(seed))[0].0.days >= 21 }
  expect standings.any(it => it.excess() is not none and it.tally.growth < 0)
}

// An exact tie for first place goes by that order, but no rough farm is known to have one that
// counts.
test "the order in which the cages are listed changes no cage's standing" (seed: u32) {
  cages = rough_farm(Int(seed))
  forward = ranked(cages).sorted_by(row => row.cage)
  backward = ranked(cages.reversed()).sorted_by(row => -row.cage)
  expect forward.map(row => row.standing) == backward.map(row => row.standing)
}

test "a cage's own records don't change who is set aside for it" (seed: u32, other_seed: u32) {
  cages = rough_farm(Int(seed))
  for row in ranked(cages) {
    var changed = copy cages
    changed[row.cage] = rough_farm(Int(other_seed))[0]
    expect ranked(changed).filter(it => it.cage == row.cage)[0].set_aside == row.set_aside
  }
}

// A rough cage that's last weighed on one of its first 20 days, or never, however long it goes on.
fn too_new_cage(seed: Int, days: Int) -> Cage {
  cage = Cage { ..rough_farm(seed)[0], name: "new" }
  sample = Weight(cage.book.stocking_weight + 9000)
  rewritten(cage, (i, entry) => Entry {
    ..entry,
    sample: if i + 1 == days { sample } else { none },
  })
}

fn findings(cages: [Cage], selection: Selection) -> List<(Text, Standing, List<Text>)> {
  ranked(cages, selection)
    .map(row => (cages[row.cage].name, row.standing, row.set_aside.map(it => cages[it].name)))
}

test "a cage that's too new changes nothing for the others, or any feed's gap" (
  seed: u32,
  other_seed: u32,
  days: u8,
  place: u8,
) {
  cages = rough_farm(Int(seed))
  var more = copy cages
  more.insert(Int(place) % 5, too_new_cage(Int(other_seed), 20 - Int(days) % 21))
  expect matched_and_expected(more) == matched_and_expected(cages)
  for selection in [Selection {}, Selection { temperatures: Span { from: 12, to: 16 } }] {
    expect findings(more, selection).filter(it => it.0 != "new") == findings(cages, selection)
    expect findings(more, selection).any(it => it.0 == "new" and not it.1.is_judged())
  }
}

test "setting aside costs no cage a matched day" (seed: u32) {
  cages = rough_farm(Int(seed))
  groups = cages.map(cage => comparison.Group(Selection {}.counted(ledger.days_of(cage.book))))
  for row in ranked(cages) {
    others = [0, 1, 2, 3].filter(it => it != row.cage and cages[it].book.measured_days() >= 21)
    expect row.standing.matched == comparison.compare(groups, [row.cage] + others)[0].matched
  }
}
