import ./comparison { Verdict }
import ./conditions { Span }
import ./ledger
import ./logbook { Logbook }
import ./helpers/logbooks { book_of, day, month, steady_cage }

fn ranked(books: [Logbook], selection: Selection = Selection {}) -> List<Ranked> {
  rank_cages(books.map(book => ledger.days_of(book)), selection)
}

fn excesses(rows: [Ranked]) -> List<(Int, Int?)> {
  rows.map(row => (row.cage, row.standing.excess()))
}

fn standing_in(rows: [Ranked], cage: Int) -> Standing {
  rows.filter(row => row.cage == cage)[0].standing
}

fn set_aside_in(rows: [Ranked]) -> List<List<Int>> {
  rows.sorted_by(row => row.cage).map(row => row.set_aside)
}

// A few days like a month's, and then enough in warmer water for the cage not to be too new.
fn briefly(days: Int, kilos: Size) -> Logbook {
  steady_cage(100, [(days, day(kilos: kilos)), (21, day(celsius: 27))])
}

test "a cage is judged against the others, and not against itself" {
  rows = ranked([month(100, 20, 2), month(100, 20, 3), month(100, 20, 2)])
  expect excesses(rows) == [(1, some(500)), (0, some(0)), (2, some(0))]
  expect rows[0].standing.extra_feed() == 30_000 and rows[0].standing.extra_cents() == 4440
  expect rows[0].standing.tally.ratio() == 3000 and rows[0].standing.expected_ratio() == 2000
}

test "big fish aren't blamed for eating like big fish" {
  rows = ranked([month(400, 20, 5), month(400, 20, 5), month(100, 20, 2), month(100, 20, 3)])
  expect excesses(rows) == [(3, some(500)), (0, some(0)), (1, some(0)), (2, some(-333))]
}

test "cold water isn't blamed either" {
  rows = ranked([month(100, 14, 5), month(100, 15, 5), month(100, 22, 2), month(100, 22, 3)])
  expect excesses(rows) == [(3, some(500)), (0, some(0)), (1, some(0)), (2, some(-333))]
}

// Each cage has three spells of 25 days, and its ratio depends only on the bracket that it's in.
test "cold water and big fish alone get no cage blamed or set aside" (
  cages: List<(u8, u8, u8, u8)>,
) {
  books = cages[..min(cages.size, 12)].map(((size, first, second, third)) => {
    grams = 100 + 50 * (Int(size) % 3)
    spells = List.filled_by(3, i => {
      celsius = 13 + 6 * (Int([first, second, third][i]) % 3)
      (25, day(celsius: celsius, kilos: Size((grams + 25 * i) / 50 + 26 - celsius)))
    })

    steady_cage(grams, spells)
  })

  expect ranked(books).all(row => row.standing.extra_feed() == 0 and row.set_aside.is_empty())
}

test "a cage with nobody like it, or too few days, goes last and isn't judged" {
  rows = ranked([month(400, 20, 9), briefly(20, 2), month(100, 20, 2)])
  expect excesses(rows) == [(2, some(0)), (0, none), (1, none)]
  expect rows[1].standing.verdict() == Verdict.unjudged
}

test "days that nobody can match don't hide the waste on those that somebody can" {
  wasteful = steady_cage(100, [(24, day(kilos: 3)), (24, day(celsius: 27, kilos: 60))])
  standing = ranked([wasteful, month(100, 20, 2)])[0].standing
  expect standing.excess() == 500 and standing.verdict() == Verdict.poor_growth
  expect standing.expected_ratio() == 2000 and standing.tally.ratio() == 31_500
}

test "six days of another cage are no yardstick, and seven are" {
  expect ranked([month(100, 20, 3), briefly(6, 2)])[0].standing.excess() is none
  expect ranked([month(100, 20, 3), briefly(7, 2)])[0].standing.excess() == 500
}

test "deaths are told apart from poor growth" {
  // Half of these fish die on the last day, having eaten and grown just as the others did.
  stricken = steady_cage(100, [(29, day(kilos: 2)), (1, day(kilos: 2, deaths: 500))])
  standing = ranked([stricken, month(100, 20, 2)])[0].standing
  expect (standing.extra_from_growth(), standing.extra_from_deaths()) == (0, 30_000)
  expect standing.verdict() == Verdict.deaths

  overfed = ranked([month(100, 20, 4), month(100, 20, 2)])[0].standing
  expect (overfed.extra_from_growth(), overfed.extra_from_deaths()) == (60_000, 0)
  expect overfed.verdict() == Verdict.poor_growth
}

// How a cage stands that's given `kilos` a day, against one that grows alike on 100.
fn against_a_hundred(days: Int, kilos: Int) -> Standing {
  books = [kilos, 100].map(given => steady_cage(100, [(days, day(kilos: Size(given)))]))
  standing_in(ranked(books), 0)
}

test "with 180 matched days, a gap is called a difference from 5%" {
  verdicts = [94, 95, 96, 104, 105, 107].map(kilos => against_a_hundred(180, kilos).verdict())
  expect verdicts == [Verdict.thrifty, :thrifty, :in_line, :in_line, :poor_growth, :poor_growth]
}

test "with fewer, it takes 10%, and a gap of 5% is unsure" {
  days = each(21, 179)
  standings =
    [89, 90, 91, 95, 96, 104, 105, 107, 109, 110].map(kilos => against_a_hundred(days, kilos))
  expect standings.all(it => it.matched.days == days)
  expect standings.map(it => it.verdict())
    == List.filled(2, Verdict.thrifty) + List.filled(7, Verdict.in_line) + [Verdict.poor_growth]
  expect standings.filter(it => it.is_unsure()).map(it => it.excess() else 0)
    == [-90, -50, 50, 70, 90]
}

test "only matched days make a record long" {
  own = steady_cage(100, [(179, day(kilos: 107)), (30, day(celsius: 27))])
  expect standing_in(ranked([own, steady_cage(100, [(179, day(kilos: 100))])]), 0).is_unsure()
}

test "a short record's wider gap comes first, though only the long one is blamed" {
  books = [(180, 20, 106), (180, 20, 100), (30, 14, 109), (30, 14, 100)].map(
    ((days, celsius, kilos)) => steady_cage(100, [
      (days, day(celsius: celsius, kilos: Size(kilos))),
    ])
  )
  expect ranked(books)[..2].map(row => (row.cage, row.standing.verdict()))
    == [(2, Verdict.in_line), (0, :poor_growth)]
}

// 1,000 fish grow from 110 g to 140 g in 30 days, on this much feed in all.
fn fed(kilos: Int) -> Logbook {
  entry = logbook.Entry { ..day(), feed_given: Size(kilos * 1000 / 30) }
  book_of(1000, 110, List.filled(29, entry) + [logbook.Entry { ..entry, sample: 140_000 }])
}

test "a wasteful cage is set aside, and flatters nobody" {
  rows = ranked([fed(60), fed(60), fed(63), fed(90)])
  expect excesses(rows) == [(3, some(475)), (2, some(50)), (0, some(-24)), (1, some(-24))]
  expect rows.map(row => row.standing.verdict())
    == [Verdict.poor_growth, :in_line, :in_line, :in_line]
  expect set_aside_in(rows) == [[3], [3], [3], []] and rows[1].standing.is_unsure()
}

// Which cages are set aside for a first one, when the rest are given these kilograms a day.
fn set_aside_among(kilos: [Int]) -> List<Int> {
  set_aside_in(ranked([month(100, 20, 1)] + kilos.map(it => month(100, 20, Size(it)))))[0]
}

test "a cage is set aside from 10% over, and the rest are then ranked again" {
  expect set_aside_among([1000, 1099]) == [] and set_aside_among([1000, 1100]) == [2]
  expect set_aside_among([100, 112, 100, 300]) == [2, 4]
  expect set_aside_among([400, 200, 100]) == [1, 2]
}

test "a tie for first sets aside the cage that's listed first" {
  // The two odd cages are equally far over. Once one has gone, the other has no match.
  (odd, plain) = (steady_cage(100, [(21, day(kilos: 140))]), briefly(4, 35))
  expect set_aside_in(ranked([month(100, 20, 1), odd, odd, plain]))[0] == [1]
}

test "a cage at +∞ is set aside, and one that can't be ranked stays" {
  dead = steady_cage(100, [(29, day(kilos: 2)), (1, day(kilos: 2, deaths: 1000))])
  rows = ranked([month(100, 20, 4), dead, briefly(20, 7), month(100, 20, 2)])
  expect set_aside_in(rows)[0] == [1]

  // The dead fish's feed is in neither part of the yardstick.
  expect standing_in(rows, 0).excess_by_cause() == (0, 0)
}

test "where the rest have under 7 days, a cage that's set aside still serves" {
  (days, expected) = each((6, 60_000 + 32_500), (7, 60_000 + 20_000))
  books = [(10, 2), (10, 9), (days, 2)].map(((cold_days, kilos)) => {
    given = Size(kilos)
    warm = (30, day(kilos: given))
    steady_cage(100, [warm, (cold_days, day(celsius: 13, kilos: min(given, 4)))])
  })

  rows = ranked(books)
  expect set_aside_in(rows)[0] == [1] and standing_in(rows, 0).matched.days == 40
  expect standing_in(rows, 0).expected_feed == expected
}

test "and so it does where the rest have no new growth" {
  wasteful =
    book_of(1000, 110, wintered(150).entries.map(it => logbook.Entry { ..it, feed_given: 9000 }))
  rows = ranked([wintered(141), wasteful, wintered(140)])
  expect set_aside_in(rows)[0] == [1] and standing_in(rows, 0).matched.days == 60
  expect standing_in(rows, 0).expected_feed == 60_000 + (270_000 + 30_000) / 10
}

test "it takes 21 matched days to be judged" {
  verdicts = [20, 21].map(days => {
    rows = ranked([steady_cage(100, [(days, day(kilos: 3))]), month(100, 20, 2)])
    rows.filter(row => row.cage == 0)[0].standing.verdict()
  })

  expect verdicts == [Verdict.unjudged, :poor_growth]
}

test "brushing the temperature can turn the ranking round" {
  books = [
    steady_cage(100, [(24, day(celsius: 14, kilos: 4)), (24, day(celsius: 24, kilos: 2))]),
    steady_cage(100, [(24, day(celsius: 14, kilos: 2)), (24, day(celsius: 24, kilos: 3))]),
  ]

  expect excesses(ranked(books)) == [(0, some(200)), (1, some(-166))]
  warm = Selection { temperatures: Span { from: 20, to: 28 } }
  expect excesses(ranked(books, warm)) == [(1, some(500)), (0, some(-333))]
}

// 1,000 fish grow from 110 g to 140 g in a warm month, and are weighed again after a cold one.
fn wintered(grams: Int) -> Logbook {
  warm = List.filled(29, day(kilos: 2)) + [day(kilos: 2, weighed: 140)]
  cold = List.filled(29, day(celsius: 13, kilos: 1)) + [day(celsius: 13, kilos: 1, weighed: grams)]
  book_of(1000, 110, warm + cold)
}

test "a cage whose sample came out lighter has nothing to show for that feed, and is ranked" {
  rows = ranked([wintered(135), wintered(141)])
  expect excesses(rows) == [(0, some(500)), (1, some(0))]
  expect rows[0].standing.expected_feed == 60_000 and rows[0].standing.extra_feed() == 30_000
  expect rows[0].standing.tally.ratio() == 3600
    and rows[0].standing.verdict() == Verdict.poor_growth
}

test "growing less on the same feed never makes a cage look better" {
  gaps = [143, 142, 141, 140, 139, 135, 111].map(grams => {
    ranked([wintered(grams), wintered(141)]).filter(row => row.cage == 0)[0].standing.excess()
  })

  expect gaps == [some(-400), some(-250), some(0), some(500), some(500), some(500), some(500)]
}

// 1,000 fish start at 120 g, and are weighed after a cold month and again after a warm one.
fn thawed(halfway: Int, last: Int) -> Logbook {
  cold =
    List.filled(29, day(celsius: 13, kilos: 1)) + [day(celsius: 13, kilos: 1, weighed: halfway)]
  book_of(1000, 120, cold + List.filled(29, day(kilos: 2)) + [day(kilos: 2, weighed: last)])
}

test "a light sample halfway doesn't clear a wasteful cage, or get its neighbor blamed" {
  rows = ranked([thawed(125, 145), thawed(each(120, 101), 140)])
  expect excesses(rows) == [(1, some(500)), (0, some(0))]
  (wasteful, neighbor) = (rows[0].standing, rows[1].standing)
  expect wasteful.verdict() == Verdict.poor_growth and wasteful.tally.ratio() == 4500
  expect wasteful.matched_ratio() == 4500 and wasteful.expected_ratio() == 3000
  expect neighbor.matched.days == 30
}

// One cage's samples wander from week to week, in four waters and one band of size. The other puts
// on 7 kg in each of those waters, on 14 kg of feed.
test "each gram earns feed once, in the water where it was first put on" (weeks: List<(u8, u8)>) {
  waters = [13, 17, 21, 25]

  // It starts with three level weeks in a fifth water, so that it's never too new to serve.
  var entries = List.filled(21, day(celsius: 27, weighed: 120)), heaviest = 120
  var kilos_given = [0; 4], kilos_new = [0; 4]
  for (water, sample) in weeks {
    (at, grams) = (Int(water) % 4, 100 + Int(sample) % 50)
    entries.extend(List.filled(6, day(celsius: waters[at], kilos: 1)))
    entries.push(day(celsius: waters[at], kilos: 1, weighed: grams))
    kilos_given[at] += 7
    kilos_new[at] += max(grams - heaviest, 0)
    heaviest = max(heaviest, grams)
  }

  steady = steady_cage(100, waters.map(celsius => (7, day(celsius: celsius, kilos: 2))))
  books = [book_of(1000, 120, entries), steady]
  expect standing_in(ranked(books), 0).expected_feed == 2000 * (heaviest - 120)

  // It's so on either side of the comparison, and whichever days are left out.
  for at, celsius in waters {
    rows = ranked(books, Selection { temperatures: Span { from: celsius - 1, to: celsius + 1 } })
    expect standing_in(rows, 0).expected_feed == 2000 * kilos_new[at]
    expect standing_in(rows, 1).expected_feed
      == if kilos_new[at] == 0 { 0 } else { 7000 * kilos_given[at] / kilos_new[at] }
  }
}

test "cages that lose weight alike aren't blamed for it" {
  expect excesses(ranked([wintered(105), wintered(105)])) == [(0, some(0)), (1, some(0))]
}

test "a cage that ate and grew nothing comes first, even when the brush leaves only its loss" {
  cold = Selection { temperatures: Span { from: 12, to: 14 } }
  rows = ranked([wintered(143), wintered(139)], cold)
  expect rows.map(row => (row.cage, row.standing.verdict()))
    == [(1, Verdict.poor_growth), (0, :unjudged)]
  expect rows[0].standing.is_off_the_scale() and rows[0].standing.extra_feed() == 30_000
}

test "cages in which every fish died come first, by the feed that they were given" {
  dead = [2, 3].map(kilos => {
    steady_cage(100, [(29, day(kilos: Size(kilos))), (1, day(kilos: 0, deaths: 1000))])
  })

  rows = ranked([month(400, 20, 9), month(100, 20, 2), month(100, 20, 90), dead[0], dead[1]])
  expect rows.map(row => (row.cage, row.standing.verdict()))
    == [(4, Verdict.deaths), (3, :deaths), (2, :poor_growth), (1, :thrifty), (0, :unjudged)]
}

test "a cage that neither ate nor grew has wasted nothing" {
  idle = book_of(1000, 100, List.filled(21, day(kilos: 0, weighed: 100)))
  standing = ranked([idle, month(100, 20, 2)])[0].standing
  expect standing.excess_by_cause() == (0, 0) and standing.verdict() == Verdict.in_line
}

test "no projected day moves the ranking" (later: List<(u8, u8, u8)>) {
  var books = [month(100, 20, 2), month(100, 20, 3)]
  before = ranked(books)
  for i, (celsius, kilos, deaths) in later {
    books[i % 2].record(day(celsius: Int(celsius), kilos: kilos, deaths: deaths)) catch _ {}
  }

  expect ranked(books) == before
}

test "there's nothing to judge on an empty farm, or in a cage that's never been weighed" {
  expect ranked([]).is_empty()
  expect excesses(ranked([book_of(10, 10, [day()])])) == [(0, none)]
}
