import ./logbook { Entry }
import ./helpers/logbooks { book_of, day }

fn cage_of(entries: [Entry]) -> Cage {
  Cage { name: "K1", stocked_on: 0, book: book_of(1000, 100, entries) }
}

test "a feed's price is its mean by weight in every cage, projected days and all" {
  cheap = cage_of([Entry { ..day(kilos: 3, weighed: 101), cents_a_kilo: 100 }])
  dear = cage_of([Entry { ..day(kilos: 1), cents_a_kilo: 202 }, day(kilos: 0, feed: :rich)])
  both = Farm { cages: [cheap, dear], feeds: ["Alfa", "Beta"] }
  expect both.cents_a_kilo(0) == 126 and both.cents_a_kilo(1) is none
}
