import random
import ./invent
import ./helpers/csv_files { Table, header, plain_farm }
import ./helpers/june { june }

fn reason(file: Table) -> Text {
  _ = read(file.text()) catch refusal { return refusal.reason }
  "opened"
}

test "a file's cages and feeds go in name order, with K2 before K10" {
  opened = read(june().text())
  expect opened.cages.map(it => it.name) == ["K2", "K10", "Νότος"]
  expect opened.feeds == ["Alfa", "Beta"]
  south = opened.cages[2]
  expect date(south.stocked_on) == "1 Jun 2026"
  expect (south.book.stocked, south.book.stocking_weight) == (100_000, 110_000)
  expect south.book.entries.map(it => it.cents_a_kilo)
    == List.filled(15, 150) + List.filled(15, 170)
  expect opened.cages.map(it => it.book.entries[29].feed) == [0, 1, 0]
}

test "a Greek spreadsheet's file is the same farm" {
  expect read(june().greek_text()) == read(june().text())
}

test "the order of the rows changes nothing, even for names that sort alike" (seed: u32) {
  var file = Table {}, rng = random.new(Int(seed))
  for name in ["k2", "K2", "K02", "Νότος", "Νοτος"] { file.add_cage(name, name, "1", "1", days: 3) }
  before = read(file.text())
  rng.shuffle(edit file.lines)
  expect read(file.text()) == before and before.cages.size == 5
}

test "a cage's days are neither skipped nor repeated" {
  expect reason(june().without("K2", 15)) == "K2 has no row for 15 Jun 2026."
  expect reason(june().filled("K10", [9], :date, "2026-06-02"))
    == "Line 40: K10 already has a row for 2 Jun 2026, on line 33."
}

test "a cage is stocked on its first day, and on no other" {
  expect reason(june().without("K10", 1))
    == "Line 32: this is K10's first day, so it needs stocked and stocked_g."
  expect reason(june().filled("K2", [8], :stocked, "5").filled("K2", [8], :stocked_g, "10"))
    == "Line 9: K2 was already stocked on 1 Jun 2026. A restocked cage needs a new name."
}

test "a cage can be emptied, but not overdrawn, and then has no more days" {
  stricken = june().filled("K2", [10], :died, "40000")
  expect reason(stricken.filled("K2", [20], :harvested, "60001"))
    == "Line 21: 0 died and 60,001 were harvested, but K2 had only 60,000 fish."
  emptied = "Line 22: K2 has been empty since 20 Jun 2026. A restocked cage needs a new name."
  expect reason(stricken.filled("K2", [20], :harvested, "60000")) == emptied
  expect reason(stricken.filled("K2", [20], :harvested, "60000").without("K2", 21)) == emptied
  expect reason(stricken.filled("K2", [30], :harvested, "60000")) == "opened"

  most = "{Int.max_value()}"
  expect reason(june().filled("K2", [4], :died, most).filled("K2", [4], :harvested, most))
    .starts_with("Line 5: ")
}

test "a file has 1 to 24 cages, at most 6 feeds, and spans at most 1,100 days" {
  expect reason(Table {}) == "The file has no rows under its header."
  expect reason(plain_farm(24, 6, 1)) == "opened" and reason(plain_farm(1, 1, 1100)) == "opened"
  expect reason(plain_farm(25, 6, 1))
    == "Line 26: K25 is a cage too many, as a file has at most 24 cages."
  expect reason(plain_farm(7, 7, 1))
    == "Line 8: F7 is a feed too many, as a file has at most 6 feeds."
  expect reason(plain_farm(1, 1, 1101))
    == "Line 1102: 5 Jun 2029 is too far from 1 Jun 2026, on line 2, as a file spans at most 1,100 days."
}

test "the span is that of the whole file, and not of one cage" {
  (early, late) = each(("2023-05-29", "2029-06-04"), ("2023-05-28", "2029-06-05"))
  answers = [early, late].map(day => reason(plain_farm(2, 1, 1).filled("K2", [1], :date, day)))
  expect answers.all(it => if early == "2023-05-29" {
    it == "opened"
  } else {
    it.contains("1,100")
  })
}

type Place = Int where 0 <= it < 4000

test "a damaged file is opened or refused, and never panics" (edits: List<(Place, Char)>) {
  var chars = june().text().chars.list()
  for (at, char) in edits { chars[at % chars.size] = char }
  var text = ""
  for char in chars { text.push_char(char) }

  opened = read(text) catch refusal {
    expect refusal.reason.starts_with("Line ") or refusal.reason.contains("has no row")
    return
  }

  expect opened.cages.sum(it => it.book.entries.size) == 90
}

test "a saved file has the eleven columns, and its rows by cage and then date" {
  text = write(read(june().filled("K2", [2], :died, "1200").greek_text()))
  lines = text.lines()
  expect lines.size == 91 and text.starts_with("\u{feff}{header}\r\n")
  expect lines[1] == "2026-06-01,K2,Alfa,100000,110,20,200,1.5,0,0,"
  expect lines[2] == "2026-06-02,K2,Alfa,,,20,200,1.5,1200,0,"
  expect lines[60] == "2026-06-30,K10,Beta,,,20,200,2,0,0,140"
}

test "an invented farm that's saved and opened has the same books" {
  var cages = invent.cages(each(1..=8))
  cages[3].weigh_today()
  opened = read(write(Farm { cages, feeds: invent.feed_names }))
  expect opened.feeds == ["Aegean Standard", "Elia Plant", "Kyma Rich"] and opened.cages.size == 12
  for i, cage in opened.cages {
    (book, before) = (cage.book, cages[i].book)
    expect (cage.name, cage.stocked_on) == (cages[i].name, cages[i].stocked_on)
    expect (book.stocked, book.stocking_weight) == (before.stocked, before.stocking_weight)
    expect book.entries.map(it => logbook.Entry { ..it, feed: [0, 2, 1][it.feed] })
      == before.entries
  }
}

const awkward: List<Text> = [
  "=",
  "+",
  "-",
  "@",
  "'",
  "\"",
  ",",
  ";",
  "\n",
  "\r",
  "\t",
  " ",
  "1",
  "e",
  "Ω",
  "\u{301}",
  "\u{feff}",
]

test "whatever its name, a cage is saved so that it opens the same" (picks: List<u8>) {
  name = picks[..min(picks.size, 8)].map(it => awkward[Int(it) % awkward.size]).join("")
  quoted = "\"{name.replace("\"", "\"\"")}\""
  var file = Table {}
  file.add_cage(quoted, quoted, "0.001", "0.01", days: 2)
  opened = read(file.text()) catch refusal {
    expect refusal.reason.contains("a name of 1 to 20 characters")
    return
  }

  expect read(write(opened)) == opened
}

test "a spreadsheet won't run a saved name" {
  expect write(read(plain_farm(1, 1, 1).filled("K1", [1], :cage, "=1+1").text())).contains("'=1+1")
}
