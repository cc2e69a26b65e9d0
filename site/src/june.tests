// The ticket's June file, and other files for tests to open.
import time
import ./cells { Column }

// A file's lines without its header, each as its cells.
pub data Table { lines: List<List<Text>> = [] }

// Adds a cage of 100,000 fish of 110 g, in water of 20 °C, that weigh 140 g on their 30th day. It's
// stocked on 1 June 2026, or `days_later` than that.
pub fn Table.add_cage(
  edit self,
  name: Str,
  feed: Str,
  kilos: Str,
  price: Str,
  days: Int = 30,
  days_later: Int = 0,
) {
  first_of_june = time.Date { year: 2026, month: 6, day: 1 }
  for day in 0..days {
    date = first_of_june.plus_days(days_later + day) else panic("it's this century")
    (fish, grams) = if day == 0 { ("100000", "110") } else { ("", "") }
    sample = if day == 29 { "140" } else { "" }
    @lines.push(["{date}", name, feed, fish, grams, "20", kilos, price, "", "", sample])
  }
}

// K2 has lines 2 to 31, K10 has 32 to 61, and Νότος has 62 to 91, unless K2 is given more days.
pub fn june(k2_days: Int = 30) -> Table {
  var file = Table {}
  file.add_cage("K2", "Alfa", "200", "1.50", days: k2_days)
  file.add_cage("K10", "Beta", "200", "2.00")
  file.add_cage("Νότος", "Alfa", "300", "1.50")
  for line in file.lines.size - 13..=file.lines.size + 1 {
    file = file.changed(line, :eur_per_kg, "1.70")
  }

  file
}

// The June file, but Νότος also has a sample of 210 g on 10 June.
pub fn mistyped() -> Table { june().changed(71, :sample_g, "210") }

// The header is line 1.
pub fn Table.changed(take self, line: Int, column: Column, cell: Str) -> Table {
  @lines[line - 2][Int(column)] = cell
  self
}

// Fills a column on some of a cage's days, which count from 1.
pub fn Table.filled(take self, cage: Str, days: [Int], column: Column, cell: Str) -> Table {
  first = @lines.find_where(line => line[1] == cage) else panic("there's no cage {cage}")
  for day in days { @lines[first + day - 1][Int(column)] = cell }

  self
}

pub fn Table.without(take self, line: Int) -> Table {
  @lines.remove(line - 2)
  self
}

pub const header =
  "date,cage,feed,stocked,stocked_g,celsius,feed_kg,eur_per_kg,died,harvested,sample_g"

pub fn Table.text(self) -> Text {
  "{header}\n{@lines.map(line => "{line.join(",")}\n").join("")}"
}

// The June file as a Greek spreadsheet would write it, with its rows reversed and some notes.
pub fn Table.greek_text(self) -> Text {
  var text = "\u{feff}{header.replace(",", ";")};notes\r\n"
  for line in @lines.reversed() {
    var row = line.map(cell => cell.replace(".50", ".5").replace(".", ","))
    date = time.Date.parse(line[0]) else panic("that's a date")
    row[0] = "{date.day}/{date.month}/{date.year}"
    if line[1] == "K2" { row[5] = "19,95" }
    text.add("{row.join(";")};\"calm; clear\"\r\n")
  }

  text
}

// Cages K1, K2 and so on, each on the next of the feeds.
pub fn plain_farm(cages: Int, feeds: Int, days: Int) -> Table {
  var file = Table {}
  for i in 0..cages {
    file.add_cage("K{i + 1}", "F{i % feeds + 1}", "200", "1.50", days: days)
  }

  file
}

// The largest file, and about the hardest to rank. Its fish pass through every band of size,
// and each cage is given 12% more feed than the one before, so nearly all of them are set aside.
pub fn largest_farm() -> Table {
  var file = plain_farm(24, 6, 1100)
  for i, edit line in file.lines {
    (cage, day) = (i / 1100, i % 1100)
    if day == 0 { line[4] = "10" }
    line[2] = "F{(day / 35 + cage) % 6 + 1}"
    line[5] = "{12 + (day + cage) % 16}.5"
    line[6] = (100.0 * 1.12.powi(cage) + F64(day % 7)).to_fixed(3)
    line[8] = "{(day + cage) % 9}"
    line[10] = if day % 30 == 29 { "{10 + day * 3 / 2}" } else { "" }
  }

  file
}

// 24 cages and 6 feeds with the longest names. All the fish grow alike, and all but one are blamed.
pub fn crowded_farm() -> Table {
  var file = Table {}
  for i in 0..24 {
    name = "{if i % 2 == 0 { "Νότιος κλωβός αρ. " } else { "NORTHERNMOST_CAGE_" }}{i + 10}"
    kilos = (200.0 * 1.12.powi(i)).to_fixed(0)
    file.add_cage(name, "ΕΛΛΗΝΙΚΗ_ΙΧΘΥΟΤΡΟΦΗ{i % 6}", kilos, "1.50", days: 100)
  }

  file
}
