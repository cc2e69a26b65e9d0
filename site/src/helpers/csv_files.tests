// Builds and edits a file of records, for a test to open.
import time
import ../cells { Column }

// A file's lines without its header, each as its cells.
pub data Table { lines: List<List<Text>> = [] }

// Adds a cage of 100,000 fish of 110 g, in water of 20 °C, that weigh 140 g on their 30th day. It's
// stocked on 1 June 2026, or `days_later` than that.
pub fn Table.add_cage(
  edit self,
  name: Str,
  feed: Str,
  kilos: Str,
  price: Str,
  days: Int = 30,
  days_later: Int = 0,
) {
  first_of_june = time.Date { year: 2026, month: 6, day: 1 }
  for day in 0..days {
    date = first_of_june.plus_days(days_later + day) else panic("it's this century")
    (fish, grams) = if day == 0 { ("100000", "110") } else { ("", "") }
    sample = if day == 29 { "140" } else { "" }
    @lines.push(["{date}", name, feed, fish, grams, "20", kilos, price, "", "", sample])
  }
}

// Fills a column on some of a cage's days, which count from 1.
pub fn Table.filled(take self, cage: Str, days: [Int], column: Column, cell: Str) -> Table {
  first = @first_row_of(cage)
  for day in days { @lines[first + day - 1][Int(column)] = cell }

  self
}

pub fn Table.without(take self, cage: Str, day: Int) -> Table {
  row = @first_row_of(cage) + day - 1
  @lines.remove(row)
  self
}

fn Table.first_row_of(self, cage: Str) -> Int {
  @lines.find_where(line => line[1] == cage) else panic("there's no cage {cage}")
}

pub fn days_from(first: Int, last: Int) -> List<Int> {
  List.filled_by(last + 1 - first, i => first + i)
}

pub const header =
  "date,cage,feed,stocked,stocked_g,celsius,feed_kg,eur_per_kg,died,harvested,sample_g"

pub fn Table.text(self) -> Text {
  "{header}\n{@lines.map(line => "{line.join(",")}\n").join("")}"
}

// The file as a Greek spreadsheet would write it, with its rows reversed and some notes.
pub fn Table.greek_text(self) -> Text {
  var text = "\u{feff}{header.replace(",", ";")};notes\r\n"
  for line in @lines.reversed() {
    var row = line.map(cell => cell.replace(".50", ".5").replace(".", ","))
    date = time.Date.parse(line[0]) else panic("that's a date")
    row[0] = "{date.day}/{date.month}/{date.year}"
    if line[1] == "K2" { row[5] = "19,95" }
    text.add("{row.join(";")};\"calm; clear\"\r\n")
  }

  text
}

// Cages K1, K2 and so on, each on the next of the feeds.
pub fn plain_farm(cages: Int, feeds: Int, days: Int) -> Table {
  var file = Table {}
  for i in 0..cages {
    file.add_cage("K{i + 1}", "F{i % feeds + 1}", "200", "1.50", days: days)
  }

  file
}
