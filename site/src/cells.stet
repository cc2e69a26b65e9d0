// The columns of a file of records, and what one cell may hold.
import csv
import time
import unicode

// In the order that they're saved.
pub table Column | holds: Str {
  date           | "a real date, written as 2026-06-30 or 30/6/2026"
  cage           | "a name of 1 to 20 characters"
  feed           | "a name of 1 to 20 characters"
  stocked        | "a whole number from 1 to 2000000"
  stocked_g      | "a number from a tenth to 5000"
  celsius        | "a number from 0 to 40"
  feed_kg        | "a number from 0 to 20000"
  eur_per_kg     | "a number from 0 to 20"
  died           | "a whole number, or blank"
  harvested      | "a whole number, or blank"
  sample_g       | "a number from a tenth to 5000, or blank"
}

// What a number is counted in, with the decimals that it's written to, and its limits.
pub table Unit  | places: Int | scale: Int | least: Int | most: Int {
  fish          | 0           | 1          | 0          | Int.max_value()
  fish_stocked  | 0           | 1          | 1          | 2_000_000
  milligrams    | 3           | 1000       | 100        | 5_000_000
  tenths        | 1           | 10         | 0          | 400
  grams_of_feed | 3           | 1000       | 0          | 20_000_000
  cents         | 2           | 100        | 0          | 2000
}

// Reads digits, with at most one decimal `mark` between them, and rounds a half up. Fish can't have
// a mark at all, since 100.000 of them would be a thousands separator.
pub fn Unit.read(self, cell: Str, mark: Ascii) -> Int? {
  claim if result is some(count) { @least <= count <= @most }

  (before, after) = cell.cut(mark)
  whole = try before.bytes.parse_digits(10)
  if whole > @most / @scale { return none }

  var count = whole * @scale
  if after is some(decimals) {
    if @places == 0 or decimals.is_empty() or not decimals.bytes.all(it => it.is_digit()) {
      return none
    }

    // Only the first digit that's dropped can decide the rounding.
    kept = try decimals.first_bytes(@places + 1).pad_end(@places + 1, '0').bytes.parse_digits(10)
    count += (kept + 5) / 10
  }

  if @least <= count <= @most { count } else { none }
}

// With a point, and no zeros at the end of its decimals.
pub fn Unit.write(self, count: Int) -> Text {
  require count >= 0

  var decimals = count % @scale, places = @places
  if decimals == 0 { return "{count / @scale}" }
  while decimals % 10 == 0 { (decimals, places) = (decimals / 10, places - 1) }

  "{count / @scale}.{decimals.zero_pad(places)}"
}

pub fn read_date(cell: Str) -> time.Date? {
  (day, some(rest)) = cell.cut('/') else return time.Date.parse(cell)
  (month, some(year)) = rest.cut('/') else return none
  time.Date.parse("{year}-{month.pad_start(2, '0')}-{day.pad_start(2, '0')}")
}

const max_name_length = 20

// An accent is joined to its letter, so that Νότος is one name however it was typed. A saved file
// has a ' before anything that a spreadsheet would run, which isn't part of the name.
pub fn read_name(cell: Str) -> Text? {
  claim if result is some(name) { 1 <= name.char_count() <= 20 }

  name = unicode.nfc(unicode.trim(csv.unescape_formula(cell)))
  if 1 <= name.char_count() <= max_name_length { name } else { none }
}
