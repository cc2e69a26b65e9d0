// Reads a file of records a row at a time. Whether its rows make a farm is for `records` to say.
import csv
import unicode
import ./cells { Column, Unit }
import ./farm
import ./feeds { Feed }
import ./logbook { Count, Entry, Grams, Weight }

// Why a file wasn't opened, in words for whoever chose it.
pub data Refusal { reason: Text }

pub fn refusal_at(line: Int, problem: Str) -> Refusal {
  Refusal { reason: "Line {line}: {problem}." }
}

pub data Stocking { fish: Count, weight: Weight }

pub data Row {
  line: Int,
  day: Int,
  cage: Text,
  feed: Text,
  stocking: Stocking?,
  tenths_celsius: Int,
  feed_given: Grams,
  cents_a_kilo: Int,
  deaths: Count,
  harvested: Count,
  sample: Weight?,
}

pub fn Row.entry(self, feed: Feed) -> Entry {
  Entry {
    tenths_celsius: @tenths_celsius,
    feed,
    feed_given: @feed_given,
    cents_a_kilo: @cents_a_kilo,
    deaths: @deaths,
    harvested: @harvested,
    sample: @sample,
  }
}

pub fn text_of(bytes: [u8]) -> Text fails Refusal {
  bytes.utf8() else {
    var line = 1
    for part in bytes.split('\n') {
      if part.utf8() is none { break }
      line += 1
    }

    fail refusal_at(line, "it isn't UTF-8 text. In a spreadsheet, save the file as “CSV UTF-8”")
  }
}

// No spreadsheet has more columns, and a row of millions could use up the page's memory.
const max_cells = 16_384

// Calls `visit` with each row that isn't blank, in the file's order.
pub fn read(file: Str, visit: fn(Row) fails Refusal) fails Refusal {
  text = file.strip_prefix("\u{feff}") else file
  is_greek = columns_found(text, ';') > columns_found(text, ',')
  separator: csv.Separator = if is_greek { ';' } else { ',' }
  strict = repaired(text, separator)
  var reader = csv.reader(strict, separator)
  reader.max_cells = max_cells

  if not next_row(edit reader) { fail Refusal { reason: "The file is empty." } }
  layout = layout_of(reader.row, reader.line, if is_greek { ',' } else { '.' })
  while next_row(edit reader) {
    if reader.row.size != layout.width {
      (own, header) = (reader.row.size.with_noun("cell", "cells"), layout.width)
      fail refusal_at(reader.line, "it has {own}, where the header has {header}")
    }

    line = Line {
      number: reader.line,
      cells: layout.places.map(place => Text(unicode.trim(reader.row[place]))),
      mark: layout.mark,
    }

    if line.cells.any(cell => not cell.is_empty()) { visit(line.row()) }
  }
}

// Allows spaces around a quoted cell, and a stray quote in a note.
fn repaired(text: Str, separator: csv.Separator) -> Text {
  csv.repair(text, separator, csv.Leniency { quotes: :allow_stray, trim_around_quotes: true })
}

// Moves on to the next row that has anything in it.
fn next_row(edit reader: csv.Reader) -> Bool fails Refusal {
  loop {
    has_row = reader.next() catch error { fail refusal_at(error.line, "{error.kind.message()}") }
    if not has_row or reader.row.any(cell => not unicode.trim(cell).is_empty()) { return has_row }
  }
}

// The most columns that a separator finds in any line near the top. A note's heading may have
// either separator in it, so the one that splits the header is the one that finds more.
fn columns_found(text: Str, separator: csv.Separator) -> Int {
  strict = repaired(text.first_bytes(100_000), separator)
  var reader = csv.reader(strict, separator)
  var most = 0
  while reader.next() catch _ { false } {
    most = max(most, reader.row.count(cell => Column.from_name(unicode.trim(cell)) is not none))
  }

  most
}

// `places` says where each Column is, and `mark` is the file's decimal mark.
data Layout { places: List<Int>, width: Int, mark: Ascii }

fn layout_of(header: [Text], line: Int, mark: Ascii) -> Layout fails Refusal {
  names = header.map(cell => Text(unicode.trim(cell)))
  var places = List<Int>()
  for column in Column.all {
    place = names.find_where(name => name == column.name)
      else fail refusal_at(line, "the header has no column named {column.name}")
    if names[place + 1..].any(name => name == column.name) {
      fail refusal_at(line, "the header has two columns named {column.name}")
    }

    places.push(place)
  }

  Layout { places, width: names.size, mark }
}

// One line's cells, by Column.
data Line { number: Int, cells: List<Text>, mark: Ascii }

fn Line.row(self) -> Row fails Refusal {
  Row {
    line: @number,
    day: farm.day_of(cells.read_date(@cell(:date)) else fail @misfit(:date)),
    cage: cells.read_name(@cell(:cage)) else fail @misfit(:cage),
    feed: cells.read_name(@cell(:feed)) else fail @misfit(:feed),
    stocking: @stocking(),
    tenths_celsius: @count(:celsius, :tenths),
    feed_given: @count(:feed_kg, :grams_of_feed),
    cents_a_kilo: @count(:eur_per_kg, :cents),
    deaths: if @is_blank(:died) { 0 } else { @count(:died, :fish) },
    harvested: if @is_blank(:harvested) { 0 } else { @count(:harvested, :fish) },
    sample: if @is_blank(:sample_g) { none } else { Weight(@count(:sample_g, :milligrams)) },
  }
}

fn Line.stocking(self) -> Stocking? fails Refusal {
  if @is_blank(:stocked) != @is_blank(:stocked_g) {
    fail refusal_at(@number, "stocked and stocked_g have to be both filled, or both blank")
  }

  if @is_blank(:stocked) { return none }
  Stocking { fish: @count(:stocked, :fish_stocked), weight: @count(:stocked_g, :milligrams) }
}

fn Line.cell(self, column: Column) -> Str { @cells[Int(column)] }

fn Line.is_blank(self, column: Column) -> Bool { @cell(column).is_empty() }

fn Line.count(self, column: Column, unit: Unit) -> Int fails Refusal {
  unit.read(@cell(column), @mark) else {
    mark = if unit.places == 0 { "decimals" } else if @mark == ',' { "point" } else { "comma" }
    is_plain = @cell(column).bytes.all(it => it.is_digit() or (it == @mark and unit.places > 0))
    fail @misfit(
      column,
      hint: if is_plain { "" } else { ", with no {mark} or thousands separator" },
    )
  }
}

fn Line.misfit(self, column: Column, hint: Str = "") -> Refusal {
  cell = @cell(column)
  found = if cell.is_empty() {
    "blank"
  } else {
    "“{cell.first_bytes(60)}{if cell.size > 60 { "…" } else { "" }}”"
  }

  refusal_at(@number, "{column.name} is {found}, but has to be {column.holds}{hint}")
}
