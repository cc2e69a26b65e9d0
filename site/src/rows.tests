const header = "date,cage,feed,stocked,stocked_g,celsius,feed_kg,eur_per_kg,died,harvested,sample_g"
const plain = "2025-04-03,K2,Alfa,1000,110,19.95,200.5,1.5,7,,140"

const expected = Row {
  line: 2,
  day: 2,
  cage: "K2",
  feed: "Alfa",
  stocking: Stocking { fish: 1000, weight: 110_000 },
  tenths_celsius: 200,
  feed_given: 200_500,
  cents_a_kilo: 150,
  deaths: 7,
  harvested: 0,
  sample: 140_000,
}

fn rows_in(text: Str) -> List<Row> fails Refusal {
  var found = List<Row>()
  read(text, row => found.push(row))
  found
}

fn reason(text: Str) -> Text {
  _ = rows_in(text) catch refusal { return refusal.reason }
  "opened"
}

test "a row is read by the names of its columns" {
  expect rows_in("{header}\n{plain}") == [expected]
  backward = [header, plain].map(line => line.split(',').list().reversed().join(" , "))
  expect rows_in(backward.join(each("\n", "\r\n", "\r"))) == [expected]
}

test "semicolons that split the header split every row, and bring decimal commas" {
  (top, row) = (header.replace(",", ";"), plain.replace(",", ";").replace(".", ","))
  expect rows_in("\u{feff}\"a, b\";{top};c, d\r\n \"calm; clear\" ;{row};5\" net\r\n") == [expected]
  expect rows_in("{header},a; b; c\n{plain},calm; clear") == [expected]
  expect reason("{top}\n{plain}") == "Line 2: it has 1 cell, where the header has 11."
  expect reason("{top}\n{row.replace("200,5", "1.200")}")
    == "Line 2: feed_kg is “1.200”, but has to be a number from 0 to 20000, with no point or thousands separator."
}

test "blank rows are ignored, but are counted as lines" {
  text = "\n{header},notes\n\n , ,\n,,,,,,,,,,,\"two\nlines\"\n{plain},\n\u{a0}\n"
  expect rows_in(text) == [Row { ..expected, line: 7 }]
}

test "a cell that doesn't fit is named, with its line" {
  (at, cell) = each(
    (0, "31/6/2026"),
    (1, ""),
    (2, "A".repeat(21)),
    (3, "0"),
    (4, "5000.1"),
    (5, ""),
    (5, "40.1"),
    (6, "20001"),
    (7, ""),
    (7, "20.01"),
    (8, "1.5"),
    (9, "-1"),
    (10, "0"),
  )

  var row: List<Text> = plain.split(',').list().map(it => Text(it))
  row[at] = cell
  found = if cell.is_empty() { "blank" } else { "“{cell}”" }
  expect reason("{header}\n{plain}\n{row.join(",")}")
    .starts_with("Line 3: {Column.all[at].name} is {found}, but has to be ")
}

test "a thousands separator can't shift a row's cells along" {
  expect reason("{header}\n2025-04-03,K2,Alfa,,,20,1,200,2,,,")
    == "Line 2: it has 12 cells, where the header has 11."
}

test "both stocking cells are filled, or neither" {
  expect reason("{header}\n{plain.replace("1000,110", each(",110", "1000,"))}")
    == "Line 2: stocked and stocked_g have to be both filled, or both blank."
}

test "a header has each column once" {
  expect reason(header.replace("celsius", "temp"))
    == "Line 1: the header has no column named celsius."
  expect reason("{header},died") == "Line 1: the header has two columns named died."
  expect reason(" \n") == "The file is empty."
}

test "what isn't CSV is refused at its line" {
  expect reason("{header}\n{plain}\n\"{plain}") == "Line 3: a quote isn't closed."
  expect reason("{header}\n{",".repeat(20_000)}").starts_with("Line 2: ")
}
