test "a half is rounded up, at each unit's own decimal" {
  expect ["19.95", "19.949999", "20", "020.0"].map(it => Unit.tenths.read(it, '.'))
    == [some(200), some(199), some(200), some(200)]
  expect ["1.005", "1.0049", "1.5"].map(it => Unit.cents.read(it, '.'))
    == [some(101), some(100), some(150)]
  expect Unit.milligrams.read("110,0005", ',') == 110_001
  expect Unit.grams_of_feed.read("0.9995{"0".repeat(40)}", '.') == 1000
}

test "each unit has its limits, which apply once it's rounded" {
  (unit, under, least, most, over) = each(
    (Unit.fish_stocked, "0", "1", "2000000", "2000001"),
    (Unit.milligrams, "0.0994", "0.0995", "5000.0004", "5000.0005"),
    (Unit.tenths, "-0.1", "0", "40.04", "40.05"),
    (Unit.grams_of_feed, "-1", "0", "20000", "20000.001"),
    (Unit.cents, "-1", "0", "20", "20.01"),
  )

  expect unit.read(under, '.') is none and unit.read(over, '.') is none
  expect unit.read(least, '.') == unit.least and unit.read(most, '.') == unit.most
}

test "a number has nothing but digits and its own decimal mark" {
  for cell in ["", ",", "1.200", "1.200,5", "1 200", "1,2,3", "1,", ",5", "+1", "1e3", "1,5 kg"] {
    expect Unit.grams_of_feed.read(cell, ',') is none
  }

  expect Unit.grams_of_feed.read("1,200", '.') is none
  expect Unit.fish.read("100.000", '.') is none and Unit.fish.read("100,000", ',') is none
  for unit in Unit.all { expect unit.read("9".repeat(19), '.') is none }
}

test "a number that's written reads back the same" (unit: Unit, number: u32) {
  count = unit.least + Int(number) % min(unit.most - unit.least, 30_000_000)
  expect unit.read(unit.write(count), '.') == count
}

expect [12_000, 29_578, 29_050, 7].map(it => Unit.milligrams.write(it))
  == ["12", "29.578", "29.05", "0.007"]

test "a date is written in one of two ways, and has to exist" {
  for cell in ["2026-06-03", "3/6/2026", "03/06/2026"] {
    expect read_date(cell) == time.Date { year: 2026, month: 6, day: 3 }
  }

  for cell in ["31/6/2026", "29/2/2026", "6/30/2026", "3/6/26", "/6/2026", "2026/06/03", "3/6"] {
    expect read_date(cell) is none
  }

  expect read_date("2026-6-3") is none and read_date("29/2/2028") is not none
}

test "a name has 1 to 20 characters, however many bytes they take" {
  expect read_name("Ω".repeat(20)) == "Ω".repeat(20)
  expect read_name("Ω".repeat(21)) is none and read_name("") is none
  expect read_name("Νο\u{301}τος") == "Νότος"
  expect read_name("'=1+1") == "=1+1" and read_name("'t Hoekje") == "'t Hoekje"
}
