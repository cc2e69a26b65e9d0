fn end(y: F64, x: F64 = 100.0, is_blamed: Bool = true) -> End {
  End { x, y, letters: 2, is_blamed }
}

test "blamed names that would overlap move apart, and a name that's in their way is left out" {
  found = heights([end(50.0), end(51.0), end(54.0, is_blamed: false), end(60.0, is_blamed: false)])
  expect found == [some(47.87), some(53.13), none, some(60.0)]
}

test "names that are far apart along the chart stay at their curves" {
  expect heights([end(50.0), end(50.0, x: 40.0)]) == [some(50.0), some(50.0)]
}

test "up to 24 blamed names are all on the chart, a row apart" (places: List<u8>) {
  ends = places[..min(places.size, 24)].map(it => end(F64(it) / 2.55))
  found = heights(ends).filter_map(it => it).sorted_by(it => it.ordered_bits())
  expect found.size == ends.size and found.all(it => 0.0 <= it <= 100.0)
  for i in 1..found.size {
    expect found[i] - found[i - 1] > 100.0 / F64(rows_for(ends.size)) - 0.02
  }
}
