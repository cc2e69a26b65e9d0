// Finds room for the names at the ends of the growth curves. Places are in percent of the chart.

// Where a curve ends, and how many letters its name has.
pub data End { x: F64, y: F64, letters: Int, is_blamed: Bool }

// The chart is tall enough for this many names in a column, even on a phone.
pub fn rows_for(cages: Int) -> Int { max(cages, 19) }

// The height of each name, or none if it's left out. `ends` is in the ranking's order. The blamed
// move apart to make room for each other, and the rest are named only where they fit.
pub fn heights(ends: [End]) -> List<F64?> {
  claim result.size == ends.size
  claim every i, end in ends {
    if end.is_blamed { result[i] is not none }
  }

  var found: List<F64?> = ends.map(end => if end.is_blamed { some(end.y) } else { none })
  for column in columns_of(ends) {
    upward = column.sorted_by(i => ends[i].y.ordered_bits())
    for at, height in spread(upward.map(i => ends[i].y), 100.0 / F64(rows_for(ends.size))) {
      found[upward[at]] = height
    }
  }

  for i, end in ends {
    if not end.is_blamed and has_room(end, ends, found) { found[i] = end.y }
  }

  found
}

// The blamed curves, in groups whose names could touch on a phone, where a letter is up to 5% wide.
fn columns_of(ends: [End]) -> List<List<Int>> {
  blamed = List.filled_by(ends.size, i => i).filter(i => ends[i].is_blamed)
  var columns = List<List<Int>>(), reach = -1.0
  for i in blamed.sorted_by(it => ends[it].x.ordered_bits()) {
    if ends[i].x > reach { columns.push([]) }
    columns[columns.size - 1].push(i)
    reach = max(reach, ends[i].x + 5.0 * F64(ends[i].letters + 2))
  }

  columns
}

// Moves rising heights at least `gap` apart, as far up as down, and keeps them on the chart.
fn spread(wanted: [F64], gap: F64) -> List<F64> {
  var raised: List<F64> = wanted, lowered: List<F64> = wanted
  for i in 1..wanted.size { raised[i] = max(raised[i], raised[i - 1] + gap) }
  for i in reverse 1..wanted.size { lowered[i - 1] = min(lowered[i - 1], lowered[i] - gap) }

  List.filled_by(wanted.size, i => {
    (floor, ceiling) = (F64(i) * gap, 100.0 - F64(wanted.size - 1 - i) * gap)
    min(max((raised[i] + lowered[i]) / 2.0, floor), ceiling).round_to(2)
  })
}

// A phone names only the blamed, so this is measured for a wider chart.
fn has_room(end: End, ends: [End], taken: [F64?]) -> Bool {
  for i, other in ends {
    height = taken[i] else continue
    left = if other.x < end.x { other } else { end }
    is_level = (height - end.y).abs() < 3.5
    if is_level and (other.x - end.x).abs() < 2.0 * F64(max(left.letters, 2)) { return false }
  }

  true
}
