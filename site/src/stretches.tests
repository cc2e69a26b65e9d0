import ./helpers/logbooks { day }

fn bounds(entries: [Entry]) -> List<(Int, Int)> {
  stretches_of(entries).map(it => (it.from, it.to))
}

test "a stretch ends at each weighing, and any days after the last make one more" {
  weighed = day(weighed: 110)
  expect bounds([day(), weighed, weighed, day(), day()]) == [(0, 2), (2, 3), (3, 5)]
  expect bounds([weighed, day(), weighed]) == [(0, 1), (1, 3)]
  expect bounds([day(), day()]) == [(0, 2)] and bounds([]).is_empty()
}
