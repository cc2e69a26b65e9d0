// A file may span 1,100 days, and begin before the invented farms did.
type FarmDay = Int where -400 <= it <= 700

// A phone hides every second tick, so it takes two to be sure of one.
test "any run of days has from two to eight dates, each at its own day" (a: FarmDay, b: FarmDay) {
  scale = calendar([F64(a), F64(b)])
  expect 2 <= scale.ticks.size <= 8
  for tick in scale.ticks {
    date = farm.date_of(tick.value.to_int_clamped())
    expect 0.0 <= scale.percent(tick.value) <= 100.0
    expect tick.label == words.date(date) or (date.day == 1 and tick.label == words.month(date))
  }
}
