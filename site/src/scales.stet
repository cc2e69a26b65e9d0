// Places values along a chart's axis.
import ./farm
import ./words

pub data Tick { value: F64, label: Text }
pub data Scale { low: F64, high: F64, ticks: List<Tick> = [] }

// How far along the axis a value is, in percent.
pub fn Scale.percent(self, value: F64) -> F64 {
  (100.0 * (value - @low) / (@high - @low)).round_to(2)
}

// A scale that has room for zero and all of the values, with round numbers for ticks.
pub fn around(values: [F64]) -> Scale {
  var low = 0.0, high = 1.0
  for value in values { (low, high) = (min(low, value), max(high, value)) }

  step = round_step(high - low)
  multiples = List.filled_by(13, i => (i - 6) * step).filter(value => low <= F64(value) <= high)
  Scale {
    low,
    high: high + (high - low) * 0.04,
    ticks: multiples.map(value => Tick { value: F64(value), label: value.with_commas() }),
  }
}

// The smallest of 1, 2, 5, 10, 20 and so on that covers the length in six steps.
fn round_step(length: F64) -> Int {
  var power = 1
  loop {
    for step in [power, 2 * power, 5 * power] {
      if F64(6 * step) >= length { return step }
    }

    power *= 10
  }
}

// A scale that has room for all of these farm days, with ticks at the starts of months. If fewer
// than two months start there, the ticks are at days.
pub fn calendar(days: [F64]) -> Scale {
  var low = days.first() else 0.0, high = low + 1.0
  for day in days { (low, high) = (min(low, day), max(high, day)) }

  months_apart = if high - low > 720.0 {
    6
  } else if high - low > 360.0 {
    3
  } else if high - low > 180.0 {
    2
  } else {
    1
  }

  var ticks = List<Tick>()
  (first, last) = (low.to_int_clamped(), high.to_int_clamped())

  // The axis ends on the morning after the books do, which may be past the end of the calendar.
  dated = min(last, farm.last_dated_day)
  for day in first..=dated {
    date = farm.date_of(day)
    if date.day == 1 and (date.month - 1) % months_apart == 0 {
      ticks.push(Tick { value: F64(day), label: words.month(date) })
    }
  }

  if ticks.size < 2 {
    ticks.clear()
    for day in first..=dated by (last - first).ceil_div(3) {
      ticks.push(Tick { value: F64(day), label: words.date(farm.date_of(day)) })
    }
  }

  Scale { low, high, ticks }
}

expect around([30.0, 930.0]).ticks.map(tick => tick.label) == ["0", "200", "400", "600", "800"]
expect around([-3.0, 7.0]).ticks.map(tick => tick.label) == ["-2", "0", "2", "4", "6"]
expect around([]).percent(0.0) == 0.0

expect calendar([647.0, 600.0]).ticks
  == [Tick { value: 609.0, label: "Dec ’26" }, Tick { value: 640.0, label: "Jan ’27" }]
