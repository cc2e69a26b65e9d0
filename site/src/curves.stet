// The points of a cage's growth curve.
import ./conditions { Selection }
import ./growth
import ./ledger { Day }

// What growth is drawn against.
pub table Against | label: Str  | x_title: Str              | y_title: Str {
  date            | "By date"   | ""                        | "Grams per fish"
  feed            | "By feed"   | "Grams of feed per fish"  | "Grams gained per fish"
  warmth          | "By warmth" | "Degree-days above 10 °C" | "Grams gained per fish"
}

pub data Point { x: F64 = 0.0, y: F64 = 0.0 }

// A run of days that are all drawn alike.
pub data Stroke { is_selected: Bool, is_projected: Bool, points: List<Point> }

pub fn strokes(
  days: [Day],
  stocked_on: Int,
  selection: Selection,
  against: Against,
) -> List<Stroke> {
  match against {
    :date => by_date(days, stocked_on, selection)
    :feed => end_to_end(days, selection, day => F64(day.entry.feed_given) / F64(max(day.fish, 1)))
    :warmth => end_to_end(days, selection, day => F64(growth.warmth(day.entry)) / 10.0)
  }
}

pub fn by_date(days: [Day], stocked_on: Int, selection: Selection) -> List<Stroke> {
  var curve = List<Stroke>()
  for day in days {
    x = F64(stocked_on + day.number)
    morning = Point { x, y: grams(day.morning_weight) }
    evening = Point { x: x + 1.0, y: grams(day.evening_weight) }
    add_day(edit curve, day, selection.has(day), morning, evening)
  }

  curve
}

// Joins the selected days end to end, so that every cage starts from zero and their slopes compare.
fn end_to_end(days: [Day], selection: Selection, step: fn(Day) -> F64) -> List<Stroke> {
  var curve = List<Stroke>(), morning = Point {}
  for day in days {
    if not selection.has(day) { continue }
    gain = grams(day.evening_weight - day.morning_weight)
    evening = Point { x: morning.x + step(day), y: morning.y + gain }
    add_day(edit curve, day, true, morning, evening)
    morning = evening
  }

  curve
}

fn add_day(edit curve: List<Stroke>, day: Day, is_selected: Bool, morning: Point, evening: Point) {
  if edit curve.last() is some(stroke)
      and stroke.is_selected == is_selected
      and stroke.is_projected == day.is_projected {
    stroke.points.push(evening)
  } else {
    curve.push(Stroke { is_selected, is_projected: day.is_projected, points: [morning, evening] })
  }
}

pub fn grams(milligrams: Int) -> F64 { F64(milligrams) / 1000.0 }
