import ./conditions { Span }
import ./ledger
import ./helpers/logbooks { book_of, day }

const warm = Selection { temperatures: Span { from: 20, to: 28 } }

// The last day is projected, and the second is too cold to be selected.
fn drawn(against: Against) -> List<Text> {
  book = book_of(1000, 8, [
    day(kilos: 30, deaths: 500, weighed: 27),
    day(celsius: 14, weighed: 64),
    day(kilos: 50, weighed: 125),
    day(kilos: 100),
  ])

  strokes(ledger.days_of(book), 100, warm, against).map(stroke => {
    style = if stroke.is_projected {
      "dashed"
    } else if stroke.is_selected {
      "solid"
    } else {
      "faint"
    }

    "{style} {stroke.points.map(at => "{at.x.to_fixed(0)},{at.y.to_fixed(0)}").join(" ")}"
  })
}

test "against feed, the selected days are joined and each day's feed is shared among its fish" {
  expect drawn(:feed) == ["solid 0,0 30,19 130,80", "dashed 130,80 330,171"]
}

test "against warmth, only the selected days' warmth is added up" {
  expect drawn(:warmth) == ["solid 0,0 10,19 20,80", "dashed 20,80 30,171"]
}

test "by date, the days that are left out stay in place" {
  expect drawn(:date) == [
    "solid 100,8 101,27",
    "faint 101,27 102,64",
    "solid 102,64 103,125",
    "dashed 103,125 104,216",
  ]
}
