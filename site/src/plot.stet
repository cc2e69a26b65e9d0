// The frame that the charts share. Its lines are stretched to fit and its words are HTML, so that
// they stay readable at any width.
import ./curves { Point, Stroke }
import ./scales { Scale }

pub data Frame { x: Scale, y: Scale }

// `children` is drawn inside the SVG, and `pins` over it.
pub view Plot(frame: Frame, label: Str, children: view(), pins: view() = view() {}, ...div) {
  <div class="plot" ...>
    <svg viewBox="0 0 100 100" preserveAspectRatio="none" role="img" aria-label={label}>
      for tick in frame.y.ticks key tick.label {
        y = 100.0 - frame.y.percent(tick.value)
        <line class="grid-line" x1="0" x2="100" y1={y} y2={y}/>
      }
      children()
    </svg>
    for tick in frame.y.ticks key tick.label {
      <span class="y-tick" style.bottom="{frame.y.percent(tick.value)}%">{tick.label}</span>
    }
    for tick in frame.x.ticks key tick.label {
      <span class="x-tick" style.left="{frame.x.percent(tick.value)}%">{tick.label}</span>
    }
    pins()
  </div>
}

// One path, with a part for each run of points.
pub view Line(frame: Frame, runs: [List<Point>], ...path) {
  live text = runs.map(points => "M{points.map(at => place_of(at, frame)).join(" ")}").join("")

  <path d={@text} .../>
}

fn place_of(at: Point, frame: Frame) -> Text {
  "{frame.x.percent(at.x)},{(100.0 - frame.y.percent(at.y)).round_to(2)}"
}

// Strokes that look alike share a line, since a brush can cut a long curve into hundreds.
pub view Curve(frame: Frame, strokes: [Stroke]) {
  for look, alike in strokes.group_by(stroke => (stroke.is_selected, stroke.is_projected)) {
    <Line
      frame={frame}
      runs={alike.map(stroke => stroke.points)}
      class="stroke"
      class.projected={look.1}
      class.faint={not look.0}
    />
  }
}

// Something of a fixed size, at a point of the chart.
pub view Pin(frame: Frame, at: Point, ...span) {
  <span
    class="pin"
    style.left="{frame.x.percent(at.x)}%"
    style.bottom="{frame.y.percent(at.y)}%"
    ...
  ></span>
}
