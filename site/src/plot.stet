// The frame that the charts share. Its lines are stretched to fit and its words are HTML, so that
// they stay readable at any width.
import ./curves { Point, Stroke }
import ./scales { Scale }

pub data Frame { x: Scale, y: Scale }

// `children` is drawn inside the SVG, and `pins` over it.
pub view Plot(frame: Frame, label: Str, children: view(), pins: view() = view() {}, ...div) {
  <div class="plot" ...>
    <svg viewBox="0 0 100 100" preserveAspectRatio="none" role="img" aria-label={label}>
      for tick in frame.y.ticks key tick.label {
        y = 100.0 - frame.y.percent(tick.value)
        <line class="grid-line" x1="0" x2="100" y1={y} y2={y}/>
      }
      children()
    </svg>
    for tick in frame.y.ticks key tick.label {
      <span class="y-tick" style.bottom="{frame.y.percent(tick.value)}%">{tick.label}</span>
    }
    for tick in frame.x.ticks key tick.label {
      <span class="x-tick" style.left="{frame.x.percent(tick.value)}%">{tick.label}</span>
    }
    pins()
  </div>
}

pub view Line(frame: Frame, points: [Point], ...polyline) {
  live text = points
    .map(at => "{frame.x.percent(at.x)},{(100.0 - frame.y.percent(at.y)).round_to(2)}")
    .join(" ")

  <polyline points={@text} .../>
}

pub view Curve(frame: Frame, strokes: [Stroke]) {
  for i, stroke in strokes key i {
    <Line
      frame={frame}
      points={stroke.points}
      class="stroke"
      class.projected={stroke.is_projected}
      class.faint={not stroke.is_selected}
    />
  }
}

// Something of a fixed size, at a point of the chart.
pub view Pin(frame: Frame, at: Point, children: view() = view() {}, ...span) {
  <span
    class="pin"
    style.left="{frame.x.percent(at.x)}%"
    style.bottom="{frame.y.percent(at.y)}%"
    ...
  >
    children()
  </span>
}
