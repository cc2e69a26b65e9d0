// Every cage's growth curve over the selected days.
import widgets/tabs
import ./books
import ./choices
import ./comparison { Verdict }
import ./curves { Against, Point, Stroke }
import ./findings
import ./labels { End }
import ./plot { Curve, Frame, Plot }
import ./scales

data Series { key cage: Int, name: Text, verdict: Verdict, strokes: List<Stroke>, end: Point }

var against = Against.date

// In the ranking's order, without the cages that have nothing to draw.
live all_series = findings.ranked.filter_map(row => {
  cage = books.cages[row.cage]
  strokes = curves.strokes(books.days[row.cage], cage.stocked_on, choices.selection, @against)
  end = try strokes.last_where(stroke => stroke.is_selected)?.points.last()
  Series { cage: row.cage, name: cage.name, verdict: row.standing.verdict(), strokes, end }
})

live frame = frame_for(@all_series, @against)
live ends = @all_series.map(series => end_of(series, @frame))
live heights = labels.heights(@ends)

// The axes close in on the selected days.
fn frame_for(all: [Series], across: Against) -> Frame {
  points =
    all.flat_map(series => series.strokes.filter(it => it.is_selected).flat_map(it => it.points))
  xs = points.map(at => at.x)
  x = if across is :date { scales.calendar(xs) } else { scales.around(xs) }
  Frame { x, y: scales.around(points.map(at => at.y)) }
}

fn end_of(series: Series, within: Frame) -> End {
  End {
    x: within.x.percent(series.end.x),
    y: within.y.percent(series.end.y),
    letters: series.name.char_count(),
    is_blamed: series.verdict.is_blamed(),
  }
}

table explanation(across: Against) -> Str {
  :feed   => "The chosen days, joined end to end. A flatter curve turns less of its feed into fish. These are figures for one fish, so deaths don't move them."
  :warmth => "The chosen days, joined end to end. A flatter curve grew less in the same warmth, though small fish always gain fewer grams than big ones."
  :date   => "Each cage's fish, with the chosen days picked out. Growth between weighings is shared out by warmth, so it flattens in winter."
}

pub view GrowthChart() {
  <section class="panel growth-chart">
    <header>
      <h2>"How did they grow?"</h2>
      <tabs.Tabs
        id="against"
        aria-label="Draw growth"
        items={Against.all}
        selected={@against}
        on.select={@against = value}
      >
        view label(choice) { {choice.label} }
      </tabs.Tabs>
    </header>
    <tabs.Panel id="against">
      <p class="hint">{explanation(@against)}</p>
      if @all_series.is_empty() {
        <p class="empty">"No cage has had a day like that. Choose more days."</p>
      } else {
        <Chart/>
      }
    </tabs.Panel>
  </section>
}

view Chart() {
  <p class="legend">
    <b>{@against.y_title}</b>
    <span class="swatch">"Measured"</span>
    <span class="swatch projected">"Projected, and not ranked"</span>
  </p>
  <div class="named-plot" style.--rows={labels.rows_for(books.cages.size)}>
    <Plot frame={@frame} label="{@against.y_title} in each cage. {@against.label}.">
      view pins() {
        for i, series in @all_series if @heights[i] is not none or choices.pointed == series.cage {
          <Name series={series} end={@ends[i]} height={@heights[i] else @ends[i].y}/>
        }
      }
      // The most wasteful cages are drawn last, on top of the others.
      for series in @all_series.reversed() {
        <g
          class="series {series.verdict.name}"
          class.pointed={choices.pointed == series.cage}
          data-cage={series.cage}
        >
          <Curve frame={@frame} strokes={series.strokes}/>
        </g>
      }
    </Plot>
    // These aren't seen. They make the margin as wide as the longest name.
    <div class="name-room" aria-hidden="true">
      for cage in books.cages key cage.name { <div>{cage.name}</div> }
    </div>
  </div>
  <p class="x-title">{@against.x_title}</p>
  <div class="cage-chips" role="group" aria-label="Pick out a cage">
    for series in @all_series.sorted_by(it => it.cage) {
      <button
        class="plain {series.verdict.name}"
        aria-label="Pick out {series.name}"
        aria-pressed={choices.pinned == series.cage}
        on.click={choices.toggle_pin(series.cage)}
        on.pointerenter={choices.hover(series.cage)}
        on.pointerleave={choices.hover(none)}
      >
        {series.name}
      </button>
    }
  </div>
}

// A name that has had to move is joined to its curve by a line.
view Name(series: Series, end: End, height: F64) {
  is_moved = (height - end.y).abs() > 1.5
  is_pointed = choices.pointed == series.cage

  if is_moved {
    <span
      class="leader {series.verdict.name}"
      class.pointed={is_pointed}
      style.left="{end.x}%"
      style.bottom="{min(end.y, height)}%"
      style.height="{(height - end.y).abs().round_to(2)}%"
    >
      <svg viewBox="0 0 1 1" preserveAspectRatio="none" aria-hidden="true">
        <path d={if height > end.y { "M0 1L1 0" } else { "M0 0L1 1" }}/>
      </svg>
    </span>
  }
  <span
    class="pin name {series.verdict.name}"
    class.pointed={is_pointed}
    class.moved={is_moved}
    style.left="{end.x}%"
    style.bottom="{height}%"
  >
    {series.name}
  </span>
}
