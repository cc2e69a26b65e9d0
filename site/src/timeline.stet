// A cage's logbook, drawn day by day: the fish's weight, and under it the sea, the feed and the
// deaths.
import ./books
import ./choices
import ./curves { Point, grams }
import ./farm { Cage }
import ./ledger { Day }
import ./plot { Curve, Frame, Line, Pin, Plot }
import ./scales { Scale }
import ./words

pub view Timeline(cage: Cage, days: [Day]) {
  // The day under the pointer and the day that the slider was moved to, by their places in the
  // logbook.
  var pointed: Int? = none
  var chosen: Int? = none
  live dates = scales.calendar([F64(cage.stocked_on), F64(cage.last_day() + 1)])
  live shown = @pointed else @chosen else days.size - 1
  live readout = describe(days[@shown], cage.stocked_on, books.feeds)

  fn point(event: PointerEvent) {
    @pointed = (F64(days.size) * event.x / event.width).floor().to_int_clamped(0, days.size - 1)
  }

  <p class="readout">{@readout}</p>
  <input
    type="range"
    class="day"
    aria-label="Day"
    aria-valuetext={@readout}
    min="0"
    max={days.size - 1}
    value={@shown}
    on.input={(@chosen, @pointed) = (value, none)}
  />
  <div
    class="timeline"
    on.pointerdown={point(event)}
    on.pointermove={point(event)}
    on.pointerleave={@pointed = none}
  >
    if cage.book.measured_days() < days.size {
      <div
        class="projected-days"
        style.left="{@dates.percent(F64(cage.stocked_on + cage.book.measured_days()))}%"
      >
        <span>"Projected"</span>
      </div>
    }
    <Weights cage={cage} days={days} dates={Scale { ..@dates, ticks: [] }}/>
    <Strip
      title="Sea, °C"
      class="sea-strip"
      dates={Scale { ..@dates, ticks: [] }}
      values={days.map(day => F64(day.entry.tenths_celsius) / 10.0)}
    />
    <Strip
      title="Feed, kg a day"
      class="feed-strip"
      dates={Scale { ..@dates, ticks: [] }}
      values={days.map(day => F64(day.entry.feed_given) / 1000.0)}
    />
    <Strip
      title="Deaths a day"
      class="death-strip"
      dates={@dates}
      values={days.map(day => F64(day.entry.deaths))}
    />
    if @pointed is not none or @chosen is not none {
      <div class="cursor" style.left="{@dates.percent(F64(cage.stocked_on + @shown) + 0.5)}%"></div>
    }
  </div>
}

fn describe(day: Day, stocked_on: Int, feeds: [Text]) -> Text {
  entry = day.entry
  source = if entry.sample is not none {
    "weighed"
  } else if day.is_projected {
    "projected"
  } else {
    "estimated"
  }

  var parts: List<Text> = [
    words.date(farm.date_of(stocked_on + day.number)),
    "{words.fish_weight(day.evening_weight)}, {source}",
    "{(F64(entry.tenths_celsius) / 10.0).to_fixed(1)} °C",
    "{words.kilos(entry.feed_given)} of {feeds[entry.feed]}",
    "{entry.deaths.with_commas()} died",
  ]

  if entry.harvested > 0 { parts.push("{entry.harvested.with_commas()} harvested") }
  parts.join(" · ")
}

view Weights(cage: Cage, days: [Day], dates: Scale) {
  live weights = [grams(cage.book.stocking_weight)] + days.map(day => grams(day.evening_weight))
  live frame = Frame { x: dates, y: scales.around(@weights) }

  <Plot frame={@frame} label="Grams per fish" class="weights">
    view pins() {
      <p class="legend plot-title">
        <b>"Grams per fish"</b>
        <span><i class="weighing"></i>" Weighing"</span>
        <span><i class="harvest"></i>" Harvest"</span>
      </p>
      for day in days if day.entry.sample is not none or day.entry.harvested > 0 key day.number {
        at = Point { x: F64(cage.stocked_on + day.number + 1), y: grams(day.evening_weight) }
        if day.entry.sample is not none { <Pin frame={@frame} at={at} class="weighing"/> }
        if day.entry.harvested > 0 { <Pin frame={@frame} at={at} class="harvest"/> }
      }
    }
    <Curve frame={@frame} strokes={curves.by_date(days, cage.stocked_on, choices.selection)}/>
  </Plot>
}

// A low chart with a value for each day. It has room for only its highest tick.
view Strip(title: Str, dates: Scale, values: [F64], ...div) {
  live scale = scales.around(values)
  live frame = Frame { x: dates, y: Scale { ..@scale, ticks: @scale.ticks.last_items(1).list() } }
  live tops = List.filled_by(values.size, i => Point { x: dates.low + F64(i) + 0.5, y: values[i] })

  <div ...>
    <Plot frame={@frame} label={title} class="strip">
      view pins() { <b class="plot-title">{title}</b> }
      <Line
        frame={@frame}
        runs={[[Point { x: dates.low }] + @tops + [Point { x: dates.high }]]}
        class="area"
      />
    </Plot>
  </div>
}
