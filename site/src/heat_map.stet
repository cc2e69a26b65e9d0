// The map of the whole farm's ratio by water temperature and fish size, which can be brushed.
import ./brush { Brush, Spot }
import ./choices
import ./conditions { Axis, Selection, Square }
import ./findings
import ./words

const left = 40
const top = 8
const square_width = 33
const square_height = 21
const bottom = top + Axis.size.bands * square_height
const width = 312
const height = bottom + 26

// The ratios that get the palest and the darkest shades.
const palest = 1200
const darkest = 2800

fn x_of(band: Int) -> Int { left + band * square_width }

fn y_of(band: Int) -> Int { bottom - band * square_height }

fn spot_of(event: PointerEvent) -> Spot {
  scale = F64(width) / event.width
  Spot {
    temperature: ((event.x * scale - F64(left)) / F64(square_width)).floor().to_int_clamped(),
    size: ((F64(bottom) - event.y * scale) / F64(square_height)).floor().to_int_clamped(),
  }
}

pub view HeatMap() {
  // The drag that's under way, and the id of the pointer that's making it.
  var drag: (Int, Brush)? = none

  fn begin(event: PointerEvent) {
    if event.button != 0 or @drag is not none { return }
    @drag = (event.id, Brush { anchor: spot_of(event), before: choices.selection })
    follow(event)
  }

  fn follow(event: PointerEvent) {
    (pointer, held) = @drag else return
    if pointer == event.id { choices.select(held.selection_at(spot_of(event))) }
  }

  fn finish(event: PointerEvent) {
    if @drag is some((pointer, _)) and pointer == event.id { @drag = none }
  }

  fn abandon() {
    (_, held) = replace(edit @drag, none) else return
    choices.select(held.before)
  }

  <svg
    class="heat-map"
    viewBox="0 0 {width} {height}"
    role="img"
    aria-label="Feed per kg grown, by water temperature and fish size. The sliders below select from it."
    tabindex="-1"
    on.pointerdown={begin(event)}
    on.pointermove={follow(event)}
    on.pointerup={finish(event)}
    on.pointercancel={abandon()}
    on.keydown.escape={abandon()}
  >
    for size in 0..Axis.size.bands {
      for temperature in 0..Axis.temperature.bands {
        <MapSquare square={Square { temperature, size }}/>
      }
    }
    <Labels/>
    if choices.selection != Selection { feed: choices.selection.feed } { <Outline/> }
  </svg>
}

view MapSquare(square: Square) {
  live ratio = findings.squares[square.place()].ratio()
  (x, y) = (x_of(square.temperature), y_of(square.size + 1))

  <g
    class="square"
    class.left-out={not choices.selection.has_square(square)}
    data-place={square.place()}
  >
    <rect class="bed" x={x + 1} y={y + 1} width={square_width - 2} height={square_height - 2}/>
    if @ratio is some(ratio) {
      depth = (ratio.clamp(palest, darkest) - palest) * 100 / (darkest - palest)
      <rect
        x={x + 1}
        y={y + 1}
        width={square_width - 2}
        height={square_height - 2}
        fill="hsl({175 + depth * 2 / 5} 58% {90 - depth * 68 / 100}%)"
      />
      <text class.on-dark={depth > 68} x={x + square_width / 2} y={y + 14}>
        {words.ratio(ratio)}
      </text>
    }
  </g>
}

// Only the inner edges are numbered, since the outer bands are open.
view Labels() {
  <g class="labels">
    for band in 1..Axis.temperature.bands {
      <text x={x_of(band)} y={bottom + 16} text-anchor="middle">
        "{Axis.temperature.edge(band)}°"
      </text>
    }
    for band in 1..Axis.size.bands {
      <text x={left - 5} y={y_of(band) + 3} text-anchor="end">"{Axis.size.edge(band)} g"</text>
    }
  </g>
}

view Outline() {
  (water, fish) = (choices.selection.temperatures, choices.selection.sizes)
  (across, up) = (Axis.temperature, Axis.size)

  <rect
    class="outline"
    x={x_of((water.from - across.start) / across.step)}
    y={y_of((fish.to - up.start) / up.step)}
    width={(water.to - water.from) / across.step * square_width}
    height={(fish.to - fish.from) / up.step * square_height}
  />
}
