// What the reader has brushed and clicked. The sliders are here too, since they're tied to its
// vars.
import widgets/range_slider { Range }
import ./conditions { Axis, Selection, Span }
import ./feeds { Feed }
import ./on_show
import ./words

var temperatures = range_of(Axis.temperature.whole())
var sizes = range_of(Axis.size.whole())
var feed: Feed? = none

// A cage's curve is picked out while the pointer is on its name, and stays so after a click.
var hovered: Int? = none
pub var pinned: Int? = none
pub live pointed = if @hovered is none { @pinned } else { @hovered }

// The cage whose sheet is open.
pub var opened: Int? = none

// The id of the button that opened it.
var opener = ""

// Another farm's cages have the same names, but aren't the same cages.
task forget_cages {
  restart on on_show.identity

  (@hovered, @pinned, @opened) = (none, none, none)
}

// The invented farms share their feeds, and so a selection. The reader's own starts with none.
task forget_selection {
  restart on on_show.edition

  select(Selection {})
}

pub live selection = Selection {
  temperatures: span_of(@temperatures),
  sizes: span_of(@sizes),
  feed: @feed,
}

fn range_of(span: Span) -> Range { Range { low: span.from, high: span.to } }

fn span_of(range: Range) -> Span { Span { from: range.low, to: range.high } }

pub fn select(wanted: Selection) {
  (@temperatures, @sizes, @feed) =
    (range_of(wanted.temperatures), range_of(wanted.sizes), wanted.feed)
}

pub fn toggle_feed(clicked: Feed) {
  @feed = if @feed == clicked { none } else { clicked }
}

pub fn open(cage: Int, button_id: Str) { (@opened, @opener) = (cage, button_id) }

// The focus goes back to what opened the sheet, or to the cage's name if that has gone.
pub fn close(cage: Int) {
  @opened = none
  has_gone = Window.find("#{@opener}", "id").is_empty()
  Window.focus(if has_gone { name_id(cage) } else { @opener })
}

// The id of a cage's name in the ranking.
pub fn name_id(cage: Int) -> HtmlName { "ranked-{cage}" }

pub fn hover(cage: Int?) { @hovered = cage }

pub fn toggle_pin(cage: Int) {
  @pinned = if @pinned == cage { none } else { cage }
}

pub view Sliders() {
  <AxisSlider
    axis={:temperature}
    label="Water"
    ends={("Coldest water", "Warmest water")}
    range={edit @temperatures}
  />
  <AxisSlider
    axis={:size}
    label="Fish"
    ends={("Smallest fish", "Largest fish")}
    range={edit @sizes}
  />
}

view AxisSlider(axis: Axis, label: Str, ends: (Str, Str), edit range: Range) {
  <div class="slider">
    <p><b>{label}</b><output>{words.span(axis, span_of(@range))}</output></p>
    <range_slider.Slider
      aria-label={label}
      low_label={ends.0}
      high_label={ends.1}
      min={axis.start}
      max={axis.end()}
      step={axis.step}
      value={edit @range}
    />
  </div>
}
