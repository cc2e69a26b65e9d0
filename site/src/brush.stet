// Turns a drag over the map of conditions into a selection.
import ./conditions { Axis, Selection, Span }

// Where the pointer is, in bands. It's below 0 over an axis's labels, and may be past the far edge.
pub data Spot { temperature: Int, size: Int }

// `before` is what was selected when the drag began.
pub data Brush { anchor: Spot, before: Selection }

// A drag that began on one axis's labels brushes just that axis, and leaves the other as it was.
pub fn Brush.selection_at(self, spot: Spot) -> Selection {
  claim result.feed == @before.feed

  var selection = @before
  if @anchor.temperature >= 0 {
    selection.temperatures = covering(:temperature, @anchor.temperature, spot.temperature)
  }

  if @anchor.size >= 0 { selection.sizes = covering(:size, @anchor.size, spot.size) }
  selection
}

fn covering(axis: Axis, a: Int, b: Int) -> Span {
  // Wherever the pointer goes, the span has at least one band and stays on the axis.
  claim axis.start <= result.from < result.to <= axis.end()

  (low, high) = (min(a, b).clamp(0, axis.bands - 1), max(a, b).clamp(0, axis.bands - 1))
  Span { from: axis.edge(low), to: axis.edge(high + 1) }
}
