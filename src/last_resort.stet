// The last resort of a size: just the source note and the key figures. The usual arrangements place
// the source without looking ahead, and so may spoil a room that could hold both.
import ./blocks { Block }
import ./chart { Chart }
import ./detail
import ./drawing { Drawing }
import ./figures { Figures, Form, Position }
import ./layout { Arrangement, Layout }
import ./palette
import ./space { Edge, NoRoom, Space }
import ./typography { Typography }

// The two key figures, in one of the shapes that they can take.
data Comparison { arrangement: Arrangement, block: Block }

// Every shape that's no wider than this, the widest first.
fn comparisons(chart: Chart, typography: Typography, max_width: Int) -> List<Comparison> {
  labels = chart.key_labels(detail.shortest_numbers)
  var all = List<Comparison>(), width = max_width
  while width > 0 {
    var widest = 0
    for position in Position.all {
      for form in Form.all {
        block = Figures { chart, labels, typography, form }.alone(position, width) else continue
        widest = max(widest, block.width)
        arrangement = Arrangement { title: :absent, legend: none, figures: position, form }
        all.push(Comparison { arrangement, block })
      }
    }

    // No line breaks differently until the widest block no longer fits.
    width = widest - 1
  }

  all
}

// Puts the source as near to an edge as it can go, and the figures in what's left.
fn attempt(
  whole: Space,
  source: Block,
  edge: Edge,
  shapes: [Comparison],
  typography: Typography,
) -> Layout {
  if edge is :left and source.width > whole.extent().width() * layout.widest_column / 100 {
    fail NoRoom {}
  }

  var space = copy whole, drawing = Drawing {}
  gap = if edge is :left { 2 * typography.gap() } else { typography.gap() }
  space.place(edit drawing, edge, gap, _ => source)
  shape = shapes.first_where(each => space.holds(each.block)) else fail NoRoom {}
  _ = space.center(edit drawing, _ => shape.block)
  Layout { arrangement: shape.arrangement, typography, drawing }
}

// Tries each way that the source wraps, both below the figures and to their left, with the largest
// text first.
pub fn search(chart: Chart, space: Space, min_text: Int) -> Layout? {
  (room, extent) = ((space.largest(), space.extent())) catch NoRoom {} { return none }
  for choice in typography.natural(room, min_text) + typography.shrunken(room, min_text) {
    shapes = comparisons(chart, choice, extent.width()).filter(shape => space.holds(shape.block))
    if shapes.is_empty() { continue }

    var width = extent.width()
    while blocks.paragraph(:source, chart.source, choice.small, palette.muted, width)
        is some(source) {
      // A narrower source may take fewer lines by splitting a word, but never half as many.
      if source.height >= 2 * extent.height() { break }

      for edge in [Edge.bottom, :left] {
        return attempt(space, source, edge, shapes, choice) catch NoRoom {} { continue }
      }

      width = source.width - 1
    }
  }

  none
}
