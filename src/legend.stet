// The legend, which has a colored square and a name for each series.
import ./blocks { Block }
import ./chart { Chart }
import ./coloring { Coloring }
import ./detail { Detail }
import ./geometry { Rect }
import ./palette
import ./typography { Typography }

// The key figures name their own series, so a chart of only those can do without.
pub fn is_needed(chart: Chart) -> Bool {
  for series in 0..chart.series.size {
    if not chart.is_key_series(series) { return true }
  }

  false
}

// It's dropped along with the series that need it.
pub fn is_shown(chart: Chart, detail: Detail) -> Bool {
  not detail.has_reached(:key_series_only) and is_needed(chart)
}

pub fn entries(
  chart: Chart,
  coloring: Coloring,
  typography: Typography,
  max_width: Int,
) -> List<Block>? {
  font = typography.body
  side = font.size * 7 / 10
  indent = side + font.size / 3
  square = Rect.at(0, font.ascent() - side, side, side)
  var all = List<Block>()
  for index, series in chart.series {
    var entry = Block {}
    entry.drawing.paint(:guide, :block(square), coloring.of_series(index))
    name = try blocks.paragraph(:legend, series.name, font, palette.ink, max_width - indent)
    entry.add(name, indent, 0)
    all.push(entry)
  }

  all
}
