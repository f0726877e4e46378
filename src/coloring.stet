// Which data is in full color, and which is faded so that the key comparison stands out.
import colors { Color }
import ./chart { Chart, KeyValue }
import ./palette

pub type Coloring { chart: read Chart, may_fade: Bool }

// Nothing fades if that would make some series look like a key series of another color.
pub fn Coloring.new(chart: Chart) -> Coloring {
  key_colors = chart.keys.map(key => chart.color(key))
  would_mislead = chart.series.any(series => {
    faded = palette.faded(series.color)
    key_colors.any(color => color != series.color and palette.are_confusable(faded, color))
  })

  Coloring { chart, may_fade: not would_mislead }
}

// The color of a series' line, its square in the legend and its bars other than the key ones.
pub fn Coloring.of_series(self, series: Int) -> Color {
  color = @chart.series[series].color
  is_key_line = @chart.kind is :lines and @chart.is_key_series(series)
  if @may_fade and not is_key_line { palette.faded(color) } else { color }
}

pub fn Coloring.of_bar(self, series: Int, category: Int) -> Color {
  is_key = @chart.keys.any(key => key.series == series and key.category == category)
  if is_key { @chart.series[series].color } else { @of_series(series) }
}
