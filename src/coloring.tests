import random
import ./blocks { Block }
import ./legend
import ./pictures
import ./samples
import ./typography { Typography }

// Björn Ottosson's formula, with none of the program's code.
fn model_oklab(color: Color) -> List<F64> {
  light = [color.red(), color.green(), color.blue()].map(channel => {
    level = F64(channel) / 255.0
    if level <= 0.04045 { level / 12.92 } else { ((level + 0.055) / 1.055).pow(2.4) }
  })

  l = (0.4122214708 * light[0] + 0.5363325363 * light[1] + 0.0514459929 * light[2]).cbrt()
  m = (0.2119034982 * light[0] + 0.6806995451 * light[1] + 0.1073969566 * light[2]).cbrt()
  s = (0.0883024619 * light[0] + 0.2817188376 * light[1] + 0.6299787005 * light[2]).cbrt()
  [
    0.2104542553 * l + 0.7936177850 * m - 0.0040720468 * s,
    1.9779984951 * l - 2.4285922050 * m + 0.4505937099 * s,
    0.0259040371 * l + 0.7827717662 * m - 0.8086757660 * s,
  ]
}

fn could_pass_for(color: Color, other: Color) -> Bool {
  (a, b) = (model_oklab(color), model_oklab(other))
  [0, 1, 2].sum(axis => (a[axis] - b[axis]).powi(2)).sqrt() <= 0.07
}

// Each color is one dark color, or that faded once or twice. Half of them are a little darker.
fn confusable_color(edit rng: random.Rng, dark: Color) -> Color {
  var color = dark
  for _ in 0..rng.below(3) { color = palette.faded(color) }
  if rng.below(2) == 0 { return color }

  darker = [color.red(), color.green(), color.blue()].map(level => u8(level - rng.below(41)))
  colors.rgb(darker[0], darker[1], darker[2])
}

// A chart of any kind, in the program's own colors or in some that are easily confused.
fn colored_chart(seed: u32, is_confusable: Bool) -> Chart {
  var rng = random.new(seed)
  var chart = samples.random_with_decimals(edit rng)
  if is_confusable {
    dark = colors.rgb(u8(40 + rng.below(99)), u8(40 + rng.below(99)), u8(40 + rng.below(99)))
    for edit series in chart.series { series.color = confusable_color(edit rng, dark) }
  }

  chart
}

fn legend_entries(chart: Chart) -> List<Block> {
  legend.entries(chart, Coloring(chart), Typography(10, 100, 10), 400) else panic("it fits")
}

// Whether a mark of this series is a key value's line or bar.
fn is_key(chart: Chart, series: Int, category: Int?) -> Bool {
  chart.keys.any(key => key.series == series and (chart.kind is :lines or category == key.category))
}

test "the legend names each series, and has the color of all its data but the key bars" (
  seed: u32,
) {
  chart = colored_chart(seed, is_confusable: each(false, true))
  drawing = pictures.upright(chart, :no_axes, 300) else return
  entries = legend_entries(chart)
  for index, series in chart.series {
    expect entries[index].drawing.says(:legend, series.name)
    for mark in drawing.marks.filter(mark => mark.subject == :series(index)) {
      if chart.kind is :lines or not is_key(chart, index, mark.category) {
        expect entries[index].drawing.marks[0].color == mark.color
      }
    }
  }
}

test "data outside the comparison fades, unless a series would fade into a key value's color" (
  seed: u32,
) {
  is_confusable = each(false, true)
  chart = colored_chart(seed, is_confusable)
  key_colors = chart.keys.map(key => chart.series[key.series].color)
  would_mislead = chart.series.any(
    series => key_colors.any(
      color => color != series.color and could_pass_for(palette.faded(series.color), color)
    )
  )
  expect is_confusable or not would_mislead

  drawing = pictures.upright(chart, each(:no_axes, :key_series_only), 300) else return
  entries = legend_entries(chart)
  for index, series in chart.series {
    marks = drawing.marks.filter(mark => mark.subject == :series(index))
    for mark in marks + entries[index].drawing.marks {
      // The designer's own colors may be alike, but the program makes none that is.
      expect mark.color == series.color
        or key_colors.all(color => color == series.color or not could_pass_for(mark.color, color))

      is_in_full = would_mislead or is_key(chart, index, mark.category)
      expect (mark.color == series.color) == is_in_full
      expect is_in_full or mark.color == palette.faded(series.color)
    }
  }
}
