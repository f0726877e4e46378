import random
import ./chart { KeyValue }
import ./detail { Stage }
import ./find
import ./font { Measured }
import ./pictures
import ./samples

test "a key dot is level with the tick of the same value, and above its category" {
  var chart = samples.sales()
  chart.series[1].values[3] = 800_000 * numbers.one
  drawing = pictures.upright(chart, :everything, 300, each(Position.all)) else panic("it fits")
  :dot(center, _) = (drawing.marks.first_where(mark => mark.subject == :key(1))
      else panic("no dot")).shape
    else panic("no dot")
  tick = drawing.labels.first_where(label => label.role is :value_tick and label.text == "$800,000")
  expect tick?.at.y == center.y - 6
  expect drawing.labels.first_where(label => label.text == "Q4")?.at.x == center.x - 7
}

test "a low plot fits only once its ticks may be thinned" {
  expect pictures.upright(samples.sales(), :two_digits, 80) is none
  expect pictures.upright(samples.sales(), :thin_ticks, 80)?.texts(:value_tick)
    == ["$0", "$400K", "$800K", "$1.2M"]
}

test "bars stand on zero, side by side" {
  drawing = pictures.upright(Chart { ..samples.sales(), kind: :bars }, :everything, 300)
    else panic("it fits")
  bars = drawing.marks.filter(mark => mark.subject is :series(_)).map(mark => mark.bounds())
  expect bars.size == 12
  expect bars.all(
    bar => bar.bottom == bars[0].bottom and bars.count(other => other.overlaps(bar)) == 1
  )
}

test "of two points at the right edge, the upper one has its figure above it" {
  drawing = pictures.upright(samples.sales(), :everything, 300, :above) else panic("it fits")
  values = drawing.labels.filter(label => label.role is :key_value(_))
  expect values.max_by(label => label.at.x)?.text == "$1,284,500"
}

// The guides that are taller than they're wide.
fn name_marks(drawing: Drawing) -> List<Rect> {
  drawing.marks
    .filter(mark => mark.subject is :guide and mark.shape is :block(_))
    .map(mark => mark.bounds())
    .filter(rect => rect.height() > rect.width())
}

test "a mark joins each thinned name to the plot" {
  chart = Chart { ..samples.months(), kind: each(:bars, :lines) }
  drawing = pictures.upright(chart, :thin_ticks, 300, each(Position.all)) else panic("it fits")
  zero = drawing.labels.first_where(label => label.text == "$0") else panic("no zero")
  names = find.names(drawing).map(label => label.bounds())
  expect 2 <= names.size < 12
  expect name_marks(drawing) == names.map(name => {
    middle = name.left + name.width() / 2
    Rect { left: middle, top: zero.at.y + 6, right: middle + 1, bottom: name.top }
  })
}

test "names that aren't thinned have no marks" {
  drawing =
    pictures.upright(samples.sales(), each(:everything, :thin_ticks), 300) else panic("it fits")
  expect name_marks(drawing) == []
}

fn thinned_names(chart: Chart, height: Int) -> Text? {
  find.joined_names(try pictures.upright(chart, :thin_ticks, height, :above))
}

test "a plot that's too low for two lines of names keeps some that fit on one" {
  expect thinned_names(samples.regions(), 89)?.contains("Yorkshire and the|Humber") == true
  expect thinned_names(samples.regions(), 88) == "North West|West Midlands"
}

test "a name reaches under the value labels only if the plot can spare the height" {
  var chart = samples.months()
  chart.categories[0] = Measured("Northamptonshire")
  expect thinned_names(chart, 79) == "Northamptonshire|April|July|October"
  expect thinned_names(chart, 78) == "April|July|October"

  // A loss lifts the lowest label out of the way.
  chart.series[0].values[5] = -150_000 * numbers.one
  expect thinned_names(chart, 77) == "Northamptonshire|April|July|October"
}

test "a name reaches under the figures only if they can stay above it" {
  // Both figures point near the bottom of the plot.
  var chart = samples.months()
  chart.keys.reverse()
  chart.series[0].values[5] = 40_000_000 * numbers.one

  drawing = pictures.upright(chart, :thin_ticks, each(62, 300)) else panic("it fits")
  name = find.label(drawing, :category_tick(11))
  captions = drawing.labels.filter(label => label.role is :key_caption(_))
  expect captions.map(label => label.bounds().bottom).max() == name.at.y
  expect pictures.upright(chart, :thin_ticks, 61)?.has(:category_tick(11)) == false
}

test "a plot fits with bars of 2 px, but not 1 px" {
  plot = Plot(
    Chart { ..samples.months(), series: List.filled(3, samples.months().series[0]) },
    Detail.full(0),
  )
  (wide, narrow) = (Rect.at(0, 0, 90, 100), Rect.at(0, 0, 89, 100))
  fonts = Typography(10, 100, 10)
  expect plot.bar_width(wide) == 2 and plot.is_readable(wide, fonts, 0)
  expect plot.bar_width(narrow) == 1 and not plot.is_readable(narrow, fonts, 0)
}

// Where a value is drawn: its bar, or its point as an empty box.
fn value_box(drawing: Drawing, series: Int, category: Int) -> Rect {
  marks = drawing.marks.filter(mark => mark.subject == :series(series))
  match marks[0].shape {
    :block(_) => marks[category].bounds()
    :dot(center, _) => Rect.around(center, 0)
    :line(points, _, _) => Rect.around(points[category], 0)
  }
}

test "every value is drawn where the axis says, and every bar starts at zero" (seed: u32) {
  var rng = random.new(seed)
  chart = samples.random_lines_or_bars(edit rng)
  drawing =
    pictures.upright(chart, :thin_ticks, 100 + rng.below(400), each(Position.all)) else return

  // It reads the axis by two of its labels: zero, and the one that's furthest from zero.
  ticks = ValueRange(chart.series.flat_map(series => series.values)).ticks().filter_map(tick => {
    text = numbers.label(tick, chart.unit, :short(2))
    label =
      try drawing.labels.first_where(label => label.role is :value_tick and label.text == text)
    (tick, label.at.y + 6)
  })

  (_, zero_y) = ticks.first_where(tick => tick.0 == 0) else panic("no zero")
  (far, far_y) = ticks.max_by(tick => tick.0.abs()) else panic("no ticks")
  expect (zero_y - far_y).sign() == far.sign()

  var heights = ticks
  for index, series in chart.series {
    for category, value in series.values {
      box = value_box(drawing, index, category)
      base = if chart.kind is :bars { 0 } else { value }
      heights += [(max(value, base), box.top), (min(value, base), box.bottom)]
    }
  }

  // Each of the three places is rounded to a pixel.
  for (value, y) in heights {
    share = F64(value) / F64(far)
    rounding = (1.0 + share.abs() + (1.0 - share).abs()) / 2.0
    expect (F64(y - zero_y) - share * F64(far_y - zero_y)).abs() <= rounding
  }
}

test "a narrow figure's pointer doesn't end under the other figure" {
  var chart = Chart { ..samples.months(), unit: numbers.Unit { suffix: "kg" } }
  chart.series.push(chart.series[0])
  chart.series[0].name = "UK"
  chart.series[0].values[0] = 0
  chart.series[1].name = "North America and the Caribbean"
  chart.categories[0] = Measured("Jan")
  chart.keys[1] = KeyValue { series: 1, category: 0 }

  drawing = pictures.upright(chart, :thin_ticks, 300, :above) else panic("it fits")
  [_, end] = find.pointer(drawing, 0) else panic("it's straight")
  expect end.x < find.label(drawing, :key_value(1)).at.x
}

test "each pointer leads from a key value to its own figure" (seed: u32) {
  var rng = random.new(seed)
  var chart = samples.random_lines_or_bars(edit rng)

  // A zero has the narrowest figure, and early categories crowd the figures toward the axis.
  if rng.below(2) == 0 {
    for edit key in chart.keys { key.category /= 4 }
  }

  if rng.below(2) == 0 { chart.series[0].values[chart.keys[0].category] = 0 }

  position = each(Position.all)
  drawing =
    pictures.upright(chart, each(:thin_ticks, :no_axes), 100 + rng.below(400), position) else return
  for side, key in chart.keys {
    [start, .., end] = find.pointer(drawing, side) else panic("no ends")
    box = value_box(drawing, key.series, key.category)
    expect start == Point {
      x: box.left + box.width() / 2,
      y: if chart.amount(key) < 0 { box.bottom } else { box.top },
    }

    figure = find.figure(drawing, side)
    match position {
      :beside => expect figure.top <= end.y <= figure.bottom
      :above => expect figure.left <= end.x <= figure.right
    }
  }
}

test "an upright ranking keeps its names when it drops the value axis" {
  stage = each(Stage.everything, :thin_ticks)
  chart = samples.sales().ranked(:highest)
  drawing = pictures.upright(chart, stage, 300, each(Position.all)) else panic("it fits")
  expect find.joined_names(drawing) == "1. Q4|2. Q3|3. Q2|4. Q1"

  bare = pictures.upright(chart, :no_axes, 300) else panic("it fits")
  expect bare.says(:category_tick(3), "1. Q4") and not bare.has(:value_tick)
}

test "a ranking's names are never thinned" {
  expect pictures.upright(samples.months().ranked(:highest), :thin_ticks, 300, each(Position.all))
    is none
}
