import ./font { Measured }
import ./samples

fn two_bars(chart: Chart, width: Int) -> Block? {
  labels = chart.key_labels(:short(2))
  Figures { chart, labels, typography: Typography(10, 100, 10), form: :inline }.with_bars(
    :above, width,
  )
}

fn spans(block: Block?) -> List<(Int, Int)> {
  marks = (block else panic("it fits")).drawing.marks.filter(mark => mark.subject is :key(_))
  marks.map(mark => (mark.bounds().left, mark.bounds().right))
}

test "the two bars are in proportion to the exact values" {
  expect spans(two_bars(samples.sales(), 1000)) == [(0, 1000), (0, 749)]
}

test "a loss goes left from zero" {
  var chart = samples.sales()
  chart.series[0].values[3] = 300
  chart.series[1].values[3] = -100
  expect spans(two_bars(chart, 100)) == [(25, 100), (0, 25)]
}

test "a figure is never cut to fit" { expect two_bars(samples.sales(), 40) is none }

test "a caption keeps its category in one piece" {
  var chart = samples.sales()
  chart.categories[3] = Measured("Q4 2026")
  expect two_bars(chart, 95)?.drawing.texts(:key_caption(0)) == ["Online,", "Q4 2026"]
}

test "each of the two bars goes with its own figure" {
  chart = samples.sales()
  labels = chart.key_labels(:full)
  figures = Figures { chart, labels, typography: Typography(10, 100, 10), form: each(Form.all) }
  drawing = (figures.with_bars(each(Position.all), 300) else panic("it fits")).drawing
  second = drawing.labels.first_where(label => label.text == "$962,300") else panic("no figure")
  [shorter, longer] = drawing.marks.map(mark => mark.bounds()).sorted_by(bar => bar.width())
    else panic("not two bars")
  expect longer.bottom <= second.at.y <= shorter.top
}
