import random
import ./chart { KeyValue, Kind, Series }
import ./detail { Stage }
import ./font { Measured }
import ./geometry { Rect }
import ./numbers { Amount }
import ./report { Entry }
import ./samples

fn stage_at(width: Int, height: Int) -> Stage? {
  :made(composition) = fit(samples.sales(), samples.size(width, height)) else return none
  composition.detail.stage
}

test "a large size gives up nothing" { expect stage_at(1080, 1080) == :everything }

test "a banner gives up more as it gets lower, until it's refused" {
  stages =
    [250, 120, 90, 70, 50, 32, 20].map(height => Int(stage_at(468, height) else panic("it fits")))
  expect stages.is_sorted() and stages.first() == 0 and Set.of(stages).size >= 5
  expect stage_at(468, 16) is none
}

test "a refusal says what didn't fit" {
  chart = samples.sales()
  expect fit(chart, samples.size(300, 250, [Rect.at(0, 0, 300, 245)])) is :refused(:no_free_space)
  expect fit(chart, samples.size(40, 600)) is :refused(:no_room_for_source)
  expect fit(chart, samples.size(140, 31)) is :refused(:no_room_for_comparison)
}

test "close key values keep their digits in the smallest banner" {
  var chart = samples.sales()
  chart.series[1].values[3] = 1_284_499 * numbers.one
  :made(composition) = fit(chart, samples.size(320, 50)) else panic("it fits")
  expect composition.ad.drawing.texts(:key_value(0)) == ["$1.2845M"]
  expect composition.ad.drawing.texts(:key_value(1)) == ["$1,284,499"]
}

fn drawn(chart: Chart, size: AdSize) -> Drawing {
  :made(composition) = fit(chart, size) else panic("it fits")
  composition.ad.drawing
}

fn printed(chart: Chart, size: AdSize) -> Text {
  report.text(chart, [Entry { size, outcome: fit(chart, size) }])
}

// The lines of names that are over a pixel from their bar or point, in a chart of one series.
fn misplaced_names(chart: Chart, size: AdSize) -> List<Text> {
  drawing = drawn(chart, size)
  marks = drawing.marks.filter(mark => mark.subject is :series(_))
  drawing.labels.filter_map(label => {
    :category_tick(index) = label.role else return none
    value = if marks[0].shape is :line(points, _, _) {
      Rect.around(points[index], 0)
    } else {
      marks[index].bounds()
    }

    name = label.bounds()
    if (name.left + name.right - value.left - value.right).abs() > 2 { label.text } else { none }
  })
}

test "months stand under their own bars or points in a tower" {
  chart = Chart { ..samples.months(), kind: each(Kind.all) }
  size = samples.size(160, 600)
  expect printed(chart, size) == """
    ad 160×600: Title on top
      Shortened $412,000 to $412K
      Shortened $1,284,500 to $1.3M
      Shortened the axis numbers
      Thinned category labels from 12 to 2
    1 size made, 0 refused

    """
  expect misplaced_names(chart, size) == []
}

test "months stand under their own bars above a logo" {
  size = samples.size(300, 600, [Rect.at(200, 548, 88, 40)])
  expect printed(samples.months(), size) == """
    ad 300×600: Title on top
      Shortened $412,000 to $412K
      Shortened $1,284,500 to $1.3M
      Shortened the axis numbers
      Thinned category labels from 12 to 4
    1 size made, 0 refused

    """
  expect misplaced_names(samples.months(), size) == []
}

test "the months are refused where their source doesn't fit" {
  expect printed(samples.months(), samples.size(88, 31))
    == "ad 88×31: REFUSED: the source note doesn't fit at 10 px\n0 sizes made, 1 refused\n"
}

test "regions stand under the middle of wide bars" {
  size = samples.size(1920, 1080)
  expect printed(samples.regions(), size)
    == "ad 1920×1080: Title on top\n  Nothing given up\n1 size made, 0 refused\n"
  expect misplaced_names(samples.regions(), size) == []
}

test "thinned regions stand under their own bars" {
  size = samples.size(300, 250)
  expect printed(samples.regions(), size).contains("Thinned category labels from 7")
  expect misplaced_names(samples.regions(), size) == []
}

// Includes losses, ties, all zeros, a single category and the largest values.
fn random_chart(edit rng: random.Rng) -> Chart {
  var chart = Chart {
    ..samples.sales(),
    series: [],
    kind: if rng.below(2) == 0 { :lines } else { :bars },
  }

  count = [1, 2, 5, 12, 60][rng.below(5)]
  chart.categories = List.filled_by(count, index => Measured("Week {index}"))
  reach = [0, 3, 900 * numbers.one, 5_000_000 * numbers.one, numbers.max_amount][rng.below(5)]
  low = -reach * rng.below(3) / 2
  for index in 0..2 + rng.below(4) {
    var values = List<Amount>()
    for _ in 0..count { values.push(low + rng.below(reach + 1)) }
    chart.series.push(Series { name: "Shop {index}", color: palette.series_color(index), values })
  }

  chart.keys = [
    KeyValue { series: 0, category: rng.below(count) },
    KeyValue { series: rng.below(2), category: rng.below(count) },
  ]
  chart
}

fn random_size(edit rng: random.Rng) -> AdSize {
  width = 1 + rng.below([200, 700, 3000][rng.below(3)])
  height = 1 + rng.below([100, 400, 3000][rng.below(3)])
  var size = AdSize { ..samples.size(width, height), min_text: 1 + rng.below(20) }
  for _ in 0..rng.below(4) {
    (x, y) = (rng.below(width), rng.below(height))
    size.reserved.push(Rect.at(x, y, 1 + rng.below(width - x), 1 + rng.below(height - y)))
  }

  size
}

// `fit` panics if a layout fails its preflight, so this tries every rule that's checked there.
test "any chart in any size keeps its message, or is refused" (seed: u32) {
  set_time_limit(120s)
  var rng = random.new(seed)
  chart = random_chart(edit rng)
  size = random_size(edit rng)
  match fit(chart, size) {
    :made(composition) => expect composition.ad.drawing.texts(:source).join(" ") == chart.source
    :refused(_) => {
      // A size with ample room for the message alone is never refused.
      room = Space(size).largest() catch NoRoom {} { return }
      expect room.width() < 15 * size.min_text or room.height() < 9 * size.min_text + 8
    }
  }
}

// These sizes are tight enough to thin the names, and large enough that they're never refused.
test "names of any length pass the preflight" (seed: u32) {
  set_time_limit(120s)
  var rng = random.new(seed)
  var chart = random_chart(edit rng)
  chart.categories = samples.random_names(edit rng, chart.categories.size)
  expect fit(chart, samples.size(200 + rng.below(600), 200 + rng.below(400))) is :made(_)
}
