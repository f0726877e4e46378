import random
import ./axes { ValueRange }
import ./detail { Stage }
import ./drawing { Role }
import ./find
import ./font { Measured }
import ./geometry { Rect }
import ./numbers
import ./report { Entry }
import ./samples

fn stage_at(width: Int, height: Int) -> Stage? {
  :made(composition) = fit(samples.sales(), samples.size(width, height)) else return none
  composition.detail.stage
}

test "a large size gives up nothing" { expect stage_at(1080, 1080) == :everything }

test "a banner gives up more as it gets lower, until it's refused" {
  stages =
    [250, 120, 90, 70, 50, 32, 20].map(height => Int(stage_at(468, height) else panic("it fits")))
  expect stages.is_sorted() and stages.first() == 0 and Set.of(stages).size >= 5
  expect stage_at(468, 16) is none
}

test "a refusal says what didn't fit" {
  chart = samples.sales()
  expect fit(chart, samples.size(300, 250, [Rect.at(0, 0, 300, 245)])) is :refused(:no_free_space)
  expect fit(chart, samples.size(40, 600)) is :refused(:no_room_for_source)
  expect fit(chart, samples.size(140, 31)) is :refused(:no_room_for_comparison)
}

test "close key values keep their digits in the smallest banner" {
  var chart = samples.sales()
  chart.series[1].values[3] = 1_284_499 * numbers.one
  composition = samples.made(chart, samples.size(320, 50))
  expect composition.ad.drawing.texts(:key_value(0)) == ["$1.2845M"]
  expect composition.ad.drawing.texts(:key_value(1)) == ["$1,284,499"]
}

fn drawn(chart: Chart, size: AdSize) -> Drawing { samples.made(chart, size).ad.drawing }

fn printed(chart: Chart, size: AdSize) -> Text {
  report.text(chart, [Entry { size, outcome: fit(chart, size) }])
}

test "a size that holds the key values in full isn't refused for their short forms" {
  var chart = Chart { ..samples.sales(), source: "ONS" }
  chart.series[0].values[3] = 12_340 * numbers.one
  chart.series[1].values[3] = 12_350 * numbers.one
  composition = samples.made(chart, samples.size(43, 200))
  expect composition.ad.drawing.texts(:key_value(0)) == ["$12,340"]
}

// The lines of names that are over a pixel from their bar or point, in a chart of one series.
fn misplaced_names(chart: Chart, size: AdSize) -> List<Text> {
  drawing = drawn(chart, size)
  marks = drawing.marks.filter(mark => mark.subject is :series(_))
  drawing.labels.filter_map(label => {
    :category_tick(index) = label.role else return none
    value = if marks[0].shape is :line(points, _, _) {
      Rect.around(points[index], 0)
    } else {
      marks[index].bounds()
    }

    name = label.bounds()
    if (name.left + name.right - value.left - value.right).abs() > 2 { label.text } else { none }
  })
}

test "months stand under their own bars or points in a tower" {
  chart = Chart { ..samples.months(), kind: each(:lines, :bars) }
  size = samples.size(160, 600)
  expect printed(chart, size) == """
    ad 160×600: Title on top
      Shortened $412,000 to $412K
      Shortened $1,284,500 to $1.3M
      Shortened the axis numbers
      Thinned category labels from 12 to 2
    1 size made, 0 refused

    """
  expect misplaced_names(chart, size) == []
}

test "months stand under their own bars above a logo" {
  size = samples.size(300, 600, [Rect.at(200, 548, 88, 40)])
  expect printed(samples.months(), size) == """
    ad 300×600: Title on top
      Shortened $412,000 to $412K
      Shortened $1,284,500 to $1.3M
      Shortened the axis numbers
      Thinned category labels from 12 to 4
    1 size made, 0 refused

    """
  expect misplaced_names(samples.months(), size) == []
}

test "the months are refused where their source doesn't fit" {
  expect printed(samples.months(), samples.size(88, 31))
    == "ad 88×31: REFUSED: the source note doesn't fit at 10 px\n0 sizes made, 1 refused\n"
}

test "regions stand under the middle of wide bars" {
  size = samples.size(1920, 1080)
  expect printed(samples.regions(), size)
    == "ad 1920×1080: Title on top\n  Nothing given up\n1 size made, 0 refused\n"
  expect misplaced_names(samples.regions(), size) == []
}

test "thinned regions stand under their own bars" {
  size = samples.size(300, 250)
  expect printed(samples.regions(), size).contains("Thinned category labels from 7")
  expect misplaced_names(samples.regions(), size) == []
}

test "a lone name may reach past the plot, rather than cost the axes" {
  var chart = samples.sales()
  chart.categories = samples.measured(["Yorkshire and the Humber region, all stores"])
  for edit series in chart.series { series.values.truncate(1) }
  for edit key in chart.keys { key.category = 0 }
  expect drawn(chart, samples.size(170, 600)).has(:category_tick(0))
}

// `fit` panics if a layout fails its preflight, so this tries every rule that's checked there.
test "any chart in any size keeps its message, or is refused" (seed: u32) {
  set_time_limit(120s)
  var rng = random.new(seed)
  chart = samples.sales_with_random_data(edit rng)
  size = samples.random_size(edit rng)
  match fit(chart, size) {
    :made(composition) => expect composition.ad.drawing.texts(:source).join(" ") == chart.source
    :refused(_) => {
      // A size with ample room for the message alone is never refused.
      room = samples.usual_space(size).largest() catch NoRoom {} { return }
      expect room.width() < 15 * size.min_text or room.height() < 9 * size.min_text + 8
    }
  }
}

test "any ranking in any size passes the preflight, and is refused only if its bars would be" (
  seed: u32,
) {
  set_time_limit(120s)
  var rng = random.new(seed)
  chart = samples.random_ranking(edit rng)
  size = samples.random_size(edit rng)
  if fit(chart, size) is :refused(_) {
    expect fit(Chart { ..chart, kind: :bars }, size) is :refused(_)
  }
}

// These sizes are tight enough to thin the names, and large enough that they're never refused.
test "names of any length pass the preflight" (seed: u32) {
  set_time_limit(120s)
  var rng = random.new(seed)
  var chart = samples.sales_with_random_data(edit rng)
  chart.categories = samples.random_names(edit rng, chart.categories.size)
  expect fit(chart, samples.size(200 + rng.below(600), 200 + rng.below(400))) is :made(_)
}

fn expect_names(chart: Chart, step: Detail, drawing: Drawing) {
  var named = 0
  for index, category in chart.categories {
    if not drawing.has(:category_tick(index)) { continue }
    expect drawing.texts(:category_tick(index)).join(" ") == category.text
    named += 1
  }

  if step.has_reached(:no_axes) {
    expect named == 0
  } else if step.has_reached(:thin_ticks) {
    expect named >= min(2, chart.categories.size)
  } else {
    expect named == chart.categories.size
  }
}

fn expect_ranked_names(chart: Chart, step: Detail, drawing: Drawing) {
  var rows = samples.model_kept(chart, step)
  if step.has_reached(:no_axes) {
    expect Set.of(rows.map(row => row.0)) == Set.of(chart.keys.map(key => Int(key.category)))
  }

  if step.has_reached(:two_bars) { rows.clear() }

  expect find.names(drawing).map(label => label.text).join(" ") == rows.map(row => row.1).join(" ")

  bars = drawing.marks.filter(mark => mark.subject == :series(chart.keys[0].series))
  expect bars.filter_map(bar => bar.category) == rows.map(row => row.0)
}

// What README.md says is left of a chart at each step.
fn expect_follows(chart: Chart, step: Detail, drawing: Drawing) {
  ticks = drawing.texts(:value_tick)
  style: numbers.Style = if step.has_reached(:two_digits) {
    :short(2)
  } else if step.has_reached(:three_digits) {
    :short(3)
  } else {
    :full
  }

  for side, label in chart.key_labels(style) {
    expect drawing.texts(:key_value(side)).join(" ") == label
  }

  all_ticks = ValueRange(chart.series.flat_map(series => series.values))
    .ticks()
    .map(tick => numbers.label(tick, chart.unit, style))
  if step.has_reached(:no_axes) {
    expect ticks.is_empty()
  } else if step.has_reached(:thin_ticks) {
    expect ticks.size >= 2 and ticks == all_ticks.filter(tick => ticks.has(tick))
  } else {
    expect ticks == all_ticks
  }

  if chart.kind is :ranking(_) {
    expect_ranked_names(chart, step, drawing)
  } else {
    expect_names(chart, step, drawing)
  }

  for index, note in chart.notes {
    expect drawing.texts(:note(index)).join(" ") == if index < step.notes_kept { note } else { "" }
  }

  var headline = chart.headline
  if step.has_reached(:short_headline) { headline = chart.short_headline else chart.headline }
  if step.has_reached(:no_headline) { headline = "" }
  expect drawing.texts(:headline).join(" ") == headline

  var has_other_series = false
  for index, _ in chart.series {
    is_key = index == chart.keys[0].series or index == chart.keys[1].series
    is_kept = not step.has_reached(if is_key { :two_bars } else { :key_series_only })
    expect drawing.marks.any(mark => mark.subject == :series(index)) == is_kept
    if is_kept and not is_key { has_other_series = true }
  }

  legend = if has_other_series { chart.series.map(series => series.name).join(" ") } else { "" }
  expect drawing.texts(:legend).join(" ") == legend

  // No text is too pale to read.
  expect drawing.labels.all(label => palette.legible(label.color) == label.color)

  key_bars = drawing.marks.count(mark => mark.subject is :key(_) and mark.shape is :block(_))
  expect key_bars == if step.stage is :two_bars { 2 } else { 0 }
}

fn expect_each_step_follows(chart: Chart, edit rng: random.Rng) {
  space = samples.usual_space(samples.size(150 + rng.below(900), 80 + rng.below(400)))
  for step in samples.steps(chart) {
    found = try_headlines(chart, step, space, 10) else continue
    is_short_too_big = chart.short_headline is not none
      and step.has_reached(:short_headline)
      and try_text_sizes(chart, step, space, 10) is none
    shown = if is_short_too_big { chart.without_short_headline() } else { chart }
    expect_follows(shown, step, found.drawing)
  }
}

test "each step's layout gives up what that step says, and nothing more" (seed: u32) {
  set_time_limit(120s)
  var rng = random.new(seed)
  chart = samples.random_lines_or_bars(edit rng)
  expect_each_step_follows(chart, edit rng)
}

test "each step of a ranking gives up what that step says, and nothing more" (seed: u32) {
  set_time_limit(120s)
  var rng = random.new(seed)
  chart = samples.random_ranking(edit rng)
  expect_each_step_follows(chart, edit rng)
}

test "decimals don't change what else each step gives up" (seed: u32) {
  set_time_limit(120s)
  var rng = random.new(seed)
  chart = samples.random_with_decimals(edit rng)
  expect_each_step_follows(chart, edit rng)
}

test "with decimals, the plot is still drawn from the exact values" {
  var chart = Chart { ..samples.months(), decimals: 0 }
  chart.categories.truncate(2)
  chart.series[0].values = [14_000, 16_000]
  chart.keys[1].category = 1
  drawing = drawn(chart, samples.size(1080, 1080))
  expect drawing.texts(:key_value(0)) == ["$1"] and drawing.texts(:key_value(1)) == ["$2"]
  expect drawing.texts(:value_tick).has("$1.5")

  heights =
    drawing.marks.filter(mark => mark.subject is :series(_)).map(mark => mark.bounds().height())
  expect (16 * heights[0] - 14 * heights[1]).abs() <= 16
}

test "a short headline that can never fit changes nothing" (seed: u32) {
  set_time_limit(120s)
  var rng = random.new(seed)
  chart = Chart { ..samples.random_lines_or_bars(edit rng), short_headline: none }
  size = samples.size(60 + rng.below(300), 30 + rng.below(150))
  expect printed(Chart { ..chart, short_headline: "w".repeat(300) }, size) == printed(chart, size)
}

test "a note that can never fit costs the digits, but not the ticks or the text's size" {
  chart = Chart { ..samples.sales(), notes: ["w".repeat(300)] }
  expect printed(chart, samples.size(1080, 1080)).lines()[1..] == [
    "  Shortened $1,284,500 to $1.3M",
    "  Shortened $962,300 to $962K",
    "  Shortened the axis numbers",
    "  Dropped the note “{chart.notes[0]}”",
    "1 size made, 0 refused",
  ]
}

test "a headline that can never fit costs the plot, but not the ad" {
  chart = Chart { ..samples.sales(), headline: "w".repeat(300), short_headline: none }
  drawing = drawn(chart, samples.size(1080, 1080))
  expect drawing.marks.is_empty() and not drawing.has(:headline)
}

test "an ad with no headline isn't said to have a title" {
  expect printed(samples.sales(), samples.size(468, 20)).lines()[0] == "ad 468×20: No title"
}

test "a name of 1 px may stand above its bar" {
  chart = samples.regions().ranked(:highest)
  composition = samples.made(chart, AdSize { ..samples.size(20, 90), min_text: 1 })
  expect composition.ad.name_side is :above
  expect composition.ad.drawing.labels.any(
    label => label.role is :category_tick(_) and label.font.size == 1
  )
}

fn mixed_words(edit rng: random.Rng, most: Int) -> Text {
  words = ["סקר", "لندن", "Nielsen", "UK", "2026."]
  List.filled_by(1 + rng.below(most), _ => words[rng.below(words.size)]).join(" ")
}

// Each word of a text from `mixed_words`, and whether its line has to be ordered from the right.
fn words_as_read(text: Str) -> List<(Text, Bool)> {
  first = text.words().first_where(word => not word[0].is_digit())
  text.words().map(word => (Text(word), first?.is_ascii() == false))
}

fn words_as_drawn(drawing: Drawing, role: Role) -> List<(Text, Bool)> {
  drawing.labels
    .filter(label => label.role == role)
    .flat_map(
      label => label.text.words().map(word => (Text(word), label.direction is :right_to_left))
    )
}

test "each line runs the way of its whole text, and each number from the left" (seed: u32) {
  set_time_limit(120s)
  var rng = random.new(seed), chart = samples.sales().without_short_headline()
  chart.headline = mixed_words(edit rng, 12)
  chart.source = mixed_words(edit rng, 12)
  chart.notes = [mixed_words(edit rng, 12)]
  chart.unit = numbers.Unit { prefix: "ر.س " }
  for edit name in chart.categories { name = Measured(mixed_words(edit rng, 3)) }
  for edit series in chart.series { series.name = mixed_words(edit rng, 8) }
  if rng.below(3) > 0 { chart = chart.ranked(:highest) }

  drawing = drawn(chart, samples.size(160 + rng.below(500), 300 + rng.below(600)))
  for label in drawing.labels {
    texts: List<Text> = match label.role {
      :headline => [chart.headline]
      :source => [chart.source]
      :note(index) => [chart.notes[index]]
      :key_caption(side) => [chart.caption(chart.keys[side])]
      :legend => chart.series.map(series => series.name)
      :category_tick(_) => [drawing.texts(label.role).join(" ")]
      :sheet_text => panic("it isn't in an ad")
      :key_value(_) | :value_tick => {
        expect label.direction is :left_to_right
        continue
      }
    }

    expect words_as_drawn(drawing, label.role) == texts.flat_map(text => words_as_read(text))
  }
}

test "a size that any step fits inside its usual margin gets just that ad" (seed: u32) {
  set_time_limit(120s)
  var rng = random.new(seed)
  chart = samples.random_lines_or_bars(edit rng)
  size = samples.size(72 + rng.below(90), 72 + rng.below(90))
  for step in samples.steps(chart) {
    found = try_headlines(chart, step, samples.usual_space(size), 10) else continue
    expect drawn(chart, size) == found.drawing
    break
  }
}
