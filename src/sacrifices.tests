import random
import ./compose { Composition }
import ./detail { Detail }
import ./geometry { Rect }
import ./layout
import ./samples
import ./space { NoRoom }

fn sales_at(width: Int, height: Int) -> Composition {
  samples.made(samples.sales(), samples.size(width, height))
}

fn described(width: Int, height: Int) -> List<Text> {
  Composition { ad, space, .. } = sales_at(width, height)
  list(samples.sales(), ad, space).map(sacrifice => sacrifice.description())
}

test "a large ad lists nothing" { expect described(1080, 1080).is_empty() }

test "a leaderboard gives up numbers and ticks, and keeps its notes" {
  expect described(728, 90) == [
    "Shortened $1,284,500 to $1.3M",
    "Shortened $962,300 to $962K",
    "Shortened the axis numbers",
    "Thinned value ticks from 7 to 4",
  ]
}

test "a strip of one line lists everything but the message" {
  expect described(468, 20) == [
    "Shortened $1,284,500 to $1.3M",
    "Shortened $962,300 to $962K",
    "Made text smaller (the smallest is 10 px)",
    "Dropped the note “Net of returns.”",
    "Dropped the note “The last quarter is provisional.”",
    "Dropped the axes",
    "Dropped the series “Trade”",
    "Dropped the legend",
    "Dropped the plot",
    "Dropped the headline",
  ]
}

test "a short headline is listed even if it only lacks a space" {
  chart = Chart { ..samples.sales(), headline: "On line wins", short_headline: "Online wins" }
  composition = samples.made(chart, samples.size(320, 50))
  expect list(chart, composition.ad, composition.space).has(:headline_shortened)
}

test "a key value that takes several lines is listed as it reads" {
  chart = Chart {
    ..samples.sales(),
    source: "ONS",
    unit: numbers.Unit { suffix: " 万円以上の売上高" },
  }

  composition = samples.made(chart, samples.size(45, 300))
  expect list(chart, composition.ad, composition.space)[0]
    == :key_shortened("1,284,500 万円以上の売上高", "1.3M 万円以上の売上高")
}

test "a note whose address is split isn't listed as dropped" {
  chart = Chart { ..samples.sales(), notes: ["www.northwind.example/investors/annual-report-2026"] }
  composition = samples.made(chart, samples.size(160, 600))
  expect composition.ad.drawing.texts(:note(0)).join("") == chart.notes[0]
  expect not list(chart, composition.ad, composition.space).has(:note_dropped(chart.notes[0]))
}

test "an ad whose usual margin would leave no room at all has its list" {
  size = samples.size(900, 900, [Rect.at(0, 60, 900, 840)])
  expect samples.usual_space(size).largest() fails NoRoom {}
  composition = samples.made(samples.sales(), size)
  expect list(samples.sales(), composition.ad, composition.space).has(:text_shrunk(10))
}

fn listed_without(text: Str) -> List<Sacrifice> {
  Composition { ad, space, .. } = sales_at(1080, 1080)
  labels = ad.drawing.labels.filter(label => label.text != text)
  without = preflight.approve(samples.sales(), ad.size, :full, Drawing { ..ad.drawing, labels })
  list(samples.sales(), without, space)
}

test "a single missing tick or name is listed" {
  expect listed_without("$200,000") == [:value_ticks_thinned(6, 7)]
  expect listed_without("Q2") == [:categories_thinned(3, 4)]
}

test "each piece of the chart is either on show or on the list, and never both" {
  chart = samples.sales()
  Composition { ad, space, .. } = sales_at(each(120, 200, 320, 728), each(60, 90, 125, 250, 600))
  shown = ad.drawing.labels.map(label => label.text).join(" ")
  listed = list(chart, ad, space).map(sacrifice => sacrifice.description()).join("\n")
  for piece in chart.notes + ["$1,284,500", "$962,300"] {
    expect shown.contains(piece) != listed.contains(piece)
  }

  expect shown.contains(chart.headline) != listed.contains("headline")
  expect shown.contains("Trade") != listed.contains("Trade")
  expect shown.contains("Q1 Q2 Q3 Q4")
    != ["category", "axes", "plot"].any(word => listed.contains(word))
}

// The axes' losses. How far they're thinned is up to the layout, so that's counted in the drawing.
fn expected_of_axes(chart: Chart, step: Detail, drawing: Drawing) -> List<Text> {
  var lines = List<Text>()
  ticks = ValueRange(chart.series.flat_map(series => series.values)).ticks()
  kept = ticks
    .map(
      tick => (
        numbers.label(tick, chart.unit, :full),
        numbers.label(tick, chart.unit, step.number_style()),
      )
    )
    .filter(((_, shown)) => drawing.texts(:value_tick).has(shown))
  if kept.any(((exact, shown)) => exact != shown) { lines.push("Shortened the axis numbers") }
  if kept.size < ticks.size {
    lines.push("Thinned value ticks from {ticks.size} to {kept.size}")
  }

  total = chart.categories.size
  named = List.filled_by(total, index => index).count(index => drawing.has(:category_tick(index)))
  if named < total and chart.kind is :lines | :bars {
    lines.push("Thinned category labels from {total} to {named}")
  }

  lines
}

// With decimals, a label was rounded if it has fewer places than its value.
fn expected_of_keys(chart: Chart, step: Detail) -> List<Text> {
  var lines = List<Text>()
  labels = chart.key_labels(step.number_style())
  if chart.decimals is some(asked) and places_in(labels[0]) != asked {
    lines.push(
      "Raised decimals from {asked} to {places_in(labels[0])} to tell the key values apart"
    )
  }

  for side, shown in labels {
    exact = numbers.label(chart.amount(chart.keys[side]), chart.unit, :full)
    if chart.decimals is none {
      if shown != exact { lines.push("Shortened {exact} to {shown}") }
    } else if places_in(shown) < places_in(exact) {
      lines.push("Rounded {exact} to {shown}")
    }
  }

  lines
}

// None of the samples' units has a digit or a point.
fn places_in(label: Str) -> Int { (label.cut('.').1 else "").bytes.count(c => c.is_digit()) }

// A model of the list. It goes by the step that was taken, where the real one goes by the drawing.
fn expected(chart: Chart, step: Detail, is_shrunk: Bool, drawing: Drawing) -> List<Text> {
  var lines = expected_of_keys(chart, step)
  if not step.has_reached(:no_axes) { lines += expected_of_axes(chart, step, drawing) }
  if is_shrunk {
    source = drawing.labels.first_where(label => label.role is :source) else panic("no source")
    lines.push("Made text smaller (the smallest is {source.font.size} px)")
  }

  for note in chart.notes[step.notes_kept..] { lines.push("Dropped the note “{note}”") }
  has_headline = not step.has_reached(:no_headline)
  if has_headline and step.has_reached(:short_headline) and chart.short_headline is not none {
    lines.push("Used the short headline")
  }

  if step.categories_dropped > 0 {
    kept = samples.model_kept(chart, step)
    names = samples.model_ranking(chart)
      .filter(row => not kept.has(row))
      .map(row => "“{chart.categories[row.0].text}”")
    lines.push(
      "Dropped {step.categories_dropped} of {chart.categories.size} categories: {names.join(", ")}"
    )
  }

  if step.has_reached(:no_axes) {
    has_names = chart.kind is :ranking(_) and not step.has_reached(:two_bars)
    lines.push(if has_names { "Dropped the value axis" } else { "Dropped the axes" })
  }

  key_names = chart.keys.map(key => chart.series[key.series].name)
  others = chart.series.filter(series => not key_names.has(series.name))
  if step.has_reached(:key_series_only) and not others.is_empty() {
    for series in others { lines.push("Dropped the series “{series.name}”") }
    lines.push("Dropped the legend")
  }

  if step.stage is :two_bars { lines.push("Reduced the plot to the two key bars") }
  if step.has_reached(:no_plot) { lines.push("Dropped the plot") }
  if not has_headline { lines.push("Dropped the headline") }

  lines
}

fn expect_true_lists(chart: Chart, edit rng: random.Rng) {
  size = samples.size(150 + rng.below(900), 80 + rng.below(400))
  space = samples.usual_space(size)
  for step in samples.steps(chart) {
    is_shrunk = step.has_reached(:small_text) and rng.below(2) == 0
    choices = if is_shrunk {
      typography.shrunken(space.largest(), 10)
    } else {
      typography.natural(space.largest(), 10)
    }

    found =
      layout.try_arrangements(chart, step, space, [choices[rng.below(choices.size)]]) else continue
    ad = preflight.approve(chart, size, step.number_style(), found.drawing)
    expect list(chart, ad, space).map(sacrifice => sacrifice.description())
      == expected(chart, step, is_shrunk, ad.drawing)
  }
}

test "any chart at any step lists all that it gave up, and nothing else" (seed: u32) {
  set_time_limit(120s)
  var rng = random.new(seed)
  chart = samples.random_lines_or_bars(edit rng)
  expect_true_lists(chart, edit rng)
}

test "any ranking at any step lists all that it gave up, and nothing else" (seed: u32) {
  set_time_limit(120s)
  var rng = random.new(seed)
  chart = samples.random_ranking(edit rng)
  expect_true_lists(chart, edit rng)
}

test "any chart with decimals lists all that it gave up, and nothing else" (seed: u32) {
  set_time_limit(120s)
  var rng = random.new(seed)
  chart = samples.random_with_decimals(edit rng)
  expect_true_lists(chart, edit rng)
}
