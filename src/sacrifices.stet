// Lists what an ad gave up. It compares the finished drawing with the chart, and doesn't go by what
// the layout was allowed to drop, so it lists all that's missing and nothing that isn't.
import ./axes { ValueRange }
import ./chart { Chart, KeyValue }
import ./drawing { Drawing }
import ./legend
import ./numbers
import ./preflight { Ad }
import ./space { Space }
import ./typography { Typography }

pub type Sacrifice =
  | decimals_raised(asked: Int, shown: Int)
  | key_shortened(exact: Text, shown: Text)
  | key_rounded(exact: Text, shown: Text)
  | axis_numbers_shortened
  | value_ticks_thinned(kept: Int, total: Int)
  | categories_thinned(kept: Int, total: Int)
  | text_shrunk(smallest: Int)
  | note_dropped(Text)
  | headline_shortened
  | categories_dropped(names: List<Text>, total: Int)
  | value_axis_dropped
  | axes_dropped
  | series_dropped(Text)
  | legend_dropped
  | plot_reduced
  | plot_dropped
  | headline_dropped

pub fn Sacrifice.description(self) -> Text {
  match self {
    :decimals_raised(asked, shown) =>
      "Raised decimals from {asked} to {shown} to tell the key values apart"
    :key_shortened(exact, shown) => "Shortened {exact} to {shown}"
    :key_rounded(exact, shown) => "Rounded {exact} to {shown}"
    :axis_numbers_shortened => "Shortened the axis numbers"
    :value_ticks_thinned(kept, total) => "Thinned value ticks from {total} to {kept}"
    :categories_thinned(kept, total) => "Thinned category labels from {total} to {kept}"
    :text_shrunk(smallest) => "Made text smaller (the smallest is {smallest} px)"
    :note_dropped(note) => "Dropped the note “{note}”"
    :headline_shortened => "Used the short headline"
    :categories_dropped(names, total) =>
      "Dropped {names.size} of {total} categories: “{names.join("”, “")}”"
    :value_axis_dropped => "Dropped the value axis"
    :axes_dropped => "Dropped the axes"
    :series_dropped(name) => "Dropped the series “{name}”"
    :legend_dropped => "Dropped the legend"
    :plot_reduced => "Reduced the plot to the two key bars"
    :plot_dropped => "Dropped the plot"
    :headline_dropped => "Dropped the headline"
  }
}

fn of_decimals(chart: Chart) -> List<Sacrifice> {
  asked = chart.decimals else return []
  shown = numbers.places_apart(chart.amount(chart.keys[0]), chart.amount(chart.keys[1]), asked)
  if shown == asked { [] } else { [:decimals_raised(asked, shown)] }
}

spec fn accounts_for_key(
  chart: Chart,
  key: KeyValue,
  exact: Text,
  shown: Text,
  listed: [Sacrifice],
) -> Bool {
  if chart.decimals is none {
    shown == exact or listed.has(:key_shortened(exact, shown))
  } else {
    chart.unit.reading(shown) == chart.amount(key) or listed.has(:key_rounded(exact, shown))
  }
}

// Whether a label is the exact value, with or without added zeros.
fn is_unrounded(chart: Chart, key: KeyValue, shown: Text) -> Bool {
  for places in 0..=4 {
    if shown == numbers.label(chart.amount(key), chart.unit, :fixed(places)) { return true }
  }

  false
}

fn of_keys(chart: Chart, ad: Ad) -> List<Sacrifice> {
  claim every side, key in chart.keys {
    accounts_for_key(chart, key, chart.exact_label(key), ad.key_labels[side], result)
  }

  var found = List<Sacrifice>()
  for side, key in chart.keys {
    (exact, shown) = (chart.exact_label(key), ad.key_labels[side])
    if chart.decimals is none {
      if shown != exact { found.push(:key_shortened(exact, shown)) }
    } else if not is_unrounded(chart, key, shown) {
      found.push(:key_rounded(exact, shown))
    }
  }

  found
}

fn of_ticks(chart: Chart, drawing: Drawing) -> List<Sacrifice> {
  var found = List<Sacrifice>()
  ticks = drawing.texts(:value_tick)
  range = ValueRange(chart.series.flat_map(series => series.values))
  all_ticks = range.ticks().map(tick => numbers.label(tick, chart.unit, :full))
  if not ticks.all(tick => all_ticks.has(tick)) { found.push(:axis_numbers_shortened) }
  if ticks.size < all_ticks.size { found.push(:value_ticks_thinned(ticks.size, all_ticks.size)) }

  labeled = Set.of(drawing.labels.filter_map(label => if label.role is :category_tick(index) {
    index
  } else {
    none
  }))

  if chart.kind is not :ranking(_) and labeled.size < chart.categories.size {
    found.push(:categories_thinned(labeled.size, chart.categories.size))
  }

  found
}

fn is_set_in(drawing: Drawing, choice: Typography) -> Bool {
  drawing.labels.all(label => match label.role {
    :headline => label.font == choice.headline
    :key_value(_) => label.font == choice.figure
    :key_caption(_) | :legend => label.font == choice.body
    :source | :note(_) | :value_tick | :category_tick(_) => label.font == choice.small
    :sheet_text => panic("it isn't in an ad")
  })
}

fn of_text_size(ad: Ad, space: Space) -> Sacrifice? {
  room = space.largest() catch _ { panic("an ad that was made has room") }
  if typography.natural(room, ad.size.min_text).any(choice => is_set_in(ad.drawing, choice)) {
    return none
  }

  :text_shrunk(ad.drawing.labels.map(label => label.font.size).min() else panic("an ad has text"))
}

// A key value's category is in its caption, even if there's no plot.
spec fn is_in_ad(chart: Chart, drawing: Drawing, category: Int) -> Bool {
  drawing.has(:category_tick(category)) or any key in chart.keys { key.category == category }
}

spec fn Sacrifice.drops_category(self, name: Text) -> Bool {
  self is :categories_dropped(names, _) and names.has(name)
}

fn of_ranking(chart: Chart, drawing: Drawing) -> Sacrifice? {
  claim every index, category in chart.categories {
    if chart.kind is :ranking(_) and not is_in_ad(chart, drawing, index) {
      result is some(line) and line.drops_category(category.text)
    }
  }

  :ranking(ranking) = chart.kind else return none
  missing = List
    .filled_by(chart.categories.size, category => category)
    .filter(
      category => not chart.is_key_category(category) and not drawing.has(:category_tick(category))
    )
    .sorted_by(category => ranking.standings[category].place)
  if missing.is_empty() { return none }

  :categories_dropped(
    missing.map(category => chart.categories[category].text),
    chart.categories.size,
  )
}

spec fn is_plotted(drawing: Drawing, series: Int) -> Bool {
  any mark in drawing.marks { mark.subject is :series(index) and index == series }
}

// The loss of the value axis alone is only listed for a ranking that still has a plot.
spec fn accounts_for_axes(chart: Chart, drawing: Drawing, listed: [Sacrifice]) -> Bool {
  drawing.has(:value_tick)
    or listed.has(if has_ranked_plot(chart, drawing) { :value_axis_dropped } else { :axes_dropped })
}

fn has_ranked_plot(chart: Chart, drawing: Drawing) -> Bool {
  chart.kind is :ranking(_) and drawing.marks.any(mark => mark.subject is :series(_))
}

fn of_plot(chart: Chart, drawing: Drawing) -> List<Sacrifice> {
  claim accounts_for_axes(chart, drawing, result)
  claim every index, series in chart.series {
    is_plotted(drawing, index)
      or result.has(:series_dropped(series.name))
      or (chart.is_key_series(index) and (result.has(:plot_reduced) or result.has(:plot_dropped)))
  }

  plotted = Set.of(drawing.marks.filter_map(mark => if mark.subject is :series(index) {
    index
  } else {
    none
  }))

  var found = List<Sacrifice>()
  if not drawing.has(:value_tick) {
    found.push(if has_ranked_plot(chart, drawing) { :value_axis_dropped } else { :axes_dropped })
  }

  // A key series only ever goes with the plot itself.
  for index, series in chart.series {
    if plotted.is_empty() and chart.is_key_series(index) { continue }
    if not plotted.has(index) { found.push(:series_dropped(series.name)) }
  }

  if legend.is_needed(chart) and not drawing.has(:legend) { found.push(:legend_dropped) }

  if plotted.is_empty() {
    has_bars = drawing.marks.any(mark => mark.subject is :key(_))
    found.push(if has_bars { :plot_reduced } else { :plot_dropped })
  }

  found
}

// They're in the order in which they were given up. The `space` that the ad was laid out in says
// what size its text would naturally be.
pub fn list(chart: Chart, ad: Ad, space: Space) -> List<Sacrifice> {
  // Each of these parts of the chart is in the ad, or on the list.
  claim every side, key in chart.keys {
    accounts_for_key(chart, key, chart.exact_label(key), ad.key_labels[side], result)
  }

  claim every index, note in chart.notes {
    ad.drawing.says(:note(index), note) or result.has(:note_dropped(note))
  }

  claim every index, category in chart.categories {
    if chart.kind is :ranking(_) and not is_in_ad(chart, ad.drawing, index) {
      any line in result { line.drops_category(category.text) }
    }
  }

  claim ad.drawing.says(:headline, chart.headline)
    or result.has(if ad.drawing.has(:headline) { :headline_shortened } else { :headline_dropped })
  claim accounts_for_axes(chart, ad.drawing, result)
  claim every index, series in chart.series {
    is_plotted(ad.drawing, index)
      or result.has(:series_dropped(series.name))
      or (chart.is_key_series(index) and (result.has(:plot_reduced) or result.has(:plot_dropped)))
  }

  drawing = ad.drawing
  var found = of_decimals(chart) + of_keys(chart, ad)
  if drawing.has(:value_tick) { found += of_ticks(chart, drawing) }
  if of_text_size(ad, space) is some(sacrifice) { found.push(sacrifice) }
  for index, note in chart.notes {
    invariant every done in 0..index {
      drawing.says(:note(done), chart.notes[done]) or found.has(:note_dropped(chart.notes[done]))
    }

    if not drawing.says(:note(index), note) { found.push(:note_dropped(note)) }
  }

  if drawing.has(:headline) and not drawing.says(:headline, chart.headline) {
    found.push(:headline_shortened)
  }

  if of_ranking(chart, drawing) is some(sacrifice) { found.push(sacrifice) }
  found += of_plot(chart, drawing)
  if not drawing.has(:headline) { found.push(:headline_dropped) }

  found
}
