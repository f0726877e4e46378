// The plot: its axes, its lines or bars, and the key figures that point into it.
//
// This file has what's plotted, and what both ways of fitting it share. upright.stet and
// sideways.stet each fit a Frame to a room, and painting.stet draws the one that's chosen.
import ./axes { Name, NameSide, SidewaysNameSide, Strip, ValueRange }
import ./blocks { Block }
import ./chart { Chart }
import ./coloring { Coloring }
import ./detail { Detail }
import ./drawing { Drawing, Label, Mark, Role }
import ./figures { Figures, Position }
import ./font { Font, Measured }
import ./geometry { Point, Rect }
import ./numbers
import ./palette
import ./rows { Load, Rows }
import ./typography { Typography }

part upright, sideways, painting

// What's plotted at one level of detail. `shown` has positions in the chart's series.
pub type Plot {
  chart: read Chart,
  detail: Detail,
  shown: List<Int>,
  categories: List<Int>,  // The category in each band of the field.
  key_bands: List<Int>,   // The band of each key value.
  naming: Naming,
  range: ValueRange,
  tick_texts: Map<Int, Text>,
  pub readonly coloring: Coloring,
}

// Lines and bars use the chart's own names. A ranking has a name for each band, with its place, and
// knows which of those is widest on two lines.
type Naming = as_given | ranked(names: List<Measured>, widest: Int)

fn Naming.new(chart: Chart, categories: [Int]) -> Naming {
  :ranking(ranking) = chart.kind else return :as_given
  names = categories.map(category => ranking.standings[category].name)
  widest = names.find_max_by(name => Font { size: 1000 }.least_width(name, 2))
    else panic("a key value's category is never dropped")
  :ranked(names, widest)
}

// A plot fitted to a room. Many are tried, so it leaves drawing the data to `Plot.draw`.
pub type Frame {
  pub readonly field: Rect,  // Where the data goes.
  rows: Rows? = none,        // Only sideways bars have these.
  pub readonly ticks: List<Int> = [],
  text: Drawing = Drawing {},
  name_marks: List<Point> = [],     // Where each mark from the field to a name ends.
  leaders: List<List<Point>> = [],  // From each key value to its figure.
}

// The field, less the height of any names that are inside it.
pub fn Frame.data_room(self) -> Rect {
  Rect { ..@field, top: @field.top + (@rows?.names_height() else 0) }
}

pub fn Plot.new(chart: Chart, detail: Detail) -> Plot {
  var shown = List.filled_by(chart.series.size, index => index)
  if detail.has_reached(:key_series_only) { shown.retain(index => chart.is_key_series(index)) }

  range = ValueRange(shown.flat_map(index => chart.series[index].values))
  tick_texts =
    Map.of(range.ticks(), tick => (tick, numbers.label(tick, chart.unit, detail.number_style())))
  categories = chart.categories_without(detail.categories_dropped)
  key_bands =
    chart.keys.map(key => Int(categories.find(key.category) else panic("it's never dropped")))
  naming = Naming(chart, categories)
  Plot {
    chart,
    detail,
    shown,
    categories,
    key_bands,
    naming,
    range,
    tick_texts,
    coloring: Coloring(chart),
  }
}

// The name for each band.
fn Plot.names(self) -> [Measured] {
  match @naming {
    :as_given => @chart.categories[..]
    :ranked(names, _) => names[..]
  }
}

fn Plot.value(self, series: Int, band: Int) -> Int {
  @chart.series[series].values[@categories[band]]
}

// Which of a category's bars is this series'.
fn Plot.slot(self, series: Int) -> Int { @shown.find(series) else panic("the series is shown") }

// What the key figures leave of a room, for the field and the labels of its axes.
data Leftover {
  area: Rect,
  min_area: Int,       // The least that the data may get.
  far_right: Int,      // The furthest that a name may reach, past any figures beside the area.
  taken: [Rect] = [],  // What those figures and their pointers use.
}

// How far right a name may reach from `top` to `bottom`. That's past the area, unless it would be
// level with a figure.
fn Leftover.name_limit(self, top: Int, bottom: Int) -> Int {
  strip = Rect { left: @area.left, top, right: @far_right, bottom }
  if @taken.any(rect => rect.overlaps(strip)) { @area.right } else { @far_right }
}

fn is_large_enough(field: Rect, typography: Typography, min_area: Int) -> Bool {
  em = typography.body.size
  field.width() >= 6 * em and field.height() >= 5 * em / 2 and field.area() >= min_area
}

// The ticks of a value axis of this length. Returns none if they need more thinning than is
// allowed.
fn Plot.spaced_ticks(self, length: Int, spacing: Int) -> List<Int>? {
  if @detail.has_reached(:no_axes) { return [] }

  ticks = try @range.spaced_ticks(length, spacing)
  if ticks.size < @tick_texts.size and not @detail.has_reached(:thin_ticks) { return none }
  ticks
}

// The label of a value tick. `corner_for` says where one of a given width goes.
fn Plot.tick_label(self, tick: Int, font: Font, corner_for: fn(Int) -> Point) -> Label {
  text = @tick_texts.get(tick) else panic("every tick has a text")
  Label { role: :value_tick, text, font, color: palette.muted, at: corner_for(font.width(text)) }
}

fn Plot.widest_tick(self, font: Font) -> Int? {
  @tick_texts.map((_, text) => font.width(text)).max()
}

// The labels of a band's name, from `top` down. `left_for` says where a line of a given width
// starts.
fn Plot.name_labels(
  self,
  band: Int,
  lines: [Text],
  font: Font,
  top: Int,
  left_for: fn(Int) -> Int,
) -> List<Label> {
  role: Role = :category_tick(@categories[band])
  var labels = drawing.line_labels(role, @names()[band].text, lines, font, palette.muted, top)
  for edit label in labels { label.at.x = left_for(font.width(label.text)) }
  labels
}

// Centers two things on their targets, and then moves them until they're apart and between `low`
// and `high`. Returns where each starts.
fn spread(targets: [Int], lengths: [Int], gap: Int, low: Int, high: Int) -> [Int; 2]? {
  (near, far) = if targets[0] <= targets[1] { (0, 1) } else { (1, 0) }
  total = lengths[0] + gap + lengths[1]
  if total > high - low { return none }

  var starts = [targets[0] - lengths[0] / 2, targets[1] - lengths[1] / 2]
  overlap = max(starts[near] + lengths[near] + gap - starts[far], 0)
  starts[near] = (starts[near] - overlap / 2).clamp(low, high - total)
  starts[far] = starts[far].clamp(starts[near] + lengths[near] + gap, high - lengths[far])
  starts
}

// It's false only if no room inside these bounds can hold a ranking's names and bars. A long
// ranking has a step for each category, and this rules out most of them before any text is set.
pub fn Plot.might_fit(self, bounds: Rect, typography: Typography) -> Bool {
  :ranked(names, widest_band) = @naming else return true
  widest = typography.small.least_width(names[widest_band], 2)
  load = Load { categories: @categories.size, series: @shown.size, max_lines: 1, name_side: :left }

  (widest * @categories.size <= bounds.width() and @bar_width(bounds) >= 2)
    or (widest <= bounds.width()
      and rows.fit(load, bounds.top, bounds.bottom, typography) is not none)
}

// Returns none if the labels don't fit, or leave too little of the room to read the data in, which
// needs at least `min_area`.
pub fn Plot.fit(
  self,
  room: Rect,
  figures: Figures,
  position: Position,
  min_area: Int,
  name_side: NameSide = :below,
) -> Frame? {
  match name_side {
    :below => @fit_upright(room, figures, position, min_area)
    :left | :above => @fit_sideways(room, figures, position, min_area, name_side)
  }
}
