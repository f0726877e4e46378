// The plot: its axes, its lines or bars, and the key figures that point into it.
import ./axes { Name, NameSide, ValueRange, Strip }
import ./blocks { Block }
import ./chart { Chart }
import ./coloring { Coloring }
import ./detail { Detail }
import ./direction
import ./drawing { Drawing, Label, Mark }
import ./figures { Figures, Position }
import ./font { Font, Measured }
import ./geometry { Point, Rect }
import ./numbers
import ./palette
import ./rows { Load, Rows }
import ./typography { Typography }

part sideways

// What's plotted at one level of detail. `shown` has positions in the chart's series.
pub type Plot {
  chart: read Chart,
  detail: Detail,
  shown: List<Int>,
  categories: List<Int>,         // The category in each band of the field.
  key_bands: List<Int>,          // The band of each key value.
  ranked_names: List<Measured>,  // A ranking's name for each band, with its place.
  widest_ranked: Int?,           // Which of those is widest on two lines.
  range: ValueRange,
  tick_labels: Map<Int, Text>,
  pub readonly coloring: Coloring,
}

// A plot fitted to a room. Many are tried, so it leaves drawing the data to `Plot.draw`.
pub type Frame {
  pub readonly field: Rect,  // Where the data goes.
  rows: Rows? = none,        // Only sideways bars have these.
  pub readonly ticks: List<Int> = [],
  text: Drawing = Drawing {},
  name_marks: List<Point> = [],     // Where each mark from the field to a name ends.
  leaders: List<List<Point>> = [],  // From each key value to its figure.
}

// The field, less the height of any names that are inside it.
pub fn Frame.data_room(self) -> Rect {
  Rect { ..@field, top: @field.top + (@rows?.names_height() else 0) }
}

pub fn Plot.new(chart: Chart, detail: Detail) -> Plot {
  var shown = List.filled_by(chart.series.size, index => index)
  if detail.has_reached(:key_series_only) { shown.retain(index => chart.is_key_series(index)) }

  range = ValueRange(shown.flat_map(index => chart.series[index].values))
  tick_labels =
    Map.of(range.ticks(), tick => (tick, numbers.label(tick, chart.unit, detail.number_style())))
  categories = chart.categories_without(detail.categories_dropped)
  key_bands =
    chart.keys.map(key => Int(categories.find(key.category) else panic("it's never dropped")))
  ranked_names = if chart.kind is :ranking(ranking) {
    categories.map(category => ranking.standings[category].name)
  } else {
    []
  }

  widest_ranked = ranked_names.find_max_by(name => Font { size: 1000 }.least_width(name, 2))
  Plot {
    chart,
    detail,
    shown,
    categories,
    key_bands,
    ranked_names,
    widest_ranked,
    range,
    tick_labels,
    coloring: Coloring(chart),
  }
}

// The value ticks before any are thinned.
pub fn Plot.all_ticks(self) -> List<Int> { @range.ticks() }

// How far apart the bars of one category start.
fn Plot.bar_pitch(self, field: Rect) -> Int {
  field.width() * 4 / 5 / @categories.size / @shown.size
}

fn Plot.bar_width(self, field: Rect) -> Int {
  pitch = @bar_pitch(field)
  pitch - pitch / 10
}

fn Plot.value(self, series: Int, band: Int) -> Int {
  @chart.series[series].values[@categories[band]]
}

// Which of a category's bars is this series'.
fn Plot.slot(self, series: Int) -> Int { @shown.find(series) else panic("the series is shown") }

fn Plot.y(self, field: Rect, value: Int) -> Int {
  field.bottom - @range.offset(value, field.height())
}

// A point on a line, or the middle of a bar's tip.
fn Plot.point(self, field: Rect, series: Int, band: Int) -> Point {
  var x = axes.band_center(band, @categories.size, field)
  if @chart.kind is not :lines {
    (pitch, width) = (@bar_pitch(field), @bar_width(field))
    group_width = (@shown.size - 1) * pitch + width
    x += @slot(series) * pitch + width / 2 - group_width / 2
  }

  Point { x, y: @y(field, @value(series, band)) }
}

fn is_large_enough(field: Rect, typography: Typography, min_area: Int) -> Bool {
  em = typography.body.size
  field.width() >= 6 * em and field.height() >= 5 * em / 2 and field.area() >= min_area
}

// Whether a field is large enough to read lines or upright bars in.
fn Plot.is_readable(self, field: Rect, typography: Typography, min_area: Int) -> Bool {
  is_large_enough(field, typography, min_area) and (@chart.kind is :lines or @bar_width(field) >= 2)
}

// The ticks of a value axis of this length. Returns none if they need more thinning than is
// allowed.
fn Plot.spaced_ticks(self, length: Int, spacing: Int) -> List<Int>? {
  if @detail.has_reached(:no_axes) { return [] }

  ticks = try @range.spaced_ticks(length, spacing)
  if ticks.size < @tick_labels.size and not @detail.has_reached(:thin_ticks) { return none }
  ticks
}

fn Plot.value_ticks(self, field: Rect, typography: Typography) -> List<Int>? {
  @spaced_ticks(field.height(), typography.small.line_height() * 5 / 4)
}

// What a frame has to fit in. The names may also use `foot`, if they're low enough to be inside it.
data Limits { area: Rect, foot: Rect, min_area: Int }

// Ends a field above names that start at `top`, leaving room for their marks. If they reach under
// the value labels, the lowest of those has to end above them too. Returns none if too little is
// left.
fn Plot.field_above(
  self,
  field: Rect,
  top: Int,
  is_under_values: Bool,
  typography: Typography,
  min_area: Int,
) -> Rect? {
  var rest = Rect { ..field, bottom: top - max(typography.gap() * 2 / 3, 2) }
  while @is_readable(rest, typography, min_area) {
    ticks = try @value_ticks(rest, typography)
    lowest = ticks.first() else return rest
    overlap = @y(rest, lowest) + typography.small.line_height().ceil_div(2) - top
    if overlap <= 0 or not is_under_values { return rest }
    rest.bottom -= overlap
  }

  none
}

// The category names, and the field that's left above them.
data NameRow { names: List<Name>, top: Int, field: Rect }

// Takes room for the names from the bottom of an area, but no more than the field can spare.
fn Plot.name_row(self, limits: Limits, field: Rect, typography: Typography) -> NameRow? {
  Limits { area, foot, min_area } = limits
  font = typography.small
  values_right = field.left - typography.gap()
  may_thin = @detail.has_reached(:thin_ticks) and @chart.kind is not :ranking(_)
  var choices = List<NameRow>()
  for max_lines in [2, 1] {
    highest = area.bottom - max_lines * font.line_height()
    left = [area.left, values_right].first_where(
      x => @field_above(field, highest, x < values_right, typography, min_area) is not none
    ) else continue

    strip = Strip {
      categories: if @chart.kind is :ranking(_) {
        @ranked_names[..]
      } else {
        @chart.categories[..]
      },
      font,
      field,
      left,
      right: if highest >= foot.top { foot.right } else { area.right },
      max_lines,
    }

    names = strip.names(@key_bands[0], may_thin) else continue
    top = area.bottom - font.line_height() * try names.map(name => name.lines.size).max()
    rest = @field_above(field, top, names[0].left() < values_right, typography, min_area)
      else panic("the names are inside the strip")
    choices.push(NameRow { names, top, field: rest })

    // Fewer lines can only show more names by reaching further.
    if strip.left == area.left and strip.right == foot.right { break }
  }

  choices.max_by(row => row.names.size)
}

// Takes room for the axes' labels from the left and the bottom of an area.
fn Plot.frame_in(self, limits: Limits, typography: Typography) -> Frame? {
  Limits { area, min_area, .. } = limits

  // A dot or a tick's label at the field's edge sticks out by half a line.
  var inner = area.grown(-typography.body.line_height().ceil_div(2))
  has_value_axis = not @detail.has_reached(:no_axes)
  if not has_value_axis and @chart.kind is not :ranking(_) {
    return if @is_readable(inner, typography, min_area) { Frame { field: inner } } else { none }
  }

  font = typography.small
  gap = typography.gap()
  if has_value_axis {
    inner.left = area.left + gap + try @tick_labels.map((_, text) => font.width(text)).max()
  }

  NameRow { names, top, field } = try @name_row(limits, inner, typography)
  ticks = try @value_ticks(field, typography)

  var text = Drawing {}
  for name in names {
    text.labels.append(name.labels(@categories[name.category], font, top))
  }

  for tick in ticks {
    label = @tick_labels.get(tick) else panic("every tick has a label")
    at = Point {
      x: field.left - gap - font.width(label),
      y: @y(field, tick) - font.line_height() / 2,
    }

    text.labels.push(Label { role: :value_tick, text: label, font, color: palette.muted, at })
  }

  var frame = Frame { field, ticks, text }
  if names.size < @categories.size {
    frame.name_marks = names.map(name => Point { x: name.center, y: top })
  }

  frame
}

// Centers two things on their targets, and then moves them until they're apart and between `low`
// and `high`. Returns where each starts.
fn spread(targets: [Int], lengths: [Int], gap: Int, low: Int, high: Int) -> [Int; 2]? {
  (near, far) = if targets[0] <= targets[1] { (0, 1) } else { (1, 0) }
  total = lengths[0] + gap + lengths[1]
  if total > high - low { return none }

  var starts = [targets[0] - lengths[0] / 2, targets[1] - lengths[1] / 2]
  overlap = max(starts[near] + lengths[near] + gap - starts[far], 0)
  starts[near] = (starts[near] - overlap / 2).clamp(low, high - total)
  starts[far] = starts[far].clamp(starts[near] + lengths[near] + gap, high - lengths[far])
  starts
}

fn Plot.key_points(self, field: Rect) -> List<Point> {
  [0, 1].map(side => @point(field, @chart.keys[side].series, @key_bands[side]))
}

fn Plot.fit_with_figures_beside(self, room: Rect, figures: Figures, min_area: Int) -> Frame? {
  gap = figures.typography.gap()
  both = try figures.blocks(room.width() / 2)
  left = room.right - max(both[0].width, both[1].width)
  area = Rect { ..room, right: left - gap }
  foot = Rect { ..room, top: room.top + both[0].height + gap / 3 + both[1].height }
  var frame = try @frame_in(Limits { area, foot, min_area }, figures.typography)

  // If a name reaches under the figures, they stay above the names.
  names = frame.text.labels.filter(label => label.role is :category_tick(_))
  is_under_figures = names.any(name => name.bounds().right > area.right)

  points = @key_points(frame.field)
  tops = try spread(
    points.map(point => point.y),
    both.map(block => block.height),
    gap / 3,
    room.top,
    if is_under_figures { names[0].at.y } else { room.bottom },
  )
  for side, point in points {
    frame.text.add(both[side].drawing, left, tops[side])
    end = Point { x: left - gap / 2, y: tops[side] + figures.typography.figure.line_height() / 2 }
    frame.leaders.push([point, Point { ..point, x: frame.field.right }, end])
  }

  frame
}

fn Plot.fit_with_figures_above(self, room: Rect, figures: Figures, min_area: Int) -> Frame? {
  gap = figures.typography.gap()
  both = try figures.blocks(room.width() / 2 - gap)
  bottom = room.top + max(both[0].height, both[1].height)
  area = Rect { ..room, top: bottom + gap }
  var frame = try @frame_in(Limits { area, foot: area, min_area }, figures.typography)

  points = @key_points(frame.field)

  // Of two points in one category, the upper keeps the place above them, and the other's figure
  // moves inward. Otherwise a figure would seem to label the wrong point.
  var targets = points.map(point => point.x)
  if targets[0] == targets[1] {
    lower = if points[0].y > points[1].y { 0 } else { 1 }
    targets[lower] += if 2 * targets[lower] > room.left + room.right { -1 } else { 1 }
  }

  // A pointer mustn't cross the value labels, so the left figure has to reach the field.
  left_width = both[if targets[0] < targets[1] { 0 } else { 1 }].width
  low = max(room.left, frame.field.left - left_width)
  lefts = try spread(targets, both.map(block => block.width), 2 * gap, low, room.right)
  for side, point in points {
    frame.text.add(both[side].drawing, lefts[side], room.top)
    x = point.x.clamp(lefts[side], lefts[side] + both[side].width)
    frame.leaders.push([point, Point { x, y: bottom + gap / 3 }])
  }

  frame
}

// It's false only if no room inside these bounds can hold a ranking's names and bars. A long
// ranking has a step for each category, and this rules out most of them before any text is set.
pub fn Plot.might_fit(self, bounds: Rect, typography: Typography) -> Bool {
  band = @widest_ranked else return true
  widest = typography.small.least_width(@ranked_names[band], 2)
  load = Load {
    categories: @categories.size,
    series: @shown.size,
    max_lines: 1,
    has_names_above: false,
  }

  (widest * @categories.size <= bounds.width() and @bar_width(bounds) >= 2)
    or (widest <= bounds.width()
      and rows.fit(load, bounds.top, bounds.bottom, typography) is not none)
}

// Returns none if the labels don't fit, or leave too little of the room to read the data in, which
// needs at least `min_area`.
pub fn Plot.fit(
  self,
  room: Rect,
  figures: Figures,
  position: Position,
  min_area: Int,
  name_side: NameSide = :below,
) -> Frame? {
  if name_side is not :below {
    return @fit_sideways(room, figures, position, min_area, has_names_above: name_side is :above)
  }

  match position {
    :beside => @fit_with_figures_beside(room, figures, min_area)
    :above => @fit_with_figures_above(room, figures, min_area)
  }
}

fn Plot.bar(self, frame: Frame, series: Int, band: Int) -> Rect {
  field = frame.field
  if frame.rows is some(bands) { return @sideways_bar(field, bands, series, band) }

  (width, zero, tip) = (@bar_width(field), @y(field, 0), @point(field, series, band))
  Rect.at(tip.x - width / 2, min(tip.y, zero), width, (tip.y - zero).abs())
}

fn Plot.draw_bars(self, edit drawing: Drawing, frame: Frame) {
  for series in @shown {
    for band, category in @categories {
      bar = @bar(frame, series, band)
      color = @coloring.of_bar(series, category)
      drawing.marks.push(Mark { subject: :series(series), shape: :block(bar), color, category })
    }
  }
}

fn Plot.draw_lines(self, edit drawing: Drawing, field: Rect, em: Int) {
  // The key lines come last, to be on top.
  for series in @shown.sorted_by(index => @chart.is_key_series(index)) {
    points = List.filled_by(@categories.size, band => @point(field, series, band))
    drawing.paint(
      :series(series),
      if points is [only] { :dot(only, em / 4 + 1) } else { :line(points, em / 6 + 1, false) },
      @coloring.of_series(series),
    )
  }

  for side, point in @key_points(field) {
    drawing.paint(:key(side), :dot(point, em / 4 + 1), @chart.color(@chart.keys[side]))
  }
}

pub fn Plot.draw(self, edit drawing: Drawing, frame: Frame, typography: Typography) {
  field = frame.field
  hairline = typography.hairline()
  for tick in frame.ticks.filter(tick => tick != 0) + [0] {
    pieces: List<Rect> = if frame.rows is none {
      [Rect.at(field.left, @y(field, tick), field.width(), hairline)]
    } else {
      frame.around_names(Rect.at(@x(field, tick), field.top, hairline, field.height()))
    }

    for piece in pieces {
      drawing.paint(:guide, :block(piece), if tick == 0 { palette.axis } else { palette.grid })
    }
  }

  for end in frame.name_marks {
    mark = Rect.at(end.x - hairline / 2, field.bottom, hairline, end.y - field.bottom)
    drawing.paint(:guide, :block(mark), palette.muted)
  }

  match @chart.kind {
    :bars | :ranking(_) => @draw_bars(edit drawing, frame)
    :lines => @draw_lines(edit drawing, field, typography.body.size)
  }

  for side, leader in frame.leaders {
    drawing.paint(:guide, :line(leader, hairline, true), @chart.color(@chart.keys[side]))
  }

  drawing.add(frame.text, 0, 0)
}
