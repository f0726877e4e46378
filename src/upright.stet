// Fits lines or upright bars. The value axis is at the left, and the names are below the field.
part of plot

// How far apart the bars of one category start.
fn Plot.bar_pitch(self, field: Rect) -> Int {
  field.width() * 4 / 5 / @categories.size / @shown.size
}

fn Plot.bar_width(self, field: Rect) -> Int {
  pitch = @bar_pitch(field)
  pitch - pitch / 10
}

fn Plot.y(self, field: Rect, value: Int) -> Int {
  field.bottom - @range.offset(value, field.height())
}

// A point on a line, or the middle of a bar's tip.
fn Plot.point(self, field: Rect, series: Int, band: Int) -> Point {
  var x = axes.band_center(band, @categories.size, field)
  if @chart.kind is not :lines {
    (pitch, width) = (@bar_pitch(field), @bar_width(field))
    group_width = (@shown.size - 1) * pitch + width
    x += @slot(series) * pitch + width / 2 - group_width / 2
  }

  Point { x, y: @y(field, @value(series, band)) }
}

fn Plot.upright_bar(self, field: Rect, series: Int, band: Int) -> Rect {
  (width, zero, tip) = (@bar_width(field), @y(field, 0), @point(field, series, band))
  Rect.at(tip.x - width / 2, min(tip.y, zero), width, (tip.y - zero).abs())
}

// Whether a field is large enough to read lines or upright bars in.
fn Plot.is_readable(self, field: Rect, typography: Typography, min_area: Int) -> Bool {
  is_large_enough(field, typography, min_area) and (@chart.kind is :lines or @bar_width(field) >= 2)
}

fn Plot.value_ticks(self, field: Rect, typography: Typography) -> List<Int>? {
  @spaced_ticks(field.height(), typography.small.line_height() * 5 / 4)
}

// Ends a field above names that start at `top`, leaving room for their marks. If they reach under
// the value labels, the lowest of those has to end above them too. Returns none if too little is
// left.
fn Plot.field_above(
  self,
  field: Rect,
  top: Int,
  is_under_values: Bool,
  typography: Typography,
  min_area: Int,
) -> Rect? {
  var rest = Rect { ..field, bottom: top - max(typography.gap() * 2 / 3, 2) }
  while @is_readable(rest, typography, min_area) {
    ticks = try @value_ticks(rest, typography)
    lowest = ticks.first() else return rest
    overlap = @y(rest, lowest) + typography.small.line_height().ceil_div(2) - top
    if overlap <= 0 or not is_under_values { return rest }
    rest.bottom -= overlap
  }

  none
}

// The category names, and the field that's left above them.
data NameRow { names: List<Name>, top: Int, field: Rect }

// Takes room for the names from the bottom of an area, but no more than the field can spare.
fn Plot.name_row(self, leftover: Leftover, field: Rect, typography: Typography) -> NameRow? {
  Leftover { area, min_area, .. } = leftover
  font = typography.small
  values_right = field.left - typography.gap()
  may_thin = @detail.has_reached(:thin_ticks) and @chart.kind is not :ranking(_)
  var choices = List<NameRow>()
  for max_lines in [2, 1] {
    highest = area.bottom - max_lines * font.line_height()
    left = [area.left, values_right].first_where(
      x => @field_above(field, highest, x < values_right, typography, min_area) is not none
    ) else continue

    strip = Strip {
      texts: @names(),
      font,
      field,
      left,
      right: leftover.name_limit(highest, area.bottom),
      max_lines,
    }

    names = strip.names(@key_bands[0], may_thin) else continue
    top = area.bottom - font.line_height() * try names.map(name => name.lines.size).max()
    rest = @field_above(field, top, names[0].left() < values_right, typography, min_area)
      else panic("the names are inside the strip")
    choices.push(NameRow { names, top, field: rest })

    // Fewer lines can only show more names by reaching further.
    if strip.left == area.left and strip.right == leftover.far_right { break }
  }

  choices.max_by(row => row.names.size)
}

// Takes room for the axes' labels from the left and the bottom of an area.
fn Plot.upright_frame(self, leftover: Leftover, typography: Typography) -> Frame? {
  Leftover { area, min_area, .. } = leftover

  // A dot or a tick's label at the field's edge sticks out by half a line.
  var inner = area.grown(-typography.body.line_height().ceil_div(2))
  has_value_axis = not @detail.has_reached(:no_axes)
  if not has_value_axis and @chart.kind is not :ranking(_) {
    return if @is_readable(inner, typography, min_area) { Frame { field: inner } } else { none }
  }

  font = typography.small
  gap = typography.gap()
  if has_value_axis { inner.left = area.left + gap + try @widest_tick(font) }

  NameRow { names, top, field } = try @name_row(leftover, inner, typography)
  ticks = try @value_ticks(field, typography)

  var text = Drawing {}
  for name in names {
    text.labels += @name_labels(name.band, name.lines, font, top, width => name.center - width / 2)
  }

  for tick in ticks {
    y = @y(field, tick) - font.line_height() / 2
    text.labels.push(@tick_label(tick, font, width => Point { x: field.left - gap - width, y }))
  }

  var frame = Frame { field, ticks, text }
  if names.size < @categories.size {
    frame.name_marks = names.map(name => Point { x: name.center, y: top })
  }

  frame
}

fn Plot.key_points(self, field: Rect) -> List<Point> {
  [0, 1].map(side => @point(field, @chart.keys[side].series, @key_bands[side]))
}

// The plot stands beside the figures, which are at its right.
fn Plot.fit_upright_beside(self, room: Rect, figures: Figures, min_area: Int) -> Frame? {
  gap = figures.typography.gap()
  both = try figures.blocks(room.width() / 2)
  left = room.right - max(both[0].width, both[1].width)
  area = Rect { ..room, right: left - gap }

  // The figures can move up to the top of the room, to let a name reach under them.
  taken = [Rect { ..room, left, bottom: room.top + both[0].height + gap / 3 + both[1].height }]
  var frame = try @upright_frame(
    Leftover { area, min_area, far_right: room.right, taken },
    figures.typography,
  )

  // If a name reaches under the figures, they stay above the names.
  names = frame.text.labels.filter(label => label.role is :category_tick(_))
  is_under_figures = names.any(name => name.bounds().right > area.right)

  points = @key_points(frame.field)
  tops = try spread(
    points.map(point => point.y),
    both.map(block => block.height),
    gap / 3,
    room.top,
    if is_under_figures { names[0].at.y } else { room.bottom },
  )
  for side, point in points {
    frame.text.add(both[side].drawing, left, tops[side])
    end = Point { x: left - gap / 2, y: tops[side] + figures.typography.figure.line_height() / 2 }
    frame.leaders.push([point, Point { ..point, x: frame.field.right }, end])
  }

  frame
}

// The plot stands below the figures, which are side by side.
fn Plot.fit_upright_below(self, room: Rect, figures: Figures, min_area: Int) -> Frame? {
  gap = figures.typography.gap()
  both = try figures.blocks(room.width() / 2 - gap)
  bottom = room.top + max(both[0].height, both[1].height)
  area = Rect { ..room, top: bottom + gap }
  var frame =
    try @upright_frame(Leftover { area, min_area, far_right: room.right }, figures.typography)

  points = @key_points(frame.field)

  // Of two points in one category, the upper keeps the place above them, and the other's figure
  // moves inward. Otherwise a figure would seem to label the wrong point.
  var targets = points.map(point => point.x)
  if targets[0] == targets[1] {
    lower = if points[0].y > points[1].y { 0 } else { 1 }
    targets[lower] += if 2 * targets[lower] > room.left + room.right { -1 } else { 1 }
  }

  // A pointer mustn't cross the value labels, so the left figure has to reach the field.
  left_width = both[if targets[0] < targets[1] { 0 } else { 1 }].width
  low = max(room.left, frame.field.left - left_width)
  lefts = try spread(targets, both.map(block => block.width), 2 * gap, low, room.right)
  for side, point in points {
    frame.text.add(both[side].drawing, lefts[side], room.top)
    x = point.x.clamp(lefts[side], lefts[side] + both[side].width)
    frame.leaders.push([point, Point { x, y: bottom + gap / 3 }])
  }

  frame
}

fn Plot.fit_upright(
  self,
  room: Rect,
  figures: Figures,
  position: Position,
  min_area: Int,
) -> Frame? {
  match position {
    :beside => @fit_upright_beside(room, figures, min_area)
    :above => @fit_upright_below(room, figures, min_area)
  }
}
