// A ranking whose bars run sideways. The best is at the top, and the value axis is at the bottom.
part of plot

fn Plot.x(self, field: Rect, value: Int) -> Int { field.left + @range.offset(value, field.width()) }

fn Plot.sideways_bar(self, field: Rect, bands: Rows, series: Int, band: Int) -> Rect {
  (zero, tip) = (@x(field, 0), @x(field, @value(series, band)))
  Rect.at(min(zero, tip), bands.bar_top(band, @slot(series)), (tip - zero).abs(), bands.thickness)
}

// The middle of a key bar's thickness.
fn Plot.key_level(self, bands: Rows, side: Int) -> Int {
  bands.bar_top(@key_bands[side], @slot(@chart.keys[side].series)) + bands.thickness / 2
}

fn Plot.key_tip(self, field: Rect, bands: Rows, side: Int) -> Point {
  Point { x: @x(field, @chart.amount(@chart.keys[side])), y: @key_level(bands, side) }
}

// The rows get all of an area's height that the value labels don't need.
fn Plot.rows_in(self, area: Rect, load: Load, typography: Typography) -> Rows? {
  axis_height = if @detail.has_reached(:no_axes) {
    0
  } else {
    typography.small.line_height() + typography.gap() / 3
  }

  rows.fit(load, area.top, area.bottom - axis_height, typography)
}

// Puts the value labels along the bottom of an area. The field starts at `left`, and is narrowed
// until the labels at its ends are inside the area.
fn Plot.frame_over_ticks(
  self,
  leftover: Leftover,
  left: Int,
  bands: Rows,
  typography: Typography,
) -> Frame? {
  Leftover { area, min_area, .. } = leftover
  font = typography.small
  spacing = font.size / 2 + try @widest_tick(font)
  var field = Rect { left, top: bands.top, right: area.right, bottom: bands.bottom }
  while is_large_enough(Frame { field, rows: bands }.data_room(), typography, min_area) {
    ticks = try @spaced_ticks(field.width(), spacing)
    y = area.bottom - font.line_height()
    labels = ticks.map(tick => @tick_label(tick, font, width => Point {
      x: @x(field, tick) - width / 2,
      y,
    }))

    var reach = area
    for label in labels { reach = reach.union(label.bounds()) }
    if reach == area {
      return Frame { field, rows: bands, ticks, text: Drawing { labels } }
    }

    field.left += area.left - reach.left
    field.right -= reach.right - area.right
  }

  none
}

// The names are set flush right, so that a short one isn't far from its bars.
fn Plot.frame_with_names_left(
  self,
  leftover: Leftover,
  bands: Rows,
  typography: Typography,
) -> Frame? {
  font = typography.small
  width = try @names().map(name => font.least_width(name, bands.load.max_lines)).max()
  right = leftover.area.left + width
  var frame = try @frame_over_ticks(leftover, right + typography.gap(), bands, typography)
  for band, name in @names() {
    lines =
      font.wrap_measured(name, width, bands.load.max_lines) else panic("its least width is enough")
    top = bands.name_top(band, lines.size * font.line_height())
    frame.text.labels += @name_labels(band, lines, font, top, length => right - length)
  }

  frame
}

// Each name reaches the zero line, where its bars start, and runs along the longer side of it.
fn Plot.frame_with_names_above(
  self,
  leftover: Leftover,
  bands: Rows,
  typography: Typography,
) -> Frame? {
  font = typography.small
  left = leftover.area.left

  // A pointer that starts at the field's edge sticks out by half its thickness.
  var frame =
    try @frame_over_ticks(leftover, left + typography.hairline().ceil_div(2), bands, typography)
  zero = @x(frame.field, 0)
  var wrapped = List<(List<Text>, Int)>(), start = zero, end = zero
  for band, name in @names() {
    height = bands.load.max_lines * font.line_height()
    top = bands.name_top(band, height)
    right = leftover.name_limit(top, top + height)
    lines = try font.wrap_measured(name, right - left, bands.load.max_lines)
    width = try lines.map(line => font.width(line)).max()
    wrapped.push((lines, width))
    start = min(start, right - width)
    end = max(end, left + width)
  }

  // The names line up with each other, as far as they can while each reaches zero.
  runs_right = 2 * zero <= frame.field.left + frame.field.right
  end = min(end, leftover.area.right)
  for band, (lines, width) in wrapped {
    top = bands.name_top(band, lines.size * font.line_height())
    frame.text.labels += @name_labels(band, lines, font, top, length => {
      if runs_right {
        max(start, zero - width)
      } else {
        end.clamp(left + width, zero + width) - length
      }
    })
  }

  frame
}

fn Plot.frame_with_names(self, leftover: Leftover, bands: Rows, typography: Typography) -> Frame? {
  if bands.load.name_side is :above {
    @frame_with_names_above(leftover, bands, typography)
  } else {
    @frame_with_names_left(leftover, bands, typography)
  }
}

// Each key value is level with its bar, if the other leaves it room.
fn Plot.frame_beside(
  self,
  room: Rect,
  bands: Rows,
  both: [Block; 2],
  typography: Typography,
  min_area: Int,
) -> Frame? {
  gap = typography.gap()
  left = room.right - max(both[0].width, both[1].width)
  half_line = typography.figure.line_height() / 2
  tops = try spread(
    [0, 1].map(side => @key_level(bands, side) - half_line + both[side].height / 2),
    both.map(block => block.height),
    gap / 3,
    room.top,
    room.bottom,
  )

  // A pointer only turns between this area and the figures, where there's no text.
  area = Rect { ..room, right: left - 2 * gap }
  taken = [0, 1].map(side => {
    figure = Rect.at(left, tops[side], both[side].width, both[side].height)
    figure.union(Rect.at(area.right, @key_level(bands, side), 0, 0)).grown(gap)
  })

  var frame = try @frame_with_names(
    Leftover { area, min_area, far_right: room.right, taken },
    bands,
    typography,
  )
  for side, block in both {
    frame.text.add(block.drawing, left, tops[side])
    tip = @key_tip(frame.field, bands, side)
    y = tip.y.clamp(tops[side] + half_line, tops[side] + block.height - half_line)
    turn = Point { ..tip, x: area.right + gap.ceil_div(2) }
    frame.leaders.push([tip, turn, Point { x: left - gap.ceil_div(2), y }])
  }

  frame
}

fn Plot.fit_sideways_beside(
  self,
  room: Rect,
  load: Load,
  figures: Figures,
  min_area: Int,
) -> Frame? {
  bands = try @rows_in(room, load, figures.typography)

  // Narrow figures leave longer bars, but a caption shouldn't have a line for each word unless it
  // must.
  half = room.width() / 2
  usual = min(max(room.width() * 3 / 10, 6 * figures.typography.body.size), half)
  widths: List<Int> = if figures.form is :inline { [half] } else { [usual, room.width() / 5, half] }
  for width in widths {
    both = figures.blocks(width) else continue
    if @frame_beside(room, bands, both, figures.typography, min_area) is some(frame) {
      return frame
    }
  }

  none
}

// Only the upper bar's figure goes above the plot, and the other goes below. So their pointers can
// share a lane at the right, without crossing each other or a name.
fn Plot.fit_sideways_between(
  self,
  room: Rect,
  load: Load,
  figures: Figures,
  min_area: Int,
) -> Frame? {
  typography = figures.typography
  gap = typography.gap()
  both = try figures.blocks(room.width() - 2 * gap)
  ranks = [0, 1].map(side => (@key_bands[side], @slot(@chart.keys[side].series)))
  upper = if ranks[0] <= ranks[1] { 0 } else { 1 }
  area = Rect {
    left: room.left,
    top: room.top + both[upper].height + gap,
    right: room.right - 2 * gap,
    bottom: room.bottom - both[1 - upper].height - gap,
  }

  bands = try @rows_in(area, load, typography)
  var frame =
    try @frame_with_names(Leftover { area, min_area, far_right: area.right }, bands, typography)
  lane = room.right - gap.ceil_div(2)
  for side, block in both {
    top = if side == upper { room.top } else { area.bottom + gap }
    frame.text.add(block.drawing, room.left, top)

    first_line = block.drawing.labels.filter(label => label.at.y < typography.figure.line_height())
    end = Point {
      x: room.left + gap.ceil_div(2) + try first_line.map(label => label.bounds().right).max(),
      y: top + typography.figure.line_height() / 2,
    }

    tip = @key_tip(frame.field, bands, side)
    frame.leaders.push([tip, Point { ..tip, x: lane }, Point { ..end, x: lane }, end])
  }

  frame
}

fn Plot.fit_sideways(
  self,
  room: Rect,
  figures: Figures,
  position: Position,
  min_area: Int,
  name_side: SidewaysNameSide,
) -> Frame? {
  // Names take two lines where that's worth it for longer bars, or where they don't fit on one.
  widest = try @names().map(name => figures.typography.small.least_width(name, 1)).max()
  for max_lines in if name_side is :left and widest > room.width() / 4 { [2, 1] } else { [1, 2] } {
    load = Load { categories: @categories.size, series: @shown.size, max_lines, name_side }
    found = match position {
      :beside => @fit_sideways_beside(room, load, figures, min_area)
      :above => @fit_sideways_between(room, load, figures, min_area)
    }

    if found is not none { return found }
  }

  none
}
