// Draws a plot in the frame that was fitted for it, whether that's upright or sideways.
part of plot

// A rule down the field, in pieces that leave out the names in its way.
fn Frame.around_names(self, rule: Rect) -> List<Rect> {
  var pieces = List<Rect>(), rest = rule
  for label in @text.labels {
    if label.role is not :category_tick(_) or not label.bounds().overlaps(rule) { continue }
    pieces.push(Rect { ..rest, bottom: label.at.y })
    rest.top = label.bounds().bottom
  }

  (pieces + [rest]).filter(piece => piece.height() > 0)
}

fn Plot.bar(self, frame: Frame, series: Int, band: Int) -> Rect {
  if frame.rows is some(bands) {
    @sideways_bar(frame.field, bands, series, band)
  } else {
    @upright_bar(frame.field, series, band)
  }
}

fn Plot.draw_bars(self, edit drawing: Drawing, frame: Frame) {
  for series in @shown {
    for band, category in @categories {
      bar = @bar(frame, series, band)
      color = @coloring.of_bar(series, category)
      drawing.marks.push(Mark { subject: :series(series), shape: :block(bar), color, category })
    }
  }
}

fn Plot.draw_lines(self, edit drawing: Drawing, field: Rect, em: Int) {
  // The key lines come last, to be on top.
  for series in @shown.sorted_by(index => @chart.is_key_series(index)) {
    points = List.filled_by(@categories.size, band => @point(field, series, band))
    drawing.paint(
      :series(series),
      if points is [only] { :dot(only, em / 4 + 1) } else { :line(points, em / 6 + 1, false) },
      @coloring.of_series(series),
    )
  }

  for side, point in @key_points(field) {
    drawing.paint(:key(side), :dot(point, em / 4 + 1), @chart.color(@chart.keys[side]))
  }
}

pub fn Plot.draw(self, edit drawing: Drawing, frame: Frame, typography: Typography) {
  field = frame.field
  hairline = typography.hairline()
  for tick in frame.ticks.filter(tick => tick != 0) + [0] {
    pieces: List<Rect> = if frame.rows is none {
      [Rect.at(field.left, @y(field, tick), field.width(), hairline)]
    } else {
      frame.around_names(Rect.at(@x(field, tick), field.top, hairline, field.height()))
    }

    for piece in pieces {
      drawing.paint(:guide, :block(piece), if tick == 0 { palette.axis } else { palette.grid })
    }
  }

  for end in frame.name_marks {
    mark = Rect.at(end.x - hairline / 2, field.bottom, hairline, end.y - field.bottom)
    drawing.paint(:guide, :block(mark), palette.muted)
  }

  match @chart.kind {
    :bars | :ranking(_) => @draw_bars(edit drawing, frame)
    :lines => @draw_lines(edit drawing, field, typography.body.size)
  }

  for side, leader in frame.leaders {
    drawing.paint(:guide, :line(leader, hairline, true), @chart.color(@chart.keys[side]))
  }

  drawing.add(frame.text, 0, 0)
}
