// Helpers that fit and draw a plot by itself, without the rest of an ad.
import ./axes { NameSide }
import ./chart { Chart }
import ./detail { Detail, Stage }
import ./drawing { Drawing }
import ./figures { Figures, Form, Position }
import ./geometry { Rect }
import ./plot { Plot }
import ./samples
import ./typography { Typography }

pub data Picture { chart: Chart, room: Rect, field: Rect, side: NameSide, drawing: Drawing }

// Returns none if it doesn't fit.
pub fn fit(
  chart: Chart,
  step: Detail,
  room: Rect,
  side: NameSide,
  position: Position,
  typography: Typography,
  form: Form = :stacked,
) -> Picture? {
  figures = Figures { chart, labels: chart.key_labels(step.number_style()), typography, form }
  plot = Plot(chart, step)
  frame = try plot.fit(room, figures, position, min_area: 0, name_side: side)
  var drawing = Drawing {}
  plot.draw(edit drawing, frame, typography)
  Picture { chart, room, field: frame.field, side, drawing }
}

// Lines or upright bars in a room that's 400 px wide, with all text at 10 px.
pub fn upright(chart: Chart, stage: Stage, height: Int, position: Position = :beside) -> Drawing? {
  room = Rect.at(0, 0, 400, height)
  fit(chart, samples.step_at(stage), room, :below, position, Typography(10, 100, 10))?.drawing
}
