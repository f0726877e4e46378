// Tries the arrangements of title, legend and plot at one level of detail, and keeps the best.
import ./axes { NameSide }
import ./blocks { Block, paragraph }
import ./chart { Chart }
import ./detail { Detail }
import ./drawing { Drawing }
import ./figures { Figures, Form, Position }
import ./legend
import ./palette
import ./plot { Frame, Plot }
import ./space { Edge, NoRoom, Space }
import ./typography { Typography }

// Where the headline goes. A column takes this percentage of the width. The footer, which is the
// notes and the source, is at the bottom of that column or runs below it and the plot.
pub type Title = top | column_with_footer(Int) | column_over_footer(Int) | absent

pub const widest_column = 64

pub data Arrangement { title: Title, legend: Edge?, figures: Position, form: Form }
pub data Layout { arrangement: Arrangement, typography: Typography, drawing: Drawing }

// What's to be shown, which is the same for every arrangement.
data Content { chart: read Chart, detail: Detail, key_labels: [Text; 2], plot: Plot }

// A layout whose plot, if it has one, isn't drawn yet.
data Candidate { layout: Layout, frame: Frame?, merit: F64 }

fn arrangements(has_legend: Bool) -> List<Arrangement> {
  var titles: List<Title> = [:top]
  for percent in [25, 33, 42, 52, widest_column] {
    titles.push(:column_with_footer(percent))
    titles.push(:column_over_footer(percent))
  }

  legends: List<Edge?> = if has_legend { [:top, :bottom, :right] } else { [none] }
  var all = List<Arrangement>()
  for title in titles {
    for legend in legends {
      for figures in Position.all {
        for form in Form.all { all.push(Arrangement { title, legend, figures, form }) }
      }
    }
  }

  all
}

fn Content.new(chart: Chart, detail: Detail) -> Content {
  Content {
    chart,
    detail,
    key_labels: chart.key_labels(detail.number_style()),
    plot: Plot(chart, detail),
  }
}

fn Content.headline(self, typography: Typography, max_width: Int) -> Block? {
  short = @chart.short_headline else @chart.headline
  text = if @detail.has_reached(:short_headline) { short } else { @chart.headline }
  font = typography.headline
  paragraph(:headline, text, font, palette.ink, try font.balanced_width(text, max_width))
}

fn Content.footer(self, typography: Typography, max_width: Int) -> Block? {
  var parts = List<Block>()
  for index, note in @chart.notes[..@detail.notes_kept] {
    parts.push(try paragraph(:note(index), note, typography.small, palette.muted, max_width))
  }

  parts.push(try paragraph(:source, @chart.source, typography.small, palette.muted, max_width))
  blocks.column(parts, 0)
}

// Draws the headline and the footer, and returns the space that they leave.
fn Content.place_text(
  self,
  edit drawing: Drawing,
  take whole: Space,
  title: Title,
  typography: Typography,
) -> Space {
  gap = typography.gap()
  var space = whole, beside: Space? = none
  if title is :column_with_footer(percent) { (space, beside) = space.split(percent, 2 * gap) }
  space.place(edit drawing, :bottom, gap, width => @footer(typography, width))

  if title is :column_over_footer(percent) { (space, beside) = space.split(percent, 2 * gap) }
  if not @detail.has_reached(:no_headline) {
    space.place(edit drawing, :top, gap, width => @headline(typography, width))
  }

  beside else space
}

// How much an arrangement is liked, apart from what fits in it. A column is partly empty, and the
// other choices are only there to save room, so each is used where it's clearly better.
fn Arrangement.appeal(self) -> F64 {
  title = if @title is :top { 1.0 } else { 0.75 }
  legend = if @legend is some(:bottom | :right) { 0.92 } else { 1.0 }
  form = if @form is :inline { 0.92 } else { 1.0 }
  title * legend * form
}

// Large text is worth having, but not at any cost to the picture.
fn text_merit(typography: Typography) -> F64 {
  F64(typography.headline.size).pow(0.6) * F64(typography.body.size)
}

// A plot gains little from being a long strip, and its pointers are clearest when they don't run
// along the same line.
fn plot_merit(chart: Chart, frame: Frame, figures: Position, name_side: NameSide) -> F64 {
  (width, height) = (frame.field.width(), frame.data_room().height())
  is_sideways = name_side is not :below
  useful_area =
    min(width, 6 * height) * min(height, if is_sideways { 6 * width } else { 3 * width / 2 })
  are_pointers_clear =
    (figures is :beside) == (is_sideways or chart.keys[0].category == chart.keys[1].category)

  // A ranking shouldn't lightly lose ticks that it could keep by running the other way.
  tick_merit = if chart.kind is :ranking(_) { F64(max(frame.ticks.size, 1)).sqrt() } else { 1.0 }
  F64(useful_area).sqrt() * tick_merit * if are_pointers_clear { 1.3 } else { 1.0 }
}

fn Content.attempt(
  self,
  whole: Space,
  arrangement: Arrangement,
  typography: Typography,
) -> Candidate {
  has_plot = not @detail.has_reached(:two_bars)
  if has_plot and not @plot.might_fit(whole.extent(), typography) { fail NoRoom {} }

  var layout = Layout { arrangement, typography, drawing: Drawing {} }
  var space = @place_text(edit layout.drawing, whole, arrangement.title, typography)
  if arrangement.legend is some(edge) {
    gap = if edge is :right { 2 * typography.gap() } else { typography.gap() }
    space.place(edit layout.drawing, edge, gap, width => {
      entries = try legend.entries(@chart, @plot.coloring, typography, width)
      if edge is :right {
        blocks.column(entries, 0)
      } else {
        blocks.rows(entries, 2 * typography.gap(), width)
      }
    })
  }

  room = space.largest()
  figures = Figures { chart: @chart, labels: @key_labels, typography, form: arrangement.form }
  if has_plot {
    // Rather than squeeze the data into a corner, it's time to give something up.
    min_area = whole.largest().area().ceil_div(7)
    options = @chart.name_sides().filter_map(side => {
      fitted = try @plot.fit(room, figures, arrangement.figures, min_area, side)
      (fitted, plot_merit(@chart, fitted, arrangement.figures, side))
    })

    (frame, merit) = options.max_by(option => option.1) else fail NoRoom {}
    return Candidate { layout, frame, merit: text_merit(typography) * merit }
  }

  has_bars = not @detail.has_reached(:no_plot)
  used = space.center(edit layout.drawing, width => {
    if has_bars {
      figures.with_bars(arrangement.figures, width)
    } else {
      figures.alone(arrangement.figures, width)
    }
  })

  Candidate { layout, frame: none, merit: text_merit(typography) * F64(used.area()).pow(0.2) }
}

fn Content.candidates(
  self,
  space: Space,
  tried: [Arrangement],
  choices: [Typography],
) -> List<Candidate> {
  claim result.is_empty() == every arrangement in tried {
    every typography in choices { @attempt(space, arrangement, typography) fails NoRoom {} }
  }

  var candidates = List<Candidate>()
  for at, arrangement in tried {
    for index, typography in choices {
      invariant candidates.is_empty()
        == ((every earlier in 0..at {
          every choice in choices { @attempt(space, tried[earlier], choice) fails NoRoom {} }
        })
          and every earlier in 0..index {
            @attempt(space, arrangement, choices[earlier]) fails NoRoom {}
          })

      candidates.push(@attempt(space, arrangement, typography) catch NoRoom {} { continue })
    }
  }

  candidates
}

// Returns none if no arrangement fits, with any of these sizes of text.
pub fn try_arrangements(
  chart: Chart,
  detail: Detail,
  space: Space,
  choices: [Typography],
) -> Layout? {
  claim (result is none) == every arrangement in arrangements(legend.is_shown(chart, detail)) {
    every typography in choices {
      Content(chart, detail).attempt(space, arrangement, typography) fails NoRoom {}
    }
  }

  content = Content(chart, detail)
  candidates = content.candidates(space, arrangements(legend.is_shown(chart, detail)), choices)
  winner =
    try candidates.max_by(candidate => candidate.merit * candidate.layout.arrangement.appeal())
  var layout = winner.layout
  if winner.frame is some(frame) {
    content.plot.draw(edit layout.drawing, frame, layout.typography)
  }

  layout
}
