// The key comparison as text, and as the two bars that stand in for a plot in a small ad.
import ./axes { ValueRange }
import ./blocks { Block }
import ./chart { Chart }
import ./geometry { Rect }
import ./palette
import ./typography { Typography }

// Where the key figures are, relative to the plot or to their bars. A sideways plot has just one
// of them `above`, and the other below.
pub type Position = beside | above

// Whether a caption is below its value, or follows it.
pub type Form = stacked | inline

// How to write the two key figures. Each is a value and its caption.
pub data Figures { chart: read Chart, labels: [Text], typography: Typography, form: Form }

fn Figures.value(self, side: Int, max_width: Int) -> Block? {
  font = @typography.figure
  minus_and_prefix = @chart.unit.minus_and_prefix()
  lines = try font.wrap(@labels[side], max_width, :outside_negatives(minus_and_prefix))
  color = palette.legible(@chart.color(@chart.keys[side]))
  blocks.of_lines(:key_value(side), @labels[side], lines, font, color)
}

// A caption breaks between the series and the category, unless that takes an extra line.
fn Figures.caption(self, side: Int, max_width: Int) -> Block? {
  key = @chart.keys[side]
  text = @chart.caption(key)
  font = @typography.body
  whole = try font.wrap(text, max_width)
  parts = @chart.caption_parts(key).filter_map(part => font.wrap(part, max_width))
  is_parted = parts is [series, category] and series.size + category.size <= whole.size
  lines = if is_parted { parts[0] + parts[1] } else { whole }
  blocks.of_lines(:key_caption(side), text, lines, font, palette.ink)
}

fn Figures.block(self, side: Int, max_width: Int) -> Block? {
  Typography { figure, body, .. } = @typography
  var block = try @value(side, max_width)
  (x, y) = match @form {
    :stacked => (0, block.height)
    :inline => (block.width + body.size / 2, figure.ascent() - body.ascent())
  }

  block.add(try @caption(side, max_width - x), x, y)
  block
}

pub fn Figures.blocks(self, max_width: Int) -> [Block; 2]? {
  [try @block(0, max_width), try @block(1, max_width)]
}

// The figures with no picture, beside each other or one above the other.
pub fn Figures.alone(self, position: Position, width: Int) -> Block? {
  both = try @blocks(width)
  match position {
    :beside => blocks.rows(both, 2 * @typography.gap(), width)
    :above => blocks.column(both, 0)
  }
}

// Both bars start from the same zero, and have the same scale.
fn Figures.bar(self, side: Int, width: Int) -> Block {
  range = ValueRange(@chart.keys.map(key => @chart.amount(key)))
  zero = range.offset(0, width)
  tip = range.offset(@chart.amount(@chart.keys[side]), width)
  height = @typography.figure.line_height()
  var block = Block { width, height }
  rect = Rect {
    left: min(zero, tip),
    top: height / 6,
    right: max(zero, tip),
    bottom: height - height / 6,
  }

  block.drawing.paint(:key(side), :block(rect), @chart.color(@chart.keys[side]))
  if zero > 0 {
    block.drawing.paint(:guide, :block(Rect.at(zero - 1, 0, 1, height)), palette.ink)
  }

  block
}

pub fn Figures.with_bars(self, position: Position, width: Int) -> Block? {
  var both = try @blocks(width)
  gap = @typography.gap()
  left = if position is :beside { max(both[0].width, both[1].width) + gap } else { 0 }
  if width - left < 3 * @typography.body.size { return none }

  for side, edit block in both {
    block.add(@bar(side, width - left), left, if position is :beside { 0 } else { block.height })
  }

  blocks.column(both, if position is :beside { gap / 4 } else { gap })
}
