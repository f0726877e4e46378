// The plot's two axes, and how their ticks are thinned.
import ./blocks { Block }
import ./drawing { Label }
import ./font { Font }
import ./geometry { Point }
import ./numbers { Amount }
import ./palette

// A range of values. It always includes zero, so that no size exaggerates a difference.
pub type Scale { low: Int, high: Int }
  claim @low <= 0 <= @high and @low < @high

pub fn Scale.new(values: [Amount]) -> Scale {
  low = min(values.min() else 0, 0)
  high = max(values.max() else 0, 0)
  Scale { low, high: if low == high { numbers.one } else { high } }
}

// How far a value is from the low end of an axis of this length.
pub fn Scale.offset(self, value: Int, length: Int) -> Int {
  (value - @low).mul_div(length, @high - @low, :half_up) else panic("the value is on the scale")
}

// The multiples of a round step, of which there are two to seven.
pub fn Scale.ticks(self) -> List<Int> {
  var power = 1
  loop {
    for step in [power, 2 * power, 5 * power] {
      first = @low / step
      count = @high / step - first + 1
      if count <= 7 { return List.filled_by(count, at => (first + at) * step) }
    }

    power *= 10
  }
}

// Keeps every nth tick, counting from zero, so that they're `spacing` apart. One tick alone says
// nothing, so that gives none.
pub fn Scale.spaced_ticks(self, length: Int, spacing: Int) -> List<Int>? {
  ticks = @ticks()
  step = ticks[1] - ticks[0]
  for stride in 1..ticks.size {
    if @offset(@low + stride * step, length) <= spacing { continue }
    kept = ticks.filter(tick => tick % (stride * step) == 0)
    if kept.size >= 2 { return kept }
  }

  none
}

// Each category has an equal band of the plot's width.
pub fn band_center(index: Int, count: Int, width: Int) -> Int {
  (2 * index + 1) * width / (2 * count)
}

// Labels every nth category, in one or two lines, or returns none if they would touch.
fn every_nth(names: [Text], anchor: Int, stride: Int, font: Font, width: Int) -> Block? {
  gap = font.size / 2
  var block = Block { width }, free_from = 0
  for count in 0..(names.size - anchor % stride).ceil_div(stride) {
    index = anchor % stride + count * stride
    lines = try font.wrap(names[index], width * stride / names.size - gap)
    if lines.size > 2 { return none }

    // A label at either end moves inward to stay below the plot.
    label_width = try lines.map(line => font.width(line)).max()
    left = (band_center(index, names.size, width) - label_width / 2).clamp(0, width - label_width)
    if left < free_from { return none }
    free_from = left + label_width + gap

    for row, text in lines {
      at = Point { x: left + (label_width - font.width(text)) / 2, y: row * font.line_height() }
      block.drawing.labels.push(Label {
        role: :category_tick(index),
        text,
        font,
        color: palette.muted,
        at,
      })
    }

    block.height = max(block.height, lines.size * font.line_height())
  }

  block
}

// Labels the categories, or if it `may_thin`, evenly spaced ones that include `anchor` and at least
// one other.
pub fn category_labels(
  names: [Text],
  anchor: Int,
  font: Font,
  width: Int,
  may_thin: Bool,
) -> Block? {
  widest_stride = if may_thin { max(anchor, names.size - 1 - anchor) } else { 1 }
  var stride = 1
  loop {
    if every_nth(names, anchor, stride, font, width) is some(block) { return block }
    if stride >= widest_stride { return none }
    stride = min(stride + 1 + stride / 12, widest_stride)
  }
}
