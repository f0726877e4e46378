// Pieces of a layout that have been measured, but not yet placed.
import colors { Color }
import ./drawing { Drawing, Role }
import ./font { Breaks, Font }
import ./geometry { Point }

// Its drawing starts at the origin.
pub data Block { width: Int = 0, height: Int = 0, drawing: Drawing = Drawing {} }

// Adds another block, and grows to hold it.
pub fn Block.add(edit self, other: Block, x: Int, y: Int) {
  @drawing.add(other.drawing, x, y)
  @width = max(@width, x + other.width)
  @height = max(@height, y + other.height)
}

// For text that has none of the chart's numbers, since it doesn't keep a minus sign with its
// digits.
pub fn paragraph(role: Role, text: Str, font: Font, color: Color, max_width: Int) -> Block? {
  breaks: Breaks = if role.is_small_print() { :in_wide_words } else { :between_words }
  of_lines(role, text, try font.wrap(text, max_width, breaks), font, color)
}

// A paragraph whose text is already broken into lines.
pub fn of_lines(role: Role, text: Str, lines: [Text], font: Font, color: Color) -> Block {
  var width = 0
  for line in lines { width = max(width, font.width(line)) }
  labels = drawing.line_labels(role, text, lines, font, color)
  Block { width, height: lines.size * font.line_height(), drawing: Drawing { labels } }
}

pub fn column(blocks: [Block], gap: Int) -> Block {
  var whole = Block {}
  for at, block in blocks {
    whole.add(block, 0, if at == 0 { 0 } else { whole.height + gap })
  }

  whole
}

// Where blocks go when they're set side by side, with a new row whenever one is full.
pub fn row_positions(blocks: [Block], gap: Int, row_gap: Int, max_width: Int) -> List<Point> {
  var positions = List<Point>(), at = Point { x: 0, y: 0 }, bottom = 0
  for block in blocks {
    if at.x > 0 and at.x + block.width > max_width { at = Point { x: 0, y: bottom + row_gap } }
    positions.push(at)
    bottom = max(bottom, at.y + block.height)
    at.x += block.width + gap
  }

  positions
}

pub fn rows(blocks: [Block], gap: Int, max_width: Int) -> Block {
  var whole = Block {}
  for index, at in row_positions(blocks, gap, 0, max_width) { whole.add(blocks[index], at.x, at.y) }
  whole
}

test "blocks stack up, or fill rows" {
  three = List.filled(3, Block { width: 30, height: 10 })
  expect column(three, 2) == Block { width: 30, height: 34 }
  expect rows(three, 5, 65) == Block { width: 65, height: 20 }
  expect rows(three, 5, 64) == Block { width: 30, height: 30 }
}
