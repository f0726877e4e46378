// Pieces of a layout that have been measured, but not yet placed.
import colors { Color }
import ./drawing { Drawing, Label, Role }
import ./font { Font }
import ./geometry { Point }

// Its drawing starts at the origin.
pub data Block { width: Int = 0, height: Int = 0, drawing: Drawing = Drawing {} }

// Adds another block, and grows to hold it.
pub fn Block.add(edit self, other: Block, x: Int, y: Int) {
  @drawing.add(other.drawing, x, y)
  @width = max(@width, x + other.width)
  @height = max(@height, y + other.height)
}

pub fn paragraph(role: Role, text: Str, font: Font, color: Color, max_width: Int) -> Block? {
  var block = Block {}
  for line in try font.wrap(text, max_width) {
    block.drawing.labels.push(Label {
      role,
      text: line,
      font,
      color,
      at: Point { x: 0, y: block.height },
    })

    block.width = max(block.width, font.width(line))
    block.height += font.line_height()
  }

  block
}

pub fn column(blocks: [Block], gap: Int) -> Block {
  var whole = Block {}
  for at, block in blocks {
    whole.add(block, 0, if at == 0 { 0 } else { whole.height + gap })
  }

  whole
}

// Sets blocks side by side, and starts a new row whenever one is full.
pub fn rows(blocks: [Block], gap: Int, max_width: Int) -> Block {
  var whole = Block {}, x = 0, y = 0
  for block in blocks {
    if x + block.width > max_width {
      x = 0
      y = whole.height
    }

    whole.add(block, x, y)
    x += block.width + gap
  }

  whole
}

test "blocks stack up, or fill rows" {
  three = List.filled(3, Block { width: 30, height: 10 })
  expect column(three, 2) == Block { width: 30, height: 34 }
  expect rows(three, 5, 65) == Block { width: 65, height: 20 }
  expect rows(three, 5, 64) == Block { width: 30, height: 30 }
}
