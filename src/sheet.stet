// The contact sheet: a preview of each size, with its reserved areas and all that it gave up.
import colors { Color }
import ./blocks { Block }
import ./chart { AdSize, Chart }
import ./font { Breaks, Font }
import ./geometry { Rect }
import ./palette
import ./report { Entry }
import ./svg { Inset }

const row_width = 1800
const gutter = 40
const min_card_width = 300
const max_preview_width = 970
const max_preview_height = 600
const scaled_preview_width = 570

const title_font = Font { size: 30, is_bold: true }
const heading_font = Font { size: 16, is_bold: true }
const body_font = Font { size: 14 }

const alarm = colors.rgb(190, 28, 28)
const refused_fill = colors.rgb(250, 216, 216)
const reserved_fill = colors.rgb(222, 214, 240)

// A word that's too wide makes the block wider, since nothing may be left off the sheet.
fn text_block(
  text: Str,
  font: Font,
  color: Color,
  width: Int,
  breaks: Breaks = :between_words,
) -> Block {
  var allowed = width
  loop {
    if font.wrap(text, allowed, breaks) is some(lines) {
      return blocks.of_lines(:sheet_text, text, lines, font, color)
    }

    allowed *= 2
  }
}

// A small ad is shown at its real size, and a large one is scaled down.
fn preview_scale(size: AdSize) -> F64 {
  if size.width <= max_preview_width and size.height <= max_preview_height { return 1.0 }
  min(F64(scaled_preview_width) / F64(size.width), F64(max_preview_height) / F64(size.height))
}

fn scaled(length: Int, size: AdSize) -> Int {
  (F64(length) * preview_scale(size)).round().to_int() else panic("a scale is at most 1")
}

fn in_preview(rect: Rect, size: AdSize) -> Rect {
  Rect.at(
    scaled(rect.left, size),
    scaled(rect.top, size),
    scaled(rect.width(), size),
    scaled(rect.height(), size),
  )
}

// What's drawn over an ad: a border, and a patch for each logo.
fn overlay(entry: Entry) -> Block {
  (width, height) = (scaled(entry.size.width, entry.size), scaled(entry.size.height, entry.size))
  var block = Block { width, height }
  if entry.is_refused() {
    block.drawing.paint(:guide, :block(Rect.at(0, 0, width, height)), refused_fill)
  }

  for area in entry.size.reserved {
    block.drawing.paint(:guide, :block(in_preview(area, entry.size)), reserved_fill)
  }

  for y in [-1, height] {
    block.drawing.paint(:guide, :block(Rect.at(-1, y, width + 2, 1)), palette.axis)
  }

  for x in [-1, width] {
    block.drawing.paint(:guide, :block(Rect.at(x, 0, 1, height)), palette.axis)
  }

  block
}

fn card(chart: Chart, entry: Entry) -> Block {
  preview = overlay(entry)
  width = max(preview.width, min_card_width)
  is_scaled = preview_scale(entry.size) < 1.0
  heading = if is_scaled { "{entry.heading()} (scaled down)" } else { entry.heading() }
  var lines: List<Block> = [
    text_block(heading, heading_font, palette.ink, width),
    text_block(
      entry.verdict(),
      body_font,
      if entry.is_refused() { alarm } else { palette.muted },
      width,
    ),
  ]

  minus_and_prefix = chart.unit.minus_and_prefix()
  for loss in entry.losses(chart) {
    var item = text_block("•", body_font, palette.muted, width)
    words = text_block(
      loss,
      body_font,
      palette.ink,
      width - body_font.size,
      :outside_negatives(minus_and_prefix),
    )
    item.add(words, body_font.size, 0)
    lines.push(item)
  }

  var whole = Block { width }
  whole.add(blocks.column([preview, blocks.column(lines, 3)], 12), 0, 0)
  whole
}

pub fn draw(chart: Chart, entries: [Entry]) -> Text {
  summary = "{report.tally(entries)}. Lilac areas are reserved for logos, and are blank in the ads."
  var page = Block {}
  page.add(text_block(chart.headline, title_font, palette.ink, row_width), gutter, gutter)
  page.add(text_block(summary, body_font, palette.muted, row_width), gutter, page.height + 6)

  cards = entries.map(entry => card(chart, entry))
  top = page.height + gutter
  var insets = List<Inset>()
  for index, corner in blocks.row_positions(cards, gutter, gutter, row_width) {
    at = corner.moved(gutter, top)
    page.add(cards[index], at.x, at.y)
    if entries[index].outcome is :made(composition) {
      size = composition.ad.size
      insets.push(Inset {
        ad: composition.ad,
        place: Rect.at(at.x, at.y, scaled(size.width, size), scaled(size.height, size)),
      })
    }
  }

  svg.sheet_file(page.width + gutter, page.height + gutter, insets, page.drawing)
}
