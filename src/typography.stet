// The sizes of text that a layout may try. None of them is below the ad's minimum.
import ./font { Font }
import ./geometry { Rect }

pub data Typography {
  headline: Font,
  figure: Font,  // The key values.
  body: Font,    // Their captions, and the legend.
  small: Font,   // Ticks, notes and the source.
}

// The usual space between two things.
pub fn Typography.gap(self) -> Int { @body.size / 2 + 1 }

// The thickness of a rule or a pointer.
pub fn Typography.hairline(self) -> Int { @body.size / 20 + 1 }

pub fn Typography.new(body: Int, headline_percent: Int, min_text: Int) -> Typography {
  require body >= min_text >= 0, headline_percent >= 100
  claim result.headline.size >= min_text and result.figure.size >= min_text
  claim result.body.size >= min_text and result.small.size >= min_text

  Typography {
    headline: Font { size: body * headline_percent / 100, is_bold: true },
    figure: Font { size: body + body * (headline_percent - 100) / 200, is_bold: true },
    body: Font { size: body },
    small: Font { size: max(body * 85 / 100, min_text) },
  }
}

fn natural_body(room: Rect, min_text: Int) -> Int { max(room.area().isqrt() / 40 + 4, min_text) }

// The choices that look right in a room of this size.
pub fn natural(room: Rect, min_text: Int) -> List<Typography> {
  [220, 190, 160, 140].map(percent => Typography(natural_body(room, min_text), percent, min_text))
}

// Smaller choices, which end with all text at the minimum.
pub fn shrunken(room: Rect, min_text: Int) -> List<Typography> {
  var choices = List<Typography>(), body = natural_body(room, min_text)
  while body > min_text {
    body = max(body * 4 / 5, min_text)
    for percent in [200, 140] { choices.push(Typography(body, percent, min_text)) }
  }

  choices + [120, 100].map(percent => Typography(min_text, percent, min_text))
}

test "text can shrink all the way to the minimum" {
  side = each(20, 300, 4000)
  smallest = shrunken(Rect.at(0, 0, side, side), 11).last()
  expect smallest?.headline.size == 11 and smallest?.small.size == 11
}
