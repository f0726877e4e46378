// The colors of an ad.
import colors { Color }

pub const paper = colors.rgb(255, 255, 255)
pub const ink = colors.rgb(24, 30, 42)
pub const muted = colors.rgb(92, 100, 114)
pub const axis = colors.rgb(150, 157, 168)
pub const grid = colors.rgb(228, 231, 236)

// A color that can be told from the paper.
pub type Visible = Color where contrast(it) >= 1.2

const series_colors = [
  colors.rgb(20, 96, 214),
  colors.rgb(222, 84, 24),
  colors.rgb(24, 150, 122),
  colors.rgb(146, 84, 200),
  colors.rgb(204, 152, 12),
  colors.rgb(210, 64, 134),
]

// The color of a series that the designer gave none. Later hues are a golden angle apart.
pub fn series_color(index: Int) -> Color {
  angle = F64(index) * 137.5.to_radians()
  series_colors.get(index) else colors.oklab(0.5, 0.09 * angle.cos(), 0.09 * angle.sin())
}

fn mix(color: Color, other: Color, percent: Int) -> Color {
  colors.rgb(
    mix_channel(color.red(), other.red(), percent),
    mix_channel(color.green(), other.green(), percent),
    mix_channel(color.blue(), other.blue(), percent),
  )
}

fn mix_channel(from: Int, to: Int, percent: Int) -> u8 { u8(from + (to - from) * percent / 100) }

// For data that isn't part of the key comparison.
pub fn faded(color: Color) -> Color { mix(color, paper, 50) }

// Whether a reader could take one color for the other, by their distance in Oklab.
pub fn are_confusable(one: Color, other: Color) -> Bool {
  (a, b) = (one.to_oklab(), other.to_oklab())
  ((a.0 - b.0).powi(2) + (a.1 - b.1).powi(2) + (a.2 - b.2).powi(2)).sqrt() <= 0.07
}

// WCAG's contrast ratio against white.
fn contrast(color: Color) -> F64 {
  light = [color.red(), color.green(), color.blue()].map(
    channel => colors.srgb_to_linear(F64(channel) / 255.0)
  )
  1.05 / (0.2126 * light[0] + 0.7152 * light[1] + 0.0722 * light[2] + 0.05)
}

// Darkens a pale color until text in it can be read on the paper.
pub fn legible(color: Color) -> Color {
  var darkened = color
  while contrast(darkened) < 4.5 { darkened = mix(darkened, ink, 10) }
  darkened
}

test "only pale colors are darkened" {
  expect legible(series_color(0)) == series_color(0)
  expect legible(paper).green() < 120
}

test "any series that's given no color can be seen" (index: u16) {
  expect Visible.of(series_color(index)) is not none
}

test "forty series have forty colors" {
  expect Set.of(List.filled_by(40, index => series_color(index).rgba)).size == 40
}
