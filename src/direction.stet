// Which way a text is read.
import unicode

pub type Direction = left_to_right | right_to_left

// The blocks that Unicode keeps for Hebrew, Arabic and other such scripts.
pub fn is_right_to_left(c: Char) -> Bool {
  Int(c) is 0x590..=0x8ff | 0xfb1d..=0xfdff | 0xfe70..=0xfefe | 0x10800..=0x10fff
    | 0x1e800..=0x1efff
}

// A text runs the way that its first letter does.
pub fn of(text: Str) -> Direction {
  for c in text.chars {
    if unicode.is_letter(c) {
      return if is_right_to_left(c) { :right_to_left } else { :left_to_right }
    }
  }

  :left_to_right
}

test "only the first letter counts" {
  expect of(each("סקר Nielsen", "5. لندن", "“2026” ދިވެހި", "₪ \u{1e900}")) is :right_to_left
  expect of(each("Nielsen סקר", "٢٠٢٦ Nielsen", "売上 סקר", "2026.", "")) is :left_to_right
}
