import unicode

const ten = Font { size: 10 }

fn wrapped(text: Str, width: Int) -> Text? { (try ten.wrap(text, width)).join("|") }

table Word | text: Str {
  short    | "a"
  long     | "extraordinary"
  accented | "café"
  japanese | "売上高、前年比"
}

test "text is measured by its letters and its weight" {
  expect Font { size: 1000 }.width("Wi") == 944 + 222
  expect Font { size: 1000, is_bold: true }.width("Wi") == 944 + 278
  expect ten.width("Crème") == ten.width("Creme")
  expect ten.width("売上") == 20
}

test "lines break between words, or between Japanese letters" {
  expect wrapped("one two three", 40) == "one two|three"
  expect wrapped("売上高、前年比", 30) == "売上|高、前|年比"
  expect wrapped("one extraordinary", 40) is none
}

test "balanced lines leave no word alone" {
  text = "one two three four five"
  expect wrapped(text, 90) == "one two three four|five"
  expect wrapped(text, ten.balanced_width(text, 90) else 0) == "one two three|four five"
}

test "wrapping keeps every letter, within the width" (first: Word, rest: List<Word>, width: u8) {
  text = ([first] + rest).map(word => word.text).join(" ")
  lines = ten.wrap(text, width) else {
    expect width < ten.width("extraordinary")
    return
  }

  expect lines.all(line => 0 < ten.width(line) <= width)
  expect lines.join("").replace(" ", "") == text.replace(" ", "")
}

test "lines break at the same places in any spelling" {
  parts = [
    "か",
    "\u{fa19}",
    "\u{3099}",
    "\u{301}",
    "\u{e0100}",
    "\u{1112}",
    "\u{1161}",
    "\u{11ab}",
    "하",
  ]
  text = "{each(parts)}{each(parts)}{each(parts)}売上"
  for width in 1..50 {
    expect wrapped(text, width).map(lines => unicode.nfc(lines))
      == wrapped(unicode.nfc(text), width)
  }
}

test "the least width is just enough" {
  text = each("May", "Yorkshire and the Humber", "Île de France", "東京都の売上")
  font = Font { size: each(1, 10, 37) }
  max_lines = each(1, 2)
  width = font.least_width(Measured(text), max_lines)
  expect font.wrap(text, width) is some(lines) and lines.size <= max_lines
  if font.wrap(text, width - 1) is some(more) { expect more.size > max_lines }
}

test "a lead never stands alone on a line" {
  font = Font { size: 10 }
  (words, narrowest) = each(
    ("London", "12. London"),
    ("Northamptonshire West", "12. Northamptonshire|West"),
    ("東京", "12. 東|京"),
  )
  name = Measured(words, lead: "12. ")
  width = font.least_width(name, 2)
  expect font.wrap_measured(name, width, 2)?.join("|") == narrowest
  expect font.wrap_measured(name, width - 1, 2) is none
}
