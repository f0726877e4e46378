import ./font { Breaks }
import ./palette

test "a break stands for one space" {
  expect spells(["Net of returns"], "Net of returns")
  expect spells(["Net", "of returns"], "Net of returns")
  expect spells(["USD", "1,284"], "USD 1,284")
}

test "no space may be lost, added or moved" {
  expect not spells([each("Q12026", "Q1  2026", "Q12 026", " Q1 2026", "Q1 2026 ")], "Q1 2026")
}

test "a break may not cut a word or a number" {
  expect not spells(["$1,2", "84"], "$1,284")
  expect not spells(["−", "€12"], "−€12")
  expect not spells(["매출", "액"], "매출액")
}

test "a split word runs on after a slash or a hyphen, with no character added or lost" {
  expect spells(["a.example/", "annual-", "report"], "a.example/annual-report", true)
  expect spells(["pre-", "and post-tax"], "pre- and post-tax", true)
  expect not spells(["annual-", "report"], each("annualreport", "annual report"), true)
  expect not spells(["annual", each("report", "-report")], "annual-report", true)
  expect not spells(["https:/", "/a.example"], "https://a.example", true)
  expect not spells(["$1.3K/", "100g"], "$1.3K/100g")
}

test "Japanese may break with or without a space" {
  expect spells(["売上", "前年比"], each("売上前年比", "売上 前年比"))
}

test "every line has to be there, once and in order" {
  expect not spells([], "Net of")
  expect not spells(["Net"], "Net of")
  expect not spells(["of", "Net"], "Net of")
  expect not spells(["Net", "of", "of"], "Net of")
}

table Piece | text: Str {
  space     | " "
  word      | "café"
  number    | "−1,284.5"
  japanese  | "売上、"
  voiced    | "か\u{3099}"
  jamo      | "\u{1112}\u{1161}\u{11ab}"
  korean    | "매출"
  emoji     | "📈"
  no_break  | "\u{a0}"
  slash     | "/"
  hyphen    | "-"
}

// The program would stop if it didn't.
test "wrapped text spells what it did" (pieces: List<Piece>, other: Text, width: u8) {
  text = (pieces.map(piece => piece.text).join("") + other).words().list().join(" ")
  for breaks in [Breaks.between_words, :in_wide_words, :outside_negatives("−")] {
    lines = Font { size: 10 }.wrap(text, width, breaks) else continue
    expect spells(lines, text, may_split_words: breaks is :in_wide_words)
  }
}

fn box_of(take shape: Shape) -> Rect {
  Mark { subject: :guide, shape, color: palette.ink }.bounds()
}

// The claims on an Ad are about these boxes.
test "a mark's box holds all of its ink" {
  expect box_of(:dot(Point { x: 20, y: 30 }, 6)) == Rect.at(14, 24, 12, 12)

  peak: List<Point> = [Point { x: 10, y: 50 }, Point { x: 20, y: 10 }, Point { x: 30, y: 40 }]
  expect box_of(:line(peak, each(5, 6), false)) == Rect { left: 7, top: 7, right: 33, bottom: 53 }
}
