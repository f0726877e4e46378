import ./geometry { Rect }
import ./samples

fn source_lines(source: Str, width: Int, height: Int, reserved: [Rect] = []) -> List<Text>? {
  space = Space(samples.size(width, height, reserved))
  search(Chart { ..samples.sales(), source }, space, 10)?.drawing.texts(:source)
}

test "a source beside the figures gets up to 64% of the width, and no more" {
  // It's 640 px wide, and each margin is 3 px.
  source = "c".repeat(128)
  expect source_lines(source, 1006, 18) == [source]
  expect source_lines(source, 1005, 18) is none
}

test "a source takes more lines than it has to, if that leaves room for the figures" {
  expect source_lines("Source: company accounts", 182, 30) == ["Source: company", "accounts"]
}

test "an address that fits on a line is split, if that saves a line" {
  expect source_lines("See a.example/annual-report 2026", 117, 60)
    == ["See a.example/annual-", "report 2026"]
}

test "a margin is narrowed only as far as the message needs, and never below 3 px" {
  // Each letter is 5 px wide, and the usual margin is 10 px.
  (letters, margin) = each((20, 10), (32, 10), (33, 7), (34, 5), (35, 3))
  chart = Chart { ..samples.sales(), source: "c".repeat(letters) }
  expect space_for(chart, samples.size(180, 600)).largest().left == margin
}
