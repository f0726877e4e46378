import ./geometry { Rect }
import ./samples

fn source_lines(source: Str, width: Int, height: Int, reserved: [Rect] = []) -> List<Text>? {
  space = samples.usual_space(samples.size(width, height, reserved))
  search(Chart { ..samples.sales(), source }, space, 10)?.drawing.texts(:source)
}

test "a source beside the figures gets up to 64% of the width, and no more" {
  // It's 640 px wide, and each margin is 3 px.
  source = "c".repeat(128)
  expect source_lines(source, 1006, 18) == [source]
  expect source_lines(source, 1005, 18) is none
}

test "a source takes more lines than it has to, if that leaves room for the figures" {
  expect source_lines("Source: company accounts", 182, 30) == ["Source: company", "accounts"]
}

test "an address that fits on a line is split, if that saves a line" {
  expect source_lines("See a.example/annual-report 2026", 117, 60)
    == ["See a.example/annual-", "report 2026"]
}
