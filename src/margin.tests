import ./samples

test "a margin is narrowed only as far as the message needs, and never below 3 px" {
  // Each letter is 5 px wide, and the usual margin is 10 px.
  (letters, margin) = each((20, 10), (32, 10), (33, 7), (34, 5), (35, 3))
  chart = Chart { ..samples.sales(), source: "c".repeat(letters) }
  size = samples.size(180, 600)
  expect choose(chart, size) == margin
  expect Space(size, margin).largest().left == margin
}
