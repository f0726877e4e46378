import random
import ./compose { Composition }
import ./layout
import ./preflight
import ./samples
import ./typography

test "a verdict names just the parts that its ad has" (seed: u32) {
  set_time_limit(120s)
  var rng = random.new(seed)
  chart = samples.random_lines_or_bars(edit rng)
  size = samples.size(150 + rng.below(900), 80 + rng.below(400))
  space = samples.usual_space(size)
  for step in samples.steps(chart) {
    found = layout.try_arrangements(chart, step, space, [typography.Typography(10, 100, 10)])
      else continue
    ad = preflight.approve(chart, size, step.number_style(), found.drawing)
    composition = Composition { ad, space, detail: step, arrangement: found.arrangement }
    verdict = Entry { size, outcome: :made(composition) }.verdict()
    expect verdict.starts_with("Title ") == found.drawing.has(:headline)
    expect verdict.contains("legend") == found.drawing.has(:legend)
  }
}
