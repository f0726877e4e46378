import random
import ./compose
import ./find
import ./numbers { Unit }
import ./sacrifices
import ./samples

fn entries_for(chart: Chart, sizes: [AdSize]) -> List<Entry> {
  sizes.map(size => Entry { size, outcome: compose.fit(chart, size) })
}

// All the text of an SVG, as one line.
fn words_in(file: Str) -> Text { find.text_lines(file).join(" ").replace("&#39;", "'") }

test "the sheet previews each ad, and lists each sacrifice and refusal under its size" {
  chart = samples.sales()
  entries = entries_for(chart, [250, 90, 50, 20, 16].map(height => samples.size(468, height)))
  file = draw(chart, entries)
  expect file.count("<svg x=") == 4
  for entry in entries {
    caption = ["{entry.heading()} {entry.verdict()}"] + entry.losses(chart)
    expect words_in(file).contains(caption.join(" • "))
  }
}

test "a note that's wider than its card is still listed in full" {
  chart = Chart { ..samples.sales(), notes: ["w".repeat(300)] }
  expect draw(chart, entries_for(chart, [samples.size(300, 250)])).contains(chart.notes[0])
}

test "any chart's sheet and printed list have every sacrifice under its size" (seed: u32) {
  set_time_limit(120s)
  var rng = random.new(seed)
  chart = samples.random_lines_or_bars(edit rng)
  sizes = ["first", "second"].map(name => AdSize { ..samples.random_size(edit rng), name })
  entries = entries_for(chart, sizes)
  sheet = words_in(draw(chart, entries))
  for entry in entries {
    :made(composition) = entry.outcome else {
      expect sheet.contains(entry.verdict())
      continue
    }

    var losses = sacrifices.list(chart, composition.ad, composition.space)
      .map(sacrifice => sacrifice.description())
    if losses.is_empty() { losses.push("Nothing given up") }

    caption = "{entry.heading()} {entry.verdict()} • {losses.join(" • ")}"
    expect sheet.replace(" (scaled down)", "").contains(caption)
    expect report.text(chart, entries)
      .contains("{entry.heading()}: {entry.verdict()}\n  {losses.join("\n  ")}\n")
  }
}

test "no minus sign is parted from its digits, in an ad or on its list" (seed: u32) {
  set_time_limit(120s)
  var rng = random.new(seed)
  pieces = ["CHF ", "US $", "about ", "Q1 ", "人民币", "ر.س "]
  prefix = List.filled_by(1 + rng.below(4), _ => pieces[rng.below(pieces.size)]).join("")
  var chart = Chart { ..samples.sales(), unit: Unit { prefix, suffix: " a year" } }
  for edit series in chart.series { series.values[3] = -rng.below(10.pow(1 + rng.below(15))) }
  if rng.below(2) == 0 { chart.decimals = 1 }

  size = samples.size(60 + rng.below(300), 60 + rng.below(600))
  for line in find.text_lines(draw(chart, entries_for(chart, [size]))) {
    for signed in line.split_text("−").list()[1..] {
      expect signed.strip_prefix(prefix)?.get(0) is some('0'..='9')
    }
  }
}
