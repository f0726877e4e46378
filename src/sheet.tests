import random
import ./compose
import ./sacrifices
import ./samples

fn entries_for(chart: Chart, sizes: [AdSize]) -> List<Entry> {
  sizes.map(size => Entry { size, outcome: compose.fit(chart, size) })
}

// All the text of an SVG, as one line.
fn words_in(file: Str) -> Text {
  texts = file.lines().filter_map(line => (try line.strip_suffix("</text>")).cut('>').1)
  texts.join(" ").replace("&#39;", "'")
}

test "the sheet previews each ad, and lists each sacrifice and refusal under its size" {
  chart = samples.sales()
  entries = entries_for(chart, [250, 90, 50, 20, 16].map(height => samples.size(468, height)))
  file = draw(chart, entries)
  expect file.count("<svg x=") == 4
  for entry in entries {
    caption = ["{entry.heading()} {entry.verdict()}"] + entry.losses(chart)
    expect words_in(file).contains(caption.join(" • "))
  }
}

test "a note that's wider than its card is still listed in full" {
  chart = Chart { ..samples.sales(), notes: ["w".repeat(300)] }
  expect draw(chart, entries_for(chart, [samples.size(300, 250)])).contains(chart.notes[0])
}

test "any chart's sheet and printed list have every sacrifice under its size" (seed: u32) {
  set_time_limit(120s)
  var rng = random.new(seed)
  chart = samples.varied_chart(edit rng)
  sizes = ["first", "second"].map(name => AdSize { ..samples.random_size(edit rng), name })
  entries = entries_for(chart, sizes)
  sheet = words_in(draw(chart, entries))
  for entry in entries {
    :made(composition) = entry.outcome else {
      expect sheet.contains(entry.verdict())
      continue
    }

    var losses = sacrifices.list(chart, composition.ad).map(sacrifice => sacrifice.description())
    if losses.is_empty() { losses.push("Nothing given up") }

    caption = "{entry.heading()} {entry.verdict()} • {losses.join(" • ")}"
    expect sheet.replace(" (scaled down)", "").contains(caption)
    expect report.text(chart, entries)
      .contains("{entry.heading()}: {entry.verdict()}\n  {losses.join("\n  ")}\n")
  }
}
