import ./compose
import ./samples

fn entries_for(chart: Chart, sizes: [AdSize]) -> List<Entry> {
  sizes.map(size => Entry { size, outcome: compose.fit(chart, size) })
}

// All the text of an SVG, as one line.
fn words_in(file: Str) -> Text {
  texts = file.lines().filter_map(line => (try line.strip_suffix("</text>")).cut('>').1)
  texts.join(" ").replace("&#39;", "'")
}

test "the sheet previews each ad, and lists each sacrifice and refusal under its size" {
  chart = samples.sales()
  entries = entries_for(chart, [250, 90, 50, 20, 16].map(height => samples.size(468, height)))
  file = draw(chart, entries)
  expect file.count("<svg x=") == 4
  for entry in entries {
    caption = ["{entry.heading()} {entry.verdict()}"] + entry.losses(chart)
    expect words_in(file).contains(caption.join(" • "))
  }
}

test "a note that's wider than its card is still listed in full" {
  chart = Chart { ..samples.sales(), notes: ["w".repeat(300)] }
  expect draw(chart, entries_for(chart, [samples.size(300, 250)])).contains(chart.notes[0])
}
