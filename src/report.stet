// What became of each size, in words, for the terminal and the contact sheet.
import ./chart { AdSize, Chart }
import ./compose { Composition, Outcome }
import ./sacrifices

pub data Entry { size: AdSize, outcome: Outcome }

pub fn Entry.is_refused(self) -> Bool { @outcome is :refused(_) }
pub fn Entry.heading(self) -> Text { "{@size.name} {@size.width}×{@size.height}" }

fn describe(composition: Composition) -> Text {
  if composition.detail.has_reached(:no_headline) { return "No title" }

  arrangement = composition.arrangement
  title = if arrangement.title is :top { "Title on top" } else { "Title at the left" }
  if arrangement.legend is some(edge) { "{title}, legend at the {edge.name}" } else { title }
}

pub fn Entry.verdict(self) -> Text {
  match @outcome {
    :made(composition) => describe(composition)
    :refused(refusal) => "REFUSED: {refusal.reason} at {@size.min_text} px"
  }
}

pub fn Entry.losses(self, chart: Chart) -> List<Text> {
  :made(composition) = @outcome else return []
  found = sacrifices.list(chart, composition.ad, composition.space)
  if found.is_empty() {
    ["Nothing given up"]
  } else {
    found.map(sacrifice => sacrifice.description())
  }
}

pub fn tally(entries: [Entry]) -> Text {
  refused = entries.count(entry => entry.is_refused())
  "{(entries.size - refused).with_noun("size", "sizes")} made, {refused} refused"
}

pub fn text(chart: Chart, entries: [Entry]) -> Text {
  var all = ""
  for entry in entries {
    all.add("{entry.heading()}: {entry.verdict()}\n")
    for loss in entry.losses(chart) { all.add("  {loss}\n") }
  }

  "{all}{tally(entries)}\n"
}
