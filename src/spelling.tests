// Unicode has several spellings of some letters. An ad keeps the brief's, and treats them all
// alike.
import random
import unicode
import ./brief
import ./compose
import ./report { Entry }
import ./samples
import ./sheet

// None of these is in NFC.
const odd_words: List<Text> = [
  "\u{fa19}\u{fa10}",
  "\u{2f800}",
  "Cafe\u{301}",
  "Vie\u{302}\u{323}t",
  "\u{212a}",                  // The Kelvin sign is a K, and so a scale's word.
  "m\u{301}",                  // This isn't one.
  "か\u{3099}き\u{3099}",      // A line may break after these,
  "\u{1112}\u{1161}\u{11ab}",  // and after this.
  "\u{fb2a}",
]

fn odd_text(edit rng: random.Rng, most: Int) -> Text {
  words = List.filled_by(1 + rng.below(most), _ => odd_words[rng.below(odd_words.size)])
  words.join(if rng.below(2) == 0 { " " } else { "" })
}

data Wording {
  headline: Text,
  source: Text,
  note: Text,
  prefix: Text,
  suffix: Text,
  category: Text,
  series: Text,
}

fn odd_wording(edit rng: random.Rng) -> Wording {
  Wording {
    headline: odd_text(edit rng, 8),
    source: odd_text(edit rng, 8),
    note: odd_text(edit rng, 8),
    prefix: odd_text(edit rng, 2),
    suffix: " {odd_text(edit rng, 2)}",
    category: odd_text(edit rng, 3),
    series: odd_text(edit rng, 3),
  }
}

// The comparison and the short headline repeat other fields, in other spellings.
fn Wording.json(self, width: Int, height: Int) -> Text {
  """
    \{"headline": "{@headline}", "short_headline": "{unicode.nfc(@headline)}",
     "source": "{@source}", "notes": ["{@note}"], "prefix": "{@prefix}", "suffix": "{@suffix}",
     "categories": ["{@category}", "Q2"],
     "series": [\{"name": "{@series}", "values": [-2000000, 3000000]}, \{"name": "Pie", "values": [1, 2]}],
     "comparison": [\{"series": "{unicode.nfc(@series)}", "category": "{unicode.nfc(@category)}"},
       \{"series": "{unicode.nfd(@series)}", "category": "Q2"}],
     "sizes": [\{"name": "ad", "width": {width}, "height": {height}}]}
    """
}

test "every text of an ad has the brief's own characters" (seed: u32) {
  var rng = random.new(seed)
  given = odd_wording(edit rng)
  job = brief.parse(given.json(1920, 1080))
  drawing = samples.made(job.chart, job.sizes[0]).ad.drawing
  expect drawing.says(:source, given.source)
  expect drawing.says(:headline, given.headline)
  expect drawing.says(:note(0), given.note)
  expect drawing.says(:key_value(1), "{given.prefix}3,000,000{given.suffix}")
  expect drawing.says(:key_caption(0), "{given.series}, {given.category}")
  expect drawing.says(:category_tick(0), given.category)
  expect drawing.texts(:legend) == [given.series, "Pie"]
}

// The sheet has both the ad and its list.
fn sheet_for(text: Str) -> Text {
  job = brief.parse(text)
  sheet.draw(job.chart, job.sizes.map(size => Entry {
    size,
    outcome: compose.fit(job.chart, size),
  }))
}

test "a spelling changes nothing else in an ad or its list" (seed: u32) {
  set_time_limit(120s)
  var rng = random.new(seed)
  given = odd_wording(edit rng)
  text = given.json(60 + rng.below(200), 40 + rng.below(200))
  expect unicode.nfc(sheet_for(text)) == sheet_for(unicode.nfc(text))
}

test "a name is a repeat in any spelling" (seed: u32) {
  var rng = random.new(seed)
  given = odd_wording(edit rng)
  (list, other, name) = each(("categories", "Q2", given.category), ("series", "Pie", given.series))
  expect brief.parse(given.json(300, 250).replace(other, unicode.nfc(name))) fails brief.Mistake {
    message: "{list}: \"{unicode.nfc(name)}\" is there twice",
  }
}
