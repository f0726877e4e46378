// Chooses the margin of each size. All of its steps keep the same one.
import ./chart { AdSize, Chart }
import ./last_resort
import ./space { Space }

const narrowest = 3

pub fn usual(size: AdSize) -> Int { max(min(size.width, size.height) / 18, narrowest) }

// Whether the source note and the key figures alone fit inside this margin.
fn holds_message(chart: Chart, size: AdSize, margin: Int) -> Bool {
  last_resort.search(chart, Space(size, margin), size.min_text) is not none
}

// The usual margin grows with the ad, and so may take room that a smaller one has. It's narrowed as
// far as the message needs. A size that's going to be refused gets the narrowest.
pub fn choose(chart: Chart, size: AdSize) -> Int {
  var too_wide = usual(size), margin = narrowest
  if too_wide == narrowest or holds_message(chart, size, too_wide) { return too_wide }
  if not holds_message(chart, size, narrowest) { return narrowest }

  while too_wide - margin > 1 {
    middle = (margin + too_wide) / 2
    if holds_message(chart, size, middle) { margin = middle } else { too_wide = middle }
  }

  margin
}
