// Prefixes and suffixes, and the letters K and M.
import server/scenarios
import ./briefs { Ad, Brief, hopeless_note, poster, tower, two_bars, village, wide_tower }
import ./command { expect_made, expect_mistake }

const banner = Ad { name: "banner", width: 320, height: 100 }

test "a number of millions gets no K" with scenarios {
  brief = Brief { ..two_bars(642, 1284, banner), prefix: "$", suffix: " million" }
  run = expect_made(brief, "Title at the left", ["Thinned value ticks from 7 to 2"])
  expect run.shows("banner", ["$1,284 million"])
}

test "a number of €m gets no K" with scenarios {
  brief = Brief { ..two_bars(642, 1284, wide_tower), suffix: " €m", notes: ["See {village}"] }
  run = expect_made(brief, "Title on top", ["Dropped the note “See {village}”"])
  expect run.shows("tower", ["1,284 €m"])
}

test "a number of units is still shortened" with scenarios {
  brief = Brief { ..two_bars(642_000, 1_284_500, banner), suffix: " units" }
  _ = expect_made(brief, "Title at the left", [
    "Shortened 642,000 units to 642K units",
    "Shortened 1,284,500 units to 1.3M units",
    "Shortened the axis numbers",
    "Thinned value ticks from 7 to 2",
  ])
}

test "close key values keep the digits that tell them apart" with scenarios {
  brief = Brief {
    ..two_bars(1_249_000, 1_251_000, poster),
    headline: "Sales are up",
    source: "Source: accounts",
    notes: [hopeless_note],
    kind: "lines",
    prefix: "$",
  }

  _ = expect_made(brief, "Title on top", [
    "Shortened $1,249,000 to $1.249M",
    "Shortened $1,251,000 to $1.251M",
    "Shortened the axis numbers",
    "Dropped the note “{hopeless_note}”",
  ])
}

test "a suffix that continues the number is a mistake" with scenarios {
  brief = Brief { ..two_bars(642, 1284.5, tower), prefix: "$", suffix: ",000" }
  expect_mistake(brief, `suffix: ",000" would be read as part of the number`)
}

test "a prefix that ends with a digit is a mistake" with scenarios {
  brief = Brief { ..two_bars(642, 1284.5, tower), prefix: "Q1" }
  expect_mistake(brief, `prefix: "Q1" would be read as part of the number`)
}
