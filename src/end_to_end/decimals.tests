// The key figures of a brief that has `decimals`.
import server/scenarios
import ./briefs { Ad, Brief, Series, hopeless_note, poster, two_bars, within }
import ./command { expect_list, expect_made, expect_mistake_in, expect_refused }

test "prices keep their pence in each size, and added zeros aren't listed" with scenarios {
  brief = Brief {
    headline: "Fizzwell is the cheapest weekly shop",
    source: "Source: Basket survey, 2026",
    notes: [hopeless_note],
    kind: "ranking",
    best: "lowest",
    prefix: "£",
    decimals: 2,
    categories: ["Greenway", "Fizzwell", "SaveMore"],
    series: [Series { name: "Basket", values: [92.4, 74.99, 79.5] }],
    comparison: within("Basket", "Fizzwell", "Greenway"),
    sizes: [poster, Ad { name: "tower", width: 300, height: 600 }],
  }

  run = expect_list(brief, exit_code: 0, printed: """
    poster 1600×2400: Title on top
      Dropped the note “{hopeless_note}”
    tower 300×600: Title on top
      Dropped the note “{hopeless_note}”
    2 sizes made, 0 refused

    """)
  for size in brief.sizes { expect run.shows(size.name, ["£74.99", "£92.40"]) }
}

// Expects the poster to show these figures, and the contact sheet to have the first of its losses.
fn expect_poster(brief: Brief, figures: [Text], losses: [Text]) {
  run = expect_made(brief, "Title on top", losses)
  expect run.shows("poster", figures)
  expect run.shows("contact-sheet", losses[..1])
}

test "one key figure of a line is rounded, and the other gets a zero" with scenarios {
  brief = Brief { ..two_bars(41.25, 46, poster), kind: "lines", suffix: "%", decimals: 1 }
  expect_poster(brief, ["41.3%", "46.0%"], ["Rounded 41.25% to 41.3%"])
}

test "halves are rounded away from zero" with scenarios {
  brief = Brief { ..two_bars(-2.345, 999.995, poster), prefix: "$", decimals: 2 }
  expect_poster(
    brief,
    ["−$2.35", "$1,000.00"],
    ["Rounded −$2.345 to −$2.35", "Rounded $999.995 to $1,000.00"],
  )
}

test "the axis numbers are shortened, but not key figures that have decimals" with scenarios {
  brief = Brief {
    ..two_bars(1_284_500.5, 962_300, poster),
    prefix: "$",
    decimals: 0,
    notes: [hopeless_note],
  }

  expect_poster(
    brief,
    ["$1,284,501", "$962,300", "$1.2M"],
    [
      "Rounded $1,284,500.5 to $1,284,501",
      "Shortened the axis numbers",
      "Dropped the note “{hopeless_note}”",
    ],
  )
}

test "a value that rounds to zero has no minus sign" with scenarios {
  brief = Brief { ..two_bars(-0.004, 3.5, poster), suffix: "%", decimals: 2 }
  expect_poster(brief, ["0.00%", "3.50%"], ["Rounded −0.004% to 0.00%"])
}

test "different key values get extra places, rather than the same label" with scenarios {
  brief = Brief { ..two_bars(74.99, 74.9938, poster), prefix: "£", decimals: 2 }
  expect_poster(
    brief,
    ["£74.990", "£74.994"],
    ["Raised decimals from 2 to 3 to tell the key values apart", "Rounded £74.9938 to £74.994"],
  )
}

test "extra places are listed once, before the roundings" with scenarios {
  brief = Brief { ..two_bars(74.9938, 74.9912, poster), prefix: "£", decimals: 2 }
  expect_poster(
    brief,
    ["£74.994", "£74.991"],
    [
      "Raised decimals from 2 to 3 to tell the key values apart",
      "Rounded £74.9938 to £74.994",
      "Rounded £74.9912 to £74.991",
    ],
  )
}

test "extra places are listed even if nothing was rounded" with scenarios {
  brief = Brief { ..two_bars(100, 99.5, poster), prefix: "£", decimals: 0 }
  expect_poster(
    brief,
    ["£100.0", "£99.5"],
    ["Raised decimals from 0 to 1 to tell the key values apart"],
  )
}

test "decimals may distort the gap" with scenarios {
  brief = Brief { ..two_bars(1.6, 1.4, poster), prefix: "£", decimals: 0 }
  expect_poster(brief, ["£2", "£1"], ["Rounded £1.6 to £2", "Rounded £1.4 to £1"])
}

test "a size with no room for the decimals is refused" with scenarios {
  strip = Ad { name: "strip", width: 90, height: 600 }
  brief = Brief { ..two_bars(120_000_000_000, 240_000_000_000, strip), prefix: "$", decimals: 4 }
  expect_refused(brief, "the key comparison doesn't fit with the source note at 10 px")
}

test "too many decimals, or part of one, are a mistake" with scenarios {
  expect_mistake_in(Brief { ..two_bars(3, 4, poster), decimals: each(5.0, 1.5) }, "decimals")
}
