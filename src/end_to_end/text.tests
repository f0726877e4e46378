// How text is set: where its lines break, which way they run, and how it's spelled.
import server/scenarios
import ../find
import ./briefs { Ad, Brief, poster, profit_fell, tower, two_bars, village, within }
import ./command { expect_made, expect_refused }

test "a tower holds the whole of a long web address" with scenarios {
  address = "www.northwind.example/investors/annual-report-2026"
  brief = Brief { ..two_bars(40, 80, tower), source: "Source: {address}", prefix: "$" }
  run = expect_made(brief, "Title on top", [])
  expect run.lines("tower").join("").contains(address)
}

test "a piece of an address that's still too wide doesn't fit" with scenarios {
  address = "www.northwindinternationalholdings.example/results"
  brief = Brief { ..two_bars(40, 80, tower), source: "Source: {address}", prefix: "$" }
  expect_refused(brief, "the source note doesn't fit at 10 px")
}

test "a loss keeps its minus sign on the line with its digits" with scenarios {
  size = each(Ad { width: 300, height: 600 }, Ad { width: 1920, height: 1080 })
  brief = Brief { ..profit_fell(1_284_500, -962_300, size), prefix: "CHF " }
  run = expect_made(brief, "Title on top", [])
  expect run.shows("ad", ["−CHF 962,300"])
}

test "a size that can't hold a loss on one line is refused" with scenarios {
  strip = Ad { name: "strip", width: 102, height: 600 }
  brief = Brief {
    ..profit_fell(240_000_000_000, -120_000_000_000, strip),
    prefix: "CHF ",
    decimals: 0,
  }

  expect_refused(brief, "the key comparison doesn't fit with the source note at 10 px")
}

test "a Hebrew source with a Latin word is ordered from the right" with scenarios {
  brief = Brief {
    ..profit_fell(80, 40, poster),
    source: "מקור: סקר Nielsen לשנת 2026.",
    prefix: "$",
  }

  run = expect_made(brief, "Title on top", [])
  from_right = run.svg("poster").lines().filter(line => line.contains(`direction="rtl"`))
  expect find.text_lines(from_right.join("\n")) == [brief.source]
}

test "the ad and the list keep the brief's kanji, and a comparison matches either spelling"
    with scenarios {
  note = "See \u{fa19}\u{fa10} {village.repeat(3)}"
  brief = Brief {
    ..profit_fell(80, 40, poster),
    source: "Source: \u{fa19}\u{fa10}",
    notes: [note],
    prefix: "$",
    categories: ["Cafe\u{301}", "2026"],
    comparison: within("Profit", "Caf\u{e9}", "2026"),
  }

  run = expect_made(brief, "Title on top", ["Dropped the note “{note}”"])
  expect run.shows("poster", ["Source: \u{fa19}\u{fa10}", "Cafe\u{301}", "Profit, Cafe\u{301}"])
}
