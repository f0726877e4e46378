// A ranking's order and places, and the categories that it drops.
import server/scenarios
import ./briefs { Ad, Area, Brief, Series, between, poster, tower, village, wide_tower, within }
import ./command { Run, expect_list, expect_made, expect_mistake_in }

// Whether an ad has just these names, in this order. Only a name's place ends with a point.
fn Run.ranks(self, ad: Str, names: Str) -> Bool {
  text = @lines(ad).join(" ")
  text.contains(names) and text.count(". ") == names.count(". ")
}

// One of the towns has a name that's wider than the tower.
fn towns() -> Brief {
  Brief {
    headline: "Cardiff has more of our shops than any other town",
    source: "Source: Shop list, 2026",
    kind: "ranking",
    categories: ["Bangor", village, "Swansea", "Cardiff", "Newport"],
    series: [Series { name: "Shops", values: [7, 9, 11, 14, 5] }],
    comparison: within("Shops", "Cardiff", "Newport"),
    sizes: [wide_tower],
  }
}

test "a ranking drops its last categories, but not a key value's" with scenarios {
  brief = Brief { ..towns(), short_headline: "Cardiff leads", notes: ["Kiosks are not counted."] }
  run = expect_made(brief, "Title on top", [
    "Dropped the note “Kiosks are not counted.”",
    "Used the short headline",
    "Dropped 2 of 5 categories: “{village}”, “Bangor”",
  ])
  expect run.ranks("tower", "1. Cardiff 2. Swansea 5. Newport")
}

test "the highest values go first if the lowest is best" with scenarios {
  brief = Brief {
    ..towns(),
    headline: "Newport delivers fastest",
    source: "Source: Order book, 2026",
    best: "lowest",
    series: [Series { name: "Days", values: [7, 9, 11, 14, 5] }],
    comparison: within("Days", "Newport", "Cardiff"),
  }

  run = expect_made(brief, "Title on top", ["Dropped 2 of 5 categories: “{village}”, “Swansea”"])
  expect run.ranks("tower", "1. Newport 2. Bangor 5. Cardiff")
}

test "a ranking goes by the first key value's series" with scenarios {
  brief = Brief {
    ..towns(),
    headline: "Cardiff has doubled",
    series: [
      Series { name: "2025", values: [3, 12, 13, 7, 10] },
      Series { name: "2026", values: [9, 9, 9, 14, 5] },
    ],
    comparison: between("2026", "2025", "Cardiff"),
  }

  run = expect_made(brief, "Title on top", [
    "Dropped 3 of 5 categories: “{village}”, “Swansea”, “Newport”",
  ])
  expect run.ranks("tower", "1. Cardiff 2. Bangor")
}

test "a low banner drops a ranking's value axis, and keeps its names" with scenarios {
  brief = Brief {
    headline: "Cardiff leads",
    source: "Source: Shop list",
    kind: "ranking",
    categories: ["Bangor", "Swansea", "Cardiff", "Newport"],
    series: [Series { name: "Shops", values: [7, 11, 14, 5] }],
    comparison: within("Shops", "Cardiff", "Newport"),
    sizes: [Ad { name: "banner", width: 468, height: 40 }],
  }

  run = expect_made(brief, "Title at the left", [
    "Made text smaller (the smallest is 10 px)",
    "Dropped 2 of 4 categories: “Swansea”, “Bangor”",
    "Dropped the value axis",
  ])
  expect run.ranks("banner", "1. Cardiff 4. Newport")
}

fn regions(sizes: [Ad]) -> Brief {
  Brief {
    headline: "The North West leads every other region",
    source: "Source: Customer survey, 2026",
    kind: "ranking",
    categories: [
      "London",
      "Yorkshire and the Humber",
      "Northern Ireland",
      "North West",
      "West Midlands",
      "South East",
      "Scotland",
    ],
    series: [Series { name: "Score", values: [7, 9, -2, 14, 9, 5, 11] }],
    comparison: within("Score", "North West", "London"),
    sizes,
  }
}

test "every region has its place and name, from a poster to a tower" with scenarios {
  brief = regions([
    Ad { ..poster, reserved: [Area { x: 1250, y: 2180, width: 270, height: 140 }] },
    Ad {
      name: "half-page",
      width: 300,
      height: 600,
      reserved: [Area { x: 200, y: 548, width: 88, height: 40 }],
    },
    tower,
  ])
  run = expect_list(brief, exit_code: 0, printed: """
    poster 1600×2400: Title on top
      Nothing given up
    half-page 300×600: Title on top
      Nothing given up
    tower 160×600: Title on top
      Nothing given up
    3 sizes made, 0 refused

    """)
  names = "1. North West 2. Scotland 3. Yorkshire and the Humber 3. West Midlands 5. London"
    + " 6. South East 7. Northern Ireland"
  for size in brief.sizes { expect run.ranks(size.name, names) }
}

test "a ranking with no plot lists its categories and its axes" with scenarios {
  brief = regions([
    Ad { name: "button", width: 120, height: 60 },
    Ad { name: "micro-bar", width: 88, height: 31 },
  ])
  _ = expect_list(brief, exit_code: 1, printed: """
    button 120×60: No title
      Made text smaller (the smallest is 10 px)
      Dropped 5 of 7 categories: “Scotland”, “Yorkshire and the Humber”, “West Midlands”, “South East”, “Northern Ireland”
      Dropped the axes
      Dropped the plot
      Dropped the headline
    micro-bar 88×31: REFUSED: the key comparison doesn't fit with the source note at 10 px
    1 size made, 1 refused

    """)
}

test "a best is a mistake with bars, or if it's neither highest nor lowest" with scenarios {
  (kind, best) = each(("bars", "lowest"), ("ranking", "fastest"))
  expect_mistake_in(Brief { ..regions([tower]), kind, best }, "best")
}
