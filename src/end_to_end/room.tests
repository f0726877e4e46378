// What a size gives up for lack of room, and when it's refused.
import server/scenarios
import ./briefs { Ad, Area, Brief, profit_fell, sample, two_bars, within }
import ./command { expect_list, expect_made }

test "the sample's story and leaderboard give up digits and ticks" with scenarios {
  var brief = sample()
  brief.sizes.retain(size => size.name == "story" or size.name == "leaderboard")
  _ = expect_list(brief, exit_code: 0, printed: """
    story 1080×1920: Title on top, legend at the top
      Shortened $1,284,500 to $1.28M
      Shortened $962,300 to $962K
      Shortened the axis numbers
    leaderboard 728×90: Title at the left, legend at the right
      Shortened $1,284,500 to $1.3M
      Shortened $962,300 to $962K
      Shortened the axis numbers
      Thinned value ticks from 7 to 4
    2 sizes made, 0 refused

    """)
}

test "the full headline is kept where the short one is too wide" with scenarios {
  brief = Brief {
    ..sample(),
    headline: "Online liegt nun vor den Filialen im Jahr 2026",
    short_headline: "Rekordjahresonlineumsatz",
    sizes: [Ad { name: "button", width: 125, height: 125 }],
  }

  _ = expect_made(brief, "Title at the left", [
    "Shortened $1,284,500 to $1.3M",
    "Shortened $962,300 to $962K",
    "Made text smaller (the smallest is 10 px)",
    "Dropped the note “Monthly sales, net of returns.”",
    "Dropped the note “December figures are provisional.”",
    "Dropped the axes",
    "Dropped the series “Wholesale”",
    "Dropped the legend",
    "Reduced the plot to the two key bars",
  ])
}

test "a size that's made is made when it's larger, and so has a wider margin" with scenarios {
  size = each(Ad { width: 78, height: 98 }, Ad { width: 90, height: 99 })
  _ = expect_made(Brief { ..sample(), notes: [], sizes: [size] }, "No title", [
    "Shortened $1,284,500 to $1.3M",
    "Shortened $962,300 to $962K",
    "Made text smaller (the smallest is 10 px)",
    "Dropped the axes",
    "Dropped the series “Wholesale”",
    "Dropped the legend",
    "Dropped the plot",
    "Dropped the headline",
  ])
}

// A low banner whose source and first caption are long.
fn crowded_banner(logo: Area) -> Brief {
  Brief {
    ..profit_fell(1_284_500, -962_300, Ad { width: 300, height: 50, reserved: [logo] }),
    source: "Source: Office for National Statistics, Retail Sales Index, 2026",
    prefix: "£",
    categories: ["Yorkshire and the Humber", "2026"],
    comparison: within("Profit", "Yorkshire and the Humber", "2026"),
  }
}

test "a size that's made with a large logo is made with a part of that logo" with scenarios {
  large = command.run(crowded_banner(Area { x: 0, y: 0, width: 50, height: 50 }))
  expect large.result.exit_code == 0 and large.shows("ad", ["£1.3M", "−£962K"])

  small = expect_made(crowded_banner(Area { x: 0, y: 15, width: 50, height: 19 }), "No title", [
    "Shortened £1,284,500 to £1.3M",
    "Shortened −£962,300 to −£962K",
    "Dropped the axes",
    "Dropped the plot",
    "Dropped the headline",
  ])
  expect small.shows("ad", ["£1.3M", "−£962K"])
}

test "each refusal has its own reason and minimum, and the other sizes are made" with scenarios {
  box = Ad { name: "box", width: 300, height: 250 }
  covered = Ad { ..box, name: "covered", reserved: [Area { x: 0, y: 0, width: 300, height: 250 }] }
  tower = Ad { name: "tower", width: 120, height: 600, min_text: 40 }
  brief = Brief {
    ..two_bars(40, 80, box),
    headline: "Sales are up",
    source: "Source: accounts",
    kind: "lines",
    sizes: [covered, tower, box],
  }

  run = expect_list(brief, exit_code: 1, printed: """
    covered 300×250: REFUSED: the margins and reserved areas leave no room for text at 10 px
    tower 120×600: REFUSED: the source note doesn't fit at 40 px
    box 300×250: Title on top
      Nothing given up
    1 size made, 2 refused

    """)
  expect run.saved.keys() == ["box", "contact-sheet"]
}
