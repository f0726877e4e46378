// Colors that are too pale, and colors that fading would confuse.
import server/scenarios
import ./briefs { Ad, Brief, Series, between, tower, two_bars, within }
import ./command { expect_made, expect_mistake }

fn two_bars_in(color: Str) -> Brief {
  var brief = Brief { ..two_bars(40, 80, tower), prefix: "$" }
  brief.series[0].color = color
  brief
}

test "a color that can't be seen is a mistake" with scenarios {
  brief = two_bars_in(each("white", "#ebebeb"))
  expect_mistake(brief, `series: the color of "Sales" is too pale to see on white`)
}

test "the palest gray that can be seen is allowed" with scenarios {
  _ = expect_made(two_bars_in("#eaeaea"), "Title on top", [])
}

// This year's charcoal would fade to exactly last year's gray.
fn gray_years() -> Brief {
  Brief {
    headline: "Sales are up",
    source: "Source: accounts",
    kind: "bars",
    categories: ["Q1", "Q2", "Q3", "Q4"],
    series: [
      Series { name: "2025", color: "#999", values: [40, 45, 50, 55] },
      Series { name: "2026", color: "#333", values: [70, 75, 80, 90] },
    ],
    comparison: between("2025", "2026", "Q4"),
    sizes: [Ad { width: 300, height: 250 }],
  }
}

test "charcoal bars don't fade into another series' gray" with scenarios {
  run = expect_made(gray_years(), "Title on top", [])
  for gray in ["#999999", "#333333"] { expect run.svg("ad").count("fill=\"{gray}\"/>") == 4 }
}

test "a charcoal line and its legend don't fade into another series' gray" with scenarios {
  run = command.run(Brief { ..gray_years(), kind: "lines", comparison: within("2025", "Q4", "Q1") })
  expect run.result.exit_code == 0
  for shape in ["<rect", "<polyline"] {
    expect run.svg("ad").lines().count(line => line.starts_with(shape) and line.contains("#333333"))
      == 1
  }
}
