// Charts, sizes and slow models for the tests to share.
//
// A test of any chart should use `random_lines_or_bars`, and `random_ranking` or
// `random_with_decimals` if its rule differs for those. They all build on
// `sales_with_random_data`, which suits only a test that depends on the wording of `sales`.
import random
import ./chart { AdSize, Chart, KeyValue, Series }
import ./compose { Composition }
import ./detail { Detail, Stage }
import ./font { Measured }
import ./geometry { Rect }
import ./margin
import ./numbers { Amount, Places, Unit }
import ./palette
import ./space { Space }

fn series(index: Int, name: Str, values: [Int]) -> Series {
  Series {
    name,
    color: palette.series_color(index),
    values: values.map(value => Amount(value * numbers.one)),
  }
}

pub fn measured(names: [Text]) -> List<Measured> { names.map(name => Measured(name)) }

pub fn sales() -> Chart {
  Chart {
    headline: "Online sales overtook our stores this year",
    short_headline: "Online wins",
    source: "Source: company accounts",
    notes: ["Net of returns.", "The last quarter is provisional."],
    kind: :lines,
    unit: Unit { prefix: "$" },
    categories: measured(["Q1", "Q2", "Q3", "Q4"]),
    series: [
      series(0, "Online", [412_000, 603_500, 871_200, 1_284_500]),
      series(1, "Stores", [905_000, 948_000, 917_400, 962_300]),
      series(2, "Trade", [210_000, 232_000, 251_000, 240_000]),
    ],
    keys: [KeyValue { series: 0, category: 3 }, KeyValue { series: 1, category: 3 }],
  }
}

// Its names are much wider than its bars.
pub fn months() -> Chart {
  Chart {
    headline: "Online sales tripled this year",
    short_headline: "Online sales tripled",
    source: "Source: Northwind accounts, 2026",
    notes: ["Monthly sales, net of returns.", "December figures are provisional."],
    kind: :bars,
    unit: Unit { prefix: "$" },
    categories: measured([
      "January", "February", "March", "April", "May", "June",
      "July", "August", "September", "October", "November", "December",
    ]),
    series: [
      series(0, "Online", [
        412_000, 438_500, 501_200, 547_800, 603_500, 668_000,
        702_400, 781_900, 871_200, 986_000, 1_152_300, 1_284_500,
      ]),
    ],
    keys: [KeyValue { series: 0, category: 0 }, KeyValue { series: 0, category: 11 }],
  }
}

// Its names can take two lines, and its last bar is a loss.
pub fn regions() -> Chart {
  Chart {
    headline: "The North West leads every other region",
    short_headline: none,
    source: "Source: Sales ledger, 2026",
    notes: [],
    kind: :bars,
    unit: Unit { prefix: "$" },
    categories: measured([
      "North West",
      "Scotland",
      "Yorkshire and the Humber",
      "West Midlands",
      "London",
      "South East",
      "Northern Ireland",
    ]),
    series: [
      series(0, "Sales", [
        2_449_000, 1_900_000, 1_720_000, 1_650_000, 1_551_000, 1_200_000, -240_000,
      ]),
    ],
    keys: [KeyValue { series: 0, category: 0 }, KeyValue { series: 0, category: 4 }],
  }
}

// Category names of one to three words, from much narrower than a bar to much wider.
pub fn random_names(edit rng: random.Rng, count: Int) -> List<Measured> {
  words = ["I", "of", "May", "West", "Ireland", "September", "Northamptonshire"]
  List.filled_by(count, _ => {
    Measured(List.filled_by(1 + rng.below(3), _ => words[rng.below(words.size)]).join(" "))
  })
}

pub fn size(width: Int, height: Int, reserved: [Rect] = []) -> AdSize {
  AdSize { name: "ad", width, height, min_text: 10, reserved }
}

pub fn usual_space(ad: AdSize) -> Space { Space(ad, margin.usual(ad)) }

// Lines or bars with the headline, the notes, the source and the unit of `sales`. The data includes
// losses, ties, all zeros, a single category and the largest values.
pub fn sales_with_random_data(edit rng: random.Rng) -> Chart {
  var chart = Chart { ..sales(), series: [], kind: if rng.below(2) == 0 { :lines } else { :bars } }

  count = [1, 2, 5, 12, 60][rng.below(5)]
  chart.categories = List.filled_by(count, index => Measured("Week {index}"))
  reach = [0, 3, 900 * numbers.one, 5_000_000 * numbers.one, numbers.max_amount][rng.below(5)]
  low = -reach * rng.below(3) / 2
  for index in 0..2 + rng.below(4) {
    var values = List<Amount>()
    for _ in 0..count { values.push(low + rng.below(reach + 1)) }
    chart.series.push(Series { name: "Shop {index}", color: palette.series_color(index), values })
  }

  chart.keys = [
    KeyValue { series: 0, category: rng.below(count) },
    KeyValue { series: rng.below(2), category: rng.below(count) },
  ]
  chart
}

pub fn random_size(edit rng: random.Rng) -> AdSize {
  width = 1 + rng.below([200, 700, 3000][rng.below(3)])
  height = 1 + rng.below([100, 400, 3000][rng.below(3)])
  var made = AdSize { ..size(width, height), min_text: 1 + rng.below(20) }
  for _ in 0..rng.below(4) {
    (x, y) = (rng.below(width), rng.below(height))
    made.reserved.push(Rect.at(x, y, 1 + rng.below(width - x), 1 + rng.below(height - y)))
  }

  made
}

// Its unit, its notes, its names and its short headline are random too.
pub fn random_lines_or_bars(edit rng: random.Rng) -> Chart {
  chart = sales_with_random_data(edit rng)
  units = [
    Unit {},
    Unit { prefix: "€" },
    Unit { suffix: "%" },
    Unit { prefix: "£", suffix: "M" },
    Unit { prefix: "USD ", suffix: " a year" },
  ]

  notes = chart.notes + ["Before tax."]
  Chart {
    ..chart,
    unit: units[rng.below(units.size)],
    notes: notes[..rng.below(4)],
    short_headline: if rng.below(2) == 0 { chart.short_headline } else { none },
    categories: random_names(edit rng, chart.categories.size),
  }
}

// It has few enough categories for a test to try each of its steps.
pub fn random_ranking(edit rng: random.Rng) -> Chart {
  var chart = random_lines_or_bars(edit rng)
  chart.categories.truncate(9)
  for edit each in chart.series { each.values.truncate(9) }
  for edit key in chart.keys { key.category %= 9 }
  if rng.below(2) == 0 { chart.series.truncate(chart.keys[1].series + 1) }
  if rng.below(2) == 0 { chart.keys.reverse() }
  chart.ranked(if rng.below(2) == 0 { :highest } else { :lowest })
}

// Lines, bars or a ranking.
pub fn random_with_decimals(edit rng: random.Rng) -> Chart {
  var chart = if rng.below(3) == 0 {
    random_ranking(edit rng)
  } else {
    random_lines_or_bars(edit rng)
  }

  chart.decimals = Places(rng.below(5))
  chart
}

// A slow model of a ranking, from "Rankings" in README.md. It gives each category's position in the
// chart and its name, the best first.
pub fn model_ranking(chart: Chart) -> List<(Int, Text)> {
  :ranking(real) = chart.kind else panic("it's a ranking")
  values = chart.series[chart.keys[0].series].values
  var left = List.filled_by(values.size, category => category), rows = List<(Int, Text)>()
  while not left.is_empty() {
    rest = left.map(category => values[category])
    best = if real.best is :highest { rest.max() } else { rest.min() }
    place = rows.size + 1
    for category in left.filter(category => best == values[category]) {
      rows.push((category, "{place}. {chart.categories[category].text}"))
    }

    left.retain(category => best != values[category])
  }

  rows
}

// The rows of the model that a step keeps.
pub fn model_kept(chart: Chart, step: Detail) -> List<(Int, Text)> {
  var rows = model_ranking(chart)
  for _ in 0..step.categories_dropped {
    last = rows.find_last_where(row => chart.keys.all(key => key.category != row.0))
    _ = rows.remove(last else panic("there's one to drop"))
  }

  rows
}

// Every step for this chart, in order.
pub fn steps(chart: Chart) -> List<Detail> {
  var all = List<Detail>(), step = Detail.full(chart.notes.size, chart.spare_categories())
  loop {
    all.push(step)
    step = step.reduced() else return all
  }
}

// A step at this stage that drops none of a ranking's categories. It knows of no notes.
pub fn step_at(stage: Stage) -> Detail {
  var step = Detail.full(0)
  while not step.has_reached(stage) { step = step.reduced() else panic("every stage is reached") }
  step
}

// For a size that the test knows isn't refused.
pub fn made(chart: Chart, ad: AdSize) -> Composition {
  :made(composition) = compose.fit(chart, ad) else panic("it fits")
  composition
}
