// A chart and sizes for the tests to share.
import random
import ./chart { AdSize, Chart, KeyValue, Series }
import ./font { Measured }
import ./geometry { Rect }
import ./numbers { Amount, Unit }
import ./palette

fn series(index: Int, name: Str, values: [Int]) -> Series {
  Series {
    name,
    color: palette.series_color(index),
    values: values.map(value => Amount(value * numbers.one)),
  }
}

pub fn measured(names: [Text]) -> List<Measured> { names.map(name => Measured(name)) }

pub fn sales() -> Chart {
  Chart {
    headline: "Online sales overtook our stores this year",
    short_headline: "Online wins",
    source: "Source: company accounts",
    notes: ["Net of returns.", "The last quarter is provisional."],
    kind: :lines,
    unit: Unit { prefix: "$" },
    categories: measured(["Q1", "Q2", "Q3", "Q4"]),
    series: [
      series(0, "Online", [412_000, 603_500, 871_200, 1_284_500]),
      series(1, "Stores", [905_000, 948_000, 917_400, 962_300]),
      series(2, "Trade", [210_000, 232_000, 251_000, 240_000]),
    ],
    keys: [KeyValue { series: 0, category: 3 }, KeyValue { series: 1, category: 3 }],
  }
}

// Its names are much wider than its bars.
pub fn months() -> Chart {
  Chart {
    headline: "Online sales tripled this year",
    short_headline: "Online sales tripled",
    source: "Source: Northwind accounts, 2026",
    notes: ["Monthly sales, net of returns.", "December figures are provisional."],
    kind: :bars,
    unit: Unit { prefix: "$" },
    categories: measured([
      "January", "February", "March", "April", "May", "June",
      "July", "August", "September", "October", "November", "December",
    ]),
    series: [
      series(0, "Online", [
        412_000, 438_500, 501_200, 547_800, 603_500, 668_000,
        702_400, 781_900, 871_200, 986_000, 1_152_300, 1_284_500,
      ]),
    ],
    keys: [KeyValue { series: 0, category: 0 }, KeyValue { series: 0, category: 11 }],
  }
}

// Its names can take two lines, and its last bar is a loss.
pub fn regions() -> Chart {
  Chart {
    headline: "The North West leads every other region",
    short_headline: none,
    source: "Source: Sales ledger, 2026",
    notes: [],
    kind: :bars,
    unit: Unit { prefix: "$" },
    categories: measured([
      "North West",
      "Scotland",
      "Yorkshire and the Humber",
      "West Midlands",
      "London",
      "South East",
      "Northern Ireland",
    ]),
    series: [
      series(0, "Sales", [
        2_449_000, 1_900_000, 1_720_000, 1_650_000, 1_551_000, 1_200_000, -240_000,
      ]),
    ],
    keys: [KeyValue { series: 0, category: 0 }, KeyValue { series: 0, category: 4 }],
  }
}

// Category names of one to three words, from much narrower than a bar to much wider.
pub fn random_names(edit rng: random.Rng, count: Int) -> List<Measured> {
  words = ["I", "of", "May", "West", "Ireland", "September", "Northamptonshire"]
  List.filled_by(count, _ => {
    Measured(List.filled_by(1 + rng.below(3), _ => words[rng.below(words.size)]).join(" "))
  })
}

pub fn size(width: Int, height: Int, reserved: [Rect] = []) -> AdSize {
  AdSize { name: "ad", width, height, min_text: 10, reserved }
}
