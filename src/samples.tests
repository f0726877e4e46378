// A chart and sizes for the tests to share.
import ./chart { AdSize, Chart, KeyValue, Series }
import ./geometry { Rect }
import ./numbers { Amount, Unit }
import ./palette

fn series(index: Int, name: Str, values: [Int]) -> Series {
  Series {
    name,
    color: palette.series_color(index),
    values: values.map(value => Amount(value * numbers.one)),
  }
}

pub fn sales() -> Chart {
  Chart {
    headline: "Online sales overtook our stores this year",
    short_headline: "Online wins",
    source: "Source: company accounts",
    notes: ["Net of returns.", "The last quarter is provisional."],
    kind: :lines,
    unit: Unit { prefix: "$" },
    categories: ["Q1", "Q2", "Q3", "Q4"],
    series: [
      series(0, "Online", [412_000, 603_500, 871_200, 1_284_500]),
      series(1, "Stores", [905_000, 948_000, 917_400, 962_300]),
      series(2, "Trade", [210_000, 232_000, 251_000, 240_000]),
    ],
    keys: [KeyValue { series: 0, category: 3 }, KeyValue { series: 1, category: 3 }],
  }
}

pub fn size(width: Int, height: Int, reserved: [Rect] = []) -> AdSize {
  AdSize { name: "ad", width, height, min_text: 10, reserved }
}
