// Briefs as records, so that a test can start from one and show just the fields that it changes.
// They share no types with the code that reads a brief, and so may have mistakes.
import json { Json }

pub data Brief is Json {
  headline: Text,
  short_headline: Text? = none,
  source: Text,
  notes: List<Text> = [],
  kind: Text? = none,
  best: Text? = none,
  prefix: Text? = none,
  suffix: Text? = none,
  decimals: F64? = none,
  categories: List<Text>,
  series: List<Series>,
  comparison: List<KeyValue>,
  min_text: Int? = none,
  sizes: List<Ad>,
}

pub data Series { name: Text, color: Text? = none, values: List<F64> }
pub data KeyValue { series: Text, category: Text }
pub data Area { x: Int, y: Int, width: Int, height: Int }

pub data Ad {
  name: Text = "ad",
  width: Int,
  height: Int,
  min_text: Int? = none,
  reserved: List<Area> = [],
}

pub fn Brief.json(self) -> Text { json.encode(self) }

pub const poster = Ad { name: "poster", width: 1600, height: 2400, min_text: 24 }
pub const tower = Ad { name: "tower", width: 160, height: 600 }
pub const wide_tower = Ad { name: "tower", width: 240, height: 600 }

// This word is wider than a wide tower, and this note is too wide even for a poster.
pub const village = "Llanfairpwllgwyngyllgogerychwyrndrobwllllantysiliogogogoch"
pub const hopeless_note = "See {village}{village}{village}"

// Compares two categories of one series.
pub fn within(series: Str, first: Str, second: Str) -> List<KeyValue> {
  [KeyValue { series, category: first }, KeyValue { series, category: second }]
}

// Compares two series in one category.
pub fn between(first: Str, second: Str, category: Str) -> List<KeyValue> {
  [KeyValue { series: first, category }, KeyValue { series: second, category }]
}

// The smallest chart there is, in one size.
pub fn two_bars(first: F64, second: F64, size: Ad) -> Brief {
  Brief {
    headline: "Sales doubled",
    source: "Source: Northwind accounts",
    kind: "bars",
    categories: ["2025", "2026"],
    series: [Series { name: "Sales", values: [first, second] }],
    comparison: within("Sales", "2025", "2026"),
    sizes: [size],
  }
}

// One line of two points, in one size.
pub fn profit_fell(first: F64, second: F64, size: Ad) -> Brief {
  Brief {
    headline: "Profit fell",
    source: "Source: accounts",
    categories: ["2025", "2026"],
    series: [Series { name: "Profit", values: [first, second] }],
    comparison: within("Profit", "2025", "2026"),
    sizes: [size],
  }
}

const sample_file: [u8] = embed "../../examples/sales.json"

// Three lines of twelve months, with two notes and twenty sizes.
pub fn sample() -> Brief { json.decode_strict<Brief>(sample_file) }
