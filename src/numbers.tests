import random
import ./font { Font }

fn short(first: Int, second: Int, digits: Digits) -> Text {
  key_labels(first * one, second * one, Unit {}, :short(digits)).join(" ")
}

// Reads a label as a person would, sharing nothing with the code that wrote it.
fn read_back(written: Str, unit: Unit = Unit {}) -> Int {
  sign = if written.starts_with("−{unit.prefix}") { "−" } else { "" }
  rest = written.strip_prefix("{sign}{unit.prefix}") else panic("no prefix")
  bare = rest.strip_suffix(unit.suffix) else panic("no suffix")
  var number = "{sign}{bare}".replace(",", "").replace("−", "-"), places = 4
  for at, letter in ["K", "M", "B", "T"] {
    if number.ends_with(letter) {
      _ = number.pop()
      places += 3 * (at + 1)
    }
  }

  (whole, fraction) = number.cut('.')
  "{whole}{(fraction else "").pad_end(places, '0')}".to_int() else panic("not a number")
}

test "numbers are written with commas, a sign and the unit" {
  expect label(1_284_500 * one, Unit { prefix: "$" }, :full) == "$1,284,500"
  expect label(-125_000, Unit { prefix: "$" }, :full) == "−$12.5"
  expect label(1, Unit { suffix: "%" }, :full) == "0.0001%"
  expect label(0, Unit {}, :short(2)) == "0"
}

test "key values are shortened" {
  expect short(1_284_500, 962_300, 3) == "1.28M 962K"
  expect short(1_284_500, 962_300, 2) == "1.3M 962K"
  expect short(999_999, -2_450_000_000, 2) == "1M −2.5B"
  expect short(1_284_500, 1_284_500, 2) == "1.3M 1.3M"
}

test "a digit that would save no room is kept" { expect short(962, 145_400, 2) == "962 145K" }

test "a digit isn't traded for a letter" { expect short(1_234, 1_262, 2) == "1,234 1,262" }

test "a suffix that's a letter gets no second letter" {
  labels = key_labels(12_845_000, 9_623_000, Unit { suffix: "M" }, :short(2))
  expect labels.join(" ") == "1,285M 962M"
}

test "a letter of any alphabet gets no second letter, but a symbol does" {
  expect label(1_300_000 * one, Unit { suffix: "µg" }, :short(2)) == "1,300,000µg"
  expect label(1_300_000 * one, Unit { suffix: "万円" }, :short(2)) == "1,300,000万円"
  expect label(1_300_000 * one, Unit { suffix: "€" }, :short(2)) == "1.3M€"
}

test "digits later in a suffix leave the number its letter" {
  expect key_labels(1_284 * one, 962 * one, Unit { suffix: "/100g" }, :short(2))[0] == "1.3K/100g"
}

test "a scale's word doesn't count after a slash or a digit" {
  suffix = each("€/m²", " €/m²", " €\u{ff0f}m²", "/100m")
  expect label(1_300_000 * one, Unit { suffix }, :short(2)) == "1.3M{suffix}"
}

test "a prefix that runs from right to left gets no letter" {
  prefix = each("ر.س ", "ש\u{05f4}ח ", "﷼")
  expect label(1_300_000 * one, Unit { prefix }, :short(2)) == "{prefix}1,300,000"
  expect label(1_300_000 * one, Unit { prefix: "₪" }, :short(2)) == "₪1.3M"
}

// Each letter is in upper or lower case at random.
fn in_any_case(edit rng: random.Rng, word: Str) -> Text {
  word.char_list().map(c => if rng.below(2) == 0 { "{c}".upper_ascii() } else { "{c}" }).join("")
}

test "a large number has one scale, in its suffix or as a letter, and never both" (seed: u32) {
  var rng = random.new(seed)
  scales = "thousand thousands million millions billion billions trillion trillions k m mn bn"
  others = "units km mph ms b t kg millionaires thousandths mètres"
  before = [" ", "\u{a0}", "\u{2009}", "\u{202f}", "€ ", " € ", " €", "$", " (", "-"][rng.below(10)]
  after = ["", ".", "²", "/year", " units", " million"][rng.below(6)]
  amount = (1 + rng.below(99)) * 10.pow(3 + rng.below(10)) * one
  for word in "{scales} {others}".words() {
    unit = Unit { suffix: "{before}{in_any_case(edit rng, word)}{after}" }
    for shown in key_labels(amount, -amount, unit, :short(2)) {
      number = shown.strip_suffix(unit.suffix) else panic("no suffix")
      expect number.bytes.any(c => c.is_letter()) != scales.words().has(word)
    }
  }
}

test "close values keep the digits that tell them apart" {
  expect short(1_284_400, 1_281_200, 2) == "1.284M 1.281M"
  expect short(1_249_000, 1_251_000, 2) == "1.249M 1.251M"
  expect short(1_000_001, 1_000_002, 2) == "1,000,001 1,000,002"
}

test "a label says exactly its amount" (amount: Amount, style: Style) {
  expect read_back(label(amount, Unit {}, style)) == amount
}

test "a label says its amount in any unit" (
  amount: Amount,
  unit: Unit,
  style: Style,
  zeros: Digits,
) {
  // Only a round amount gets a letter.
  for value in [Int(amount), amount - amount % 10.pow(zeros - 1)] {
    expect read_back(label(value, unit, style), unit) == value
  }
}

test "neighbors never share a label" (first: Amount, gap: i16, style: Style) {
  second = Amount.of(first + gap) else return
  labels = key_labels(first, second, Unit {}, style)
  expect (read_back(labels[1]) - read_back(labels[0])).sign() == Int(gap).sign()
}

test "two digits are within 5% of the value" (first: Amount, second: Amount) {
  labels = key_labels(first, second, Unit {}, :short(2))
  expect (read_back(labels[0]) - first).abs() <= first.abs() / 20
  expect (read_back(labels[1]) - second).abs() <= second.abs() / 20
}

fn expect_no_wider(later: Str, earlier: Str) {
  for is_bold in [false, true] {
    font = Font { size: 1000, is_bold }
    expect font.width(later) <= font.width(earlier)
  }
}

// The pairs are of every length and closeness, and end in any number of zeros.
test "no step makes a number wider" (seed: u32) {
  var rng = random.new(seed)
  unit = Unit { suffix: if rng.below(4) == 0 { "kg" } else { "" } }
  for length in 1..=17 {
    step = 10.pow(rng.below(length))
    first = rng.below(10.pow(length)) / step * step
    second = first - rng.below(10.pow(1 + rng.below(length))) / step * step
    exact = key_labels(first, second, unit, :full)
    three = key_labels(first, second, unit, :short(3))
    two = key_labels(first, second, unit, :short(2))
    expect_no_wider(label(first, unit, :short(2)), exact[0])
    for side in 0..2 {
      expect_no_wider(three[side], exact[side])
      expect_no_wider(two[side], three[side])
    }
  }
}

// The values are in ten-thousandths.
fn fixed(first: Amount, second: Amount, places: Places) -> Text {
  key_labels(first, second, Unit { prefix: "£" }, :fixed(places)).join(" ")
}

test "fixed places get their zeros, and no letter" {
  expect fixed(924_000, 749_900, 2) == "£92.40 £74.99"
  expect fixed(0, -1_300_000 * one, 1) == "£0.0 −£1,300,000.0"
  expect fixed(max_amount, 1, 4) == "£100,000,000,000,000.0000 £0.0001"
  expect fixed(100 * one, 0, 0) == "£100 £0"
}

test "halves go away from zero, and zero has no sign" {
  expect fixed(-23_450, 9_999_950, 2) == "−£2.35 £1,000.00"
  expect fixed(-23_449, 9_999_949, 2) == "−£2.34 £999.99"
  expect fixed(-40, -50, 2) == "£0.00 −£0.01"
  expect fixed(14_000, 16_000, 0) == "£1 £2"
}

test "values that would look alike get the fewest places that tell them apart" {
  expect fixed(749_912, 749_938, 2) == "£74.991 £74.994"
  expect fixed(749_900, 749_901, 0) == "£74.9900 £74.9901"
  expect fixed(-40, 40, 2) == "−£0.004 £0.004"
  expect fixed(749_912, 749_912, 2) == "£74.99 £74.99"

  // These look alike at two places, but not at one.
  expect fixed(4_490, 4_510, 1) == "£0.4 £0.5"
  expect fixed(4_490, 4_510, 2) == "£0.449 £0.451"
}

// A slow model, from "The key figures' decimals" in README.md. It rounds as on paper, by the first
// digit that's cut off.
fn model_fixed(amount: Amount, unit: Unit, places: Int) -> Text {
  all = "{amount.abs().zero_pad(5)}0"
  cut = all.size - 5 + places
  var kept = all[..cut].to_int() else panic("not a number")
  if all[cut] >= '5' { kept += 1 }

  sign = if amount < 0 and kept > 0 { "−" } else { "" }
  fraction = if places == 0 { "" } else { ".{kept.zero_pad(places).last_bytes(places)}" }
  "{sign}{unit.prefix}{(kept / 10.pow(places)).with_commas()}{fraction}{unit.suffix}"
}

test "fixed labels are the model's" (amount: Amount, gap: i16, unit: Unit, fewest: Places) {
  // The pairs are of every closeness, and some are halves or near zero.
  for first in [Int(amount), amount - amount % 50, amount % one] {
    for distance in [Int(gap), gap / 10, gap / 100, gap / 1000, 0] {
      second = Amount.of(first + distance) else continue
      var places = Int(fewest)
      while first != second
          and model_fixed(first, unit, places) == model_fixed(second, unit, places) {
        places += 1
      }

      expect key_labels(first, second, unit, :fixed(fewest))
        == [model_fixed(first, unit, places), model_fixed(second, unit, places)]
    }
  }
}
