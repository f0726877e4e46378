// Writes the chart's values in full or in short, and decides how far the key values may be rounded.
import unicode
import ./direction
import ./reading

part proofs/numbers

// A value in ten-thousandths, so that all arithmetic on it is exact.
pub type Amount = Int where -max_amount <= it <= max_amount

pub const one = 10_000
pub const max_amount = 100_000_000_000_000 * one

// A count of significant digits. An Amount has at most 19.
pub type Digits = Int where 1 <= it <= 19

// A count of decimal places. An Amount has at most 4.
pub type Places = Int where 0 <= it <= 4

// `short` writes 1.28M for 1,284,500, and rounds a key value to no fewer than so many digits.
// `fixed` writes 92.40 for 92.4, and rounds a key value to no fewer than so many places.
pub type Style = full | short(Digits) | fixed(Places)

// What's written around each number, such as "$" before it or "%" after it. A reader doesn't know
// where a unit starts, so neither side may look like more of the number.
pub data Unit { prefix: Prefix = "", suffix: Suffix = "" }
pub type Prefix = Text where not ends_with_digit(it)
pub type Suffix = Text where not continues_number(it)

fn ends_with_digit(text: Str) -> Bool { text.char_list().last() is some(c) and unicode.is_digit(c) }

fn continues_number(text: Str) -> Bool {
  match text.char_list() {
    [',' | '.' | '\'' | '’' | ' ' | '\u{a0}' | '\u{2009}' | '\u{202f}', next, ..] =>
      unicode.is_digit(next)
    [first, ..] => unicode.is_digit(first)
    [] => false
  }
}

table Scale | letter: Str | places: Int {
  trillions | "T"         | 16
  billions  | "B"         | 13
  millions  | "M"         | 10
  thousands | "K"         | 7
  ones      | ""          | 4
}

// Whether so many decimal places are enough to write an amount exactly.
spec fn has_places(amount: Int, places: Int) -> Bool { amount.abs() % pow10(4 - places) == 0 }

fn Scale.write(self, magnitude: Int, min_places: Places) -> Text {
  require magnitude >= 0
  claim reading.magnitude(result) == magnitude
  claim result.size > 0 and '0' <= result[0] <= '9'
  claim if self is :ones and has_places(magnitude, min_places) {
    reading.places_in(result) == Int(min_places)
  }

  step = 10.pow(@places)
  whole = (magnitude / step).with_commas()
  var fraction = (magnitude % step).zero_pad(@places)
  proof power_is_pow10(@places)
  proof padding_reads_back(magnitude % step, @places)
  while fraction.size > min_places and fraction.ends_with("0") {
    invariant is_fraction(fraction, magnitude % step, @places)

    // Dropping a zero from the end doesn't change what the fraction says.
    proof last_zero_is_idle(fraction, magnitude % step, @places)
    _ = fraction.pop()
  }

  proof number_is_read(magnitude, fraction, self)
  proof places_are_read(magnitude, fraction, self, min_places)
  if fraction.is_empty() { "{whole}{@letter}" } else { "{whole}.{fraction}{@letter}" }
}

// All that stands from a label's minus sign to its digits. The prefix may have a sign of its own.
pub fn Unit.minus_and_prefix(self) -> Text {
  if @prefix.starts_with("−") { @prefix } else { "−{@prefix}" }
}

// The amount that a person reads in a label.
pub spec fn Unit.reading(self, label: [u8]) -> Int? { reading.amount(label, @prefix, @suffix) }

spec fn Unit.decimals(self, label: [u8]) -> Int? { reading.decimals(label, @prefix, @suffix) }

const scale_words: List<Text> = [
  "thousand", "million", "billion", "trillion", "thousands", "millions", "billions", "trillions",
  "k", "m", "mn", "bn",
]

// After a slash comes a unit of measure, as in "€/m²". Fraction, division and full-width slashes
// count too.
fn can_precede_scale(c: Char) -> Bool {
  c.is_space()
    or (unicode.is_punctuation_or_symbol(c) and c is not '/' | '\u{2044}' | '\u{2215}' | '\u{ff0f}')
}

// Whether a suffix's first run of letters is a scale, as in " million" or " €m".
fn names_a_scale(suffix: Str) -> Bool {
  (before, rest) = unicode.split_prefix_where(suffix, c => not unicode.is_letter(c))
  (word, _) = unicode.split_prefix_where(rest, c => unicode.is_letter(c))
  scale_words.has(word.lower_ascii())
    and before.char_list().last() is some(c)
    and can_precede_scale(c)
}

// Whether a scale's letter would read as the end of its number.
fn Unit.allows_letter(self) -> Bool {
  // Such a prefix is drawn between the digits and the letter.
  if @prefix.chars.any(c => direction.is_right_to_left(c)) { return false }
  if names_a_scale(unicode.nfc(@suffix)) { return false }

  // The letter would run into "kg".
  not (@suffix.char_list().first() is some(first) and unicode.is_letter(first))
}

// The largest scale that a magnitude reaches, if the unit allows it.
fn Unit.scale_for(self, magnitude: Int) -> Scale {
  if not @allows_letter() { return :ones }
  Scale.all.first_where(scale => magnitude >= 10.pow(scale.places)) else :ones
}

// Writes the amount exactly, in any style. Only `key_labels` loses digits.
pub fn label(amount: Int, unit: Unit, style: Style) -> Text {
  claim unit.reading(result) == amount
  claim if style is :fixed(places) and has_places(amount, places) {
    unit.decimals(result) == Int(places)
  }

  magnitude = amount.abs()

  // A letter is wider than a digit, so it has to save two. 1,230 doesn't become 1.23K.
  uses_letter = style is :short(_) and magnitude % (100 * one) == 0
  scale = if uses_letter { unit.scale_for(magnitude) } else { Scale.ones }
  sign = if amount < 0 { "−" } else { "" }
  number = scale.write(magnitude, if style is :fixed(places) { places } else { 0 })
  proof unit_is_read(number, unit.prefix, unit.suffix, magnitude)
  "{sign}{unit.prefix}{number}{unit.suffix}"
}

// Whether a value is as close as so many significant digits have to be: within 5% for two digits,
// and 0.5% for three.
pub spec fn is_near(shown: Int, exact: Int, digits: Int) -> Bool {
  (shown - exact).abs() * pow10(digits) <= 5 * exact.abs()
}

// Rounds to significant digits, with halves going away from zero. It keeps a digit that would only
// turn into a zero, since 960K is no shorter than 962K.
fn round_to_digits(amount: Amount, digits: Digits, unit: Unit) -> Int {
  claim is_near(result, amount, digits)

  magnitude = amount.abs()
  var dropped = ("{magnitude}".size - digits).clamp(0, unit.scale_for(magnitude).places)
  if dropped == Scale.ones.places + 1 { dropped -= 1 }  // One zero doesn't earn a letter.
  step = 10.pow(dropped)
  proof rounding_is_near(magnitude, digits, dropped, step)
  amount.sign() * ((magnitude + step / 2) / step * step)
}

// Rounds two values to the fewest digits, from `fewest` up, that still tell the truth about the gap
// between them. So 1,249,000 and 1,251,000 become neither 1.25M twice, nor 1.2M and 1.3M.
pub fn round_pair(first: Amount, second: Amount, fewest: Digits, unit: Unit) -> (Int, Int) {
  // Different values stay different, equal ones stay equal, and the larger stays the larger.
  claim (result.0 == result.1) == (first == second)
  claim (result.0 < result.1) == (first < second)

  // The gap that a reader works out is within a quarter of the real one.
  claim 4 * ((result.0 - result.1) - (first - second)).abs() <= (first - second).abs()

  // Each stays near its own true value.
  claim is_near(result.0, first, fewest) and is_near(result.1, second, fewest)

  gap = first - second
  for digits in fewest..19 {
    rounded = (round_to_digits(first, digits, unit), round_to_digits(second, digits, unit))
    proof pow10_grows(fewest, digits)
    if (rounded.0 - rounded.1 - gap).abs() <= gap.abs() / 4 { return rounded }
  }

  (first, second)
}

// Whether a value is the nearest that has so many places. Of two that are as near, it's the one
// farther from zero.
spec fn is_rounded(shown: Int, exact: Int, places: Int) -> Bool {
  step = pow10(4 - places)
  error = (shown - exact).abs()
  has_places(shown, places)
    and (2 * error < step or (2 * error == step and shown.abs() > exact.abs()))
}

fn round_to_places(amount: Amount, places: Places) -> Int {
  claim is_rounded(result, amount, places)

  step = 10.pow(4 - places)
  amount.sign() * ((amount.abs() + step / 2) / step * step)
}

// Whether different values round to the same one.
spec fn look_alike(first: Int, second: Int, places: Int) -> Bool {
  first != second and any shown: Int {
    is_rounded(shown, first, places) and is_rounded(shown, second, places)
  }
}

// The fewest places, from `fewest` up, at which different values stay different. So 74.991 and
// 74.994 don't become 74.99 twice.
pub fn places_apart(first: Amount, second: Amount, fewest: Places) -> Places {
  claim result >= fewest
  claim every fewer in fewest..result { look_alike(first, second, fewer) }
  claim if first != second {
    round_to_places(first, result) != round_to_places(second, result)
  }

  if first == second { return fewest }
  for places in fewest..4 {
    if round_to_places(first, places) != round_to_places(second, places) { return places }
  }

  4
}

// What a reader may rely on in the labels of two key values. Each reads as its value, exactly or to
// the style's digits or places, and together they have the right order. Shortened ones also have
// nearly the right gap. Fixed ones have just the style's places, unless they'd then look alike.
pub spec fn tell_truth(
  labels: [Text; 2],
  first: Int,
  second: Int,
  unit: Unit,
  style: Style,
) -> Bool {
  a = unit.reading(labels[0]) else return false
  b = unit.reading(labels[1]) else return false
  are_accurate = match style {
    :full => a == first and b == second
    :short(digits) => is_near(a, first, digits)
      and is_near(b, second, digits)
      and 4 * ((a - b) - (first - second)).abs() <= (first - second).abs()
    :fixed(fewest) => any places in fewest..=4 {
      is_rounded(a, first, places)
        and is_rounded(b, second, places)
        and unit.decimals(labels[0]) == places
        and unit.decimals(labels[1]) == places
        and every fewer in fewest..places { look_alike(first, second, fewer) }
    }
  }

  are_accurate and (a == b) == (first == second) and (a < b) == (first < second)
}

fn fixed_labels(first: Amount, second: Amount, unit: Unit, places: Places) -> [Text; 2] {
  [
    label(round_to_places(first, places), unit, :fixed(places)),
    label(round_to_places(second, places), unit, :fixed(places)),
  ]
}

pub fn key_labels(first: Amount, second: Amount, unit: Unit, style: Style) -> [Text; 2] {
  claim tell_truth(result, first, second, unit, style)
  claim if first != second { result[0] != result[1] }

  shown = match style {
    :full => (first, second)
    :short(fewest) => round_pair(first, second, fewest, unit)
    :fixed(fewest) => return fixed_labels(first, second, unit, places_apart(first, second, fewest))
  }

  [label(shown.0, unit, style), label(shown.1, unit, style)]
}
