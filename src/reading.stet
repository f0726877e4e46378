// How a person reads a number on a chart. It's only for claims, and has to share nothing with the
// code that writes the numbers.

pub const minus = "−"

// The amount that a label such as "−$1.25M" stands for, in ten-thousandths. It's none unless the
// label is a number with exactly this prefix and suffix.
pub spec fn amount(label: [u8], prefix: [u8], suffix: [u8]) -> Int? {
  signed = try label.strip_suffix(suffix)
  if signed.strip_prefix(minus + prefix) is some(number) { return -(try magnitude(number)) }
  magnitude(try signed.strip_prefix(prefix))
}

// How many decimal places a label has, counting zeros.
pub spec fn decimals(label: [u8], prefix: [u8], suffix: [u8]) -> Int? {
  signed = try label.strip_suffix(suffix)
  if signed.strip_prefix(minus + prefix) is some(number) { return places_in(number) }
  places_in(try signed.strip_prefix(prefix))
}

// It's 2 for "92.40" and 0 for "1,250". It's none if the number ends with a letter or a point.
pub spec fn places_in(number: [u8]) -> Int? {
  if (try number.last()) is not '0'..='9' { return none }
  (_, after_point) = number.cut('.')
  fraction = after_point else return 0
  fraction.size
}

// Reads "1,250" or "1.25M".
pub spec fn magnitude(number: [u8]) -> Int? {
  zeros = match try number.last() {
    'K' => 3
    'M' => 6
    'B' => 9
    'T' => 12
    else => return shifted(number, 4)
  }

  shifted(number[..number.size - 1], 4 + zeros)
}

// Reads "1,250" or "1.25", and moves its point so many places to the right.
pub spec fn shifted(number: [u8], places: Int) -> Int? {
  (grouped, after_point) = number.cut('.')
  whole = try digits(grouped.filter(c => c != ','))
  fraction = after_point else return whole * pow10(places)
  if fraction.size > places { return none }
  whole * pow10(places) + (try digits(fraction)) * pow10(places - fraction.size)
}

pub spec fn digits(text: [u8]) -> Int? {
  if text.size > 0 and every c in text { '0' <= c <= '9' } {
    value_of_digits(text, 10)
  } else {
    none
  }
}
