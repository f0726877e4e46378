// The lemmas behind the claims in numbers.stet.
part of numbers

proof fn digits_bound(n: Int) {
  require n > 0
  claim pow10(decimal(n).size) <= 10 * n
}

proof fn power_is_pow10(n: Int) { claim 10.power(n) == pow10(n) }

// Rounding moves a value by at most half a step, which is small beside the digits that are kept.
proof fn rounding_is_near(magnitude: Int, digits: Int, dropped: Int, step: Int) {
  require magnitude >= 0, digits >= 1, dropped >= 0, step == pow10(dropped)
  require dropped == 0 or dropped + digits <= decimal(magnitude).size
  claim is_near((magnitude + step / 2) / step * step, magnitude, digits)

  if dropped > 0 {
    digits_bound(magnitude)
    pow10_of_sum(dropped, digits)
    pow10_grows(dropped + digits, decimal(magnitude).size)
  }
}

// Whether these digits, with zeros added to fill so many places, spell the remainder.
spec fn is_fraction(digits: [u8], remainder: Int, places: Int) -> Bool {
  digits.size <= places
    and value_of_digits(digits, 10) * pow10(places - digits.size) == remainder
    and every c in digits { '0' <= c <= '9' }
}

proof fn padding_reads_back(remainder: Int, places: Int) {
  require 0 <= remainder < pow10(places), remainder <= Int.max_value(), places >= 1
  claim is_fraction(zero_padded(remainder, places), remainder, places)

  number_reads_back(remainder, places)
}

proof fn last_zero_is_idle(digits: [u8], remainder: Int, places: Int) {
  require is_fraction(digits, remainder, places), digits.last() == '0'
  claim is_fraction(digits[..digits.size - 1], remainder, places)
}

spec fn with_fraction(whole: Int, fraction: [u8]) -> [u8] {
  if fraction.size == 0 {
    decimal_with_commas(whole)
  } else {
    decimal_with_commas(whole) + ['.'] + fraction
  }
}

proof fn point_is_read(whole: Int, fraction: [u8], remainder: Int, places: Int) {
  require whole >= 0, is_fraction(fraction, remainder, places)
  claim reading.shifted(with_fraction(whole, fraction), places) == whole * pow10(places) + remainder

  decimal_without_commas(whole)
  cut_join(decimal_with_commas(whole), '.', fraction)
}

proof fn number_is_read(magnitude: Int, fraction: [u8], scale: Scale) {
  spec step = pow10(scale.places)

  require magnitude >= 0, is_fraction(fraction, magnitude % step, scale.places)

  claim reading.magnitude(with_fraction(magnitude / step, fraction) + scale.letter) == magnitude

  point_is_read(magnitude / step, fraction, magnitude % step, scale.places)
}

// Once its idle zeros are gone, a fraction has no more places than it was asked to keep.
proof fn places_are_read(magnitude: Int, fraction: [u8], scale: Scale, min_places: Places) {
  spec step = pow10(scale.places)

  require magnitude >= 0, is_fraction(fraction, magnitude % step, scale.places)
  require fraction.size == min_places or (fraction.size > min_places and fraction.last() != '0')

  claim if scale is :ones and has_places(magnitude, min_places) {
    reading.places_in(with_fraction(magnitude / step, fraction)) == Int(min_places)
  }

  decimal_without_commas(magnitude / step)
  cut_join(decimal_with_commas(magnitude / step), '.', fraction)
}

// Even a prefix that starts with minus signs can't make a positive number look negative.
proof fn no_false_minus(text: [u8], prefix: [u8], at: Int) {
  require text.starts_with(prefix), text.starts_with(reading.minus + prefix), 0 <= at <= prefix.size
  decreases at
  claim text[at] >= 128

  if at >= 3 { no_false_minus(text, prefix, at - 3) }
}

proof fn unit_is_read(number: [u8], prefix: [u8], suffix: [u8], magnitude: Int) {
  require number.size > 0, '0' <= number[0] <= '9', reading.magnitude(number) == magnitude
  claim reading.amount(prefix + number + suffix, prefix, suffix) == magnitude
  claim reading.amount(reading.minus + prefix + number + suffix, prefix, suffix) == -magnitude
  claim reading.decimals(prefix + number + suffix, prefix, suffix) == reading.places_in(number)
  claim reading.decimals(reading.minus + prefix + number + suffix, prefix, suffix)
    == reading.places_in(number)

  if (prefix + number).starts_with(reading.minus + prefix) {
    no_false_minus(prefix + number, prefix, prefix.size)
  }
}
