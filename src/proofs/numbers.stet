// The lemmas behind the claims in numbers.stet.
part of numbers

proof fn digits_bound(n: Int) {
  require n > 0
  claim pow10(decimal(n).size) <= 10 * n
}

proof fn power_is_pow10(n: Int) { claim 10.power(n) == pow10(n) }

proof fn rounding_is_near(magnitude: Int, digits: Int, dropped: Int, step: Int) {
  require magnitude >= 0, digits >= 1, dropped >= 0, step == pow10(dropped)
  require dropped == 0 or dropped + digits <= decimal(magnitude).size
  claim is_near((magnitude + step / 2) / step * step, magnitude, digits)

  if dropped > 0 {
    digits_bound(magnitude)
    pow10_of_sum(dropped, digits)
    pow10_grows(dropped + digits, decimal(magnitude).size)
    error = ((magnitude + step / 2) / step * step - magnitude).abs()
    prove 2 * error <= step
    prove 2 * error * pow10(digits) <= step * pow10(digits)
  }
}
