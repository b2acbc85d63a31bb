// Lemmas about printing decimals.
part of rounding

proof fn misleads(shown: Printed, p: Fraction, alpha: Fraction) {
  claim if shown.is_nearest(p) and not shown.is_faithful(p, alpha) {
    would_mislead(p, alpha, shown.places)
  }
}

proof fn reads_back(shown: Printed, p: Fraction, digits: [u8]) {
  require shown.places >= 0, digits == signed_decimal(shown.units).pad_start(shown.places + 1, '0')

  claim if is_probability(p) and shown.is_nearest(p) {
    printed(digits[..1] + "." + digits[1..]) == some(shown)
  }

  if is_probability(p) and shown.is_nearest(p) {
    unpadded = decimal(shown.units)
    digits_fit(shown.units, shown.places + 1)
    digits_are_chars(unpadded)
    int_reads_back(shown.units, shown.places + 1)
  }
}

proof fn digits_fit(n: Int, count: Int) {
  require count >= 1, 0 <= n < pow10(count)

  claim decimal(n).size <= count

  if n >= 10 { digits_fit(n / 10, count - 1) }
}

proof fn digits_are_chars(digits: [u8]) {
  require are_digits(digits)

  claim digits.char_count() == digits.size

  if digits.size > 0 { digits_are_chars(digits[..digits.size - 1]) }
}
