// Writes a p-value as a decimal that can't mislead a reader who compares it with alpha.
part proofs/rounding

import ./fractions { Fraction, are_digits }

pub spec fn is_probability(p: Fraction) -> Bool {
  0 <= p.numerator.value() <= p.denominator.value()
}

// A decimal as a count of its last place, so that 0.0500 is 500 units with 4 places.
pub spec data Printed { units: Int, places: Int }

// What a reader makes of one digit, a point and more digits.
pub spec fn printed(text: [u8]) -> Printed? {
  if text.size < 2 or text[1] != '.' or not are_digits(text[..1] + text[2..]) { return none }
  Printed { units: value_of_digits(text[..1] + text[2..], 10), places: text.size - 2 }
}

// It's within half a unit of p, and is the higher of two that are equally near.
spec fn Printed.is_nearest(self, p: Fraction) -> Bool {
  error = @units * p.denominator.value() - p.numerator.value() * pow10(@places)
  -p.denominator.value() < 2 * error <= p.denominator.value()
}

pub spec fn Printed.is_above(self, alpha: Fraction) -> Bool {
  alpha.numerator.value() * pow10(@places) < @units * alpha.denominator.value()
}

// It's 0 only if p is, and a reader who compares it with alpha reaches the same conclusion.
spec fn Printed.is_faithful(self, p: Fraction, alpha: Fraction) -> Bool {
  (@units == 0) == (p.numerator.value() == 0) and @is_above(alpha) == alpha.less(p)
}

spec fn would_mislead(p: Fraction, alpha: Fraction, places: Int) -> Bool {
  opaque
  any shorter: Printed {
    shorter.places == places and shorter.is_nearest(p) and not shorter.is_faithful(p, alpha)
  }
}

// Rounds a p-value to four places, or to more if it would look like 0 or cross alpha. Some number
// of places is always enough, since alpha is a decimal.
pub fn decimal_text(p: Fraction, alpha: Fraction) -> Text {
  // **The printed decimal is the nearest one of its length, and never shows 0 or crosses alpha.**
  claim if is_probability(p) {
    printed(result) is some(shown) and shown.is_nearest(p) and shown.is_faithful(p, alpha)
  }

  // **It has four places, or the fewest more that don't mislead.**
  claim if is_probability(p) {
    printed(result) is some(shown)
      and shown.places >= 4
      and every fewer in 4..shown.places { would_mislead(p, alpha, fewer) }
  }

  var places = 4
  while is_misleading(p.rounded(places), p, alpha) {
    invariant if is_probability(p) {
      every fewer in 4..places { would_mislead(p, alpha, fewer) }
    }

    proof misleads(Printed { units: p.rounded(places).numerator.value(), places }, p, alpha)
    places += 1
  }

  units = p.rounded(places).numerator
  digits = units.decimal().pad_start(places + 1, '0')
  proof reads_back(Printed { units: units.value(), places }, p, digits)
  "{digits[..1]}.{digits[1..]}"
}

fn is_misleading(rounded: Fraction, p: Fraction, alpha: Fraction) -> Bool {
  rounded.numerator.is_zero() != p.numerator.is_zero()
    or alpha.is_below(rounded) != alpha.is_below(p)
}
