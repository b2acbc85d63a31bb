// Exact fractions of any size. Sample values, alpha and p-values are all kept as these, so nothing
// is rounded until it's printed.
import big { Integer }
import system

// A fraction isn't kept in its lowest terms, so compare two by `is_below`, and not by `==`.
pub data Fraction { numerator: Integer, denominator: Integer }
  where not denominator.negative and not denominator.is_zero()

pub fn Fraction.new(numerator: Int, denominator: Int) -> Fraction {
  require denominator > 0

  Fraction { numerator: Integer.from_int(numerator), denominator: Integer.from_int(denominator) }
}

pub spec fn Fraction.less(self, other: Fraction) -> Bool {
  @numerator.value() * other.denominator.value() < other.numerator.value() * @denominator.value()
}

pub fn Fraction.is_below(self, other: Fraction) -> Bool {
  claim result == @less(other)

  @numerator.mul(other.denominator).compare(other.numerator.mul(@denominator)) < 0
}

pub proof fn order_is_transitive(a: Fraction, b: Fraction, c: Fraction) {
  claim if not b.less(a) and not c.less(b) {
    not c.less(a) and a.less(c) == (a.less(b) or b.less(c))
  }
}

fn power_of_ten(exponent: Size) -> Integer { Integer.from_int(10).pow(exponent) }

// An exponent has at most three digits, so that a short word can't stand for a number that fills
// the memory.
type Exponent = Int where -999 <= it <= 999

// Reads a decimal number, such as 12, -0.5, .25 or 1.5E-03.
pub fn Fraction.read(text: Str) -> Fraction? {
  lower = text.lower_ascii()
  (mantissa, exponent_text) = lower.cut('e')
  exponent = try Exponent.of(try (exponent_text else "0").to_int())
  (whole, after_point) = mantissa.cut('.')
  decimals = after_point else ""
  if not decimals.bytes.all(byte => byte.is_digit()) { return none }

  digits = try Integer.parse_decimal("{whole}{decimals}", system.no_limit)
  Fraction {
    numerator: digits.mul(power_of_ten(max(exponent, 0))),
    denominator: power_of_ten(decimals.size + max(-exponent, 0)),
  }
}

// Returns the nearest decimal with this many places. A half goes away from 0.
pub fn Fraction.rounded(self, places: Size) -> Fraction {
  scale = power_of_ten(places)
  units =
    @numerator.mul(scale).div_rounded(@denominator, :half_up) else panic("a denominator isn't 0")
  Fraction { numerator: units, denominator: scale }
}
