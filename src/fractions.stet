// Exact fractions of any size. Sample values, alpha and p-values are all kept as these, so nothing
// is rounded until it's printed.
part proofs/fractions

import big { Integer, Nat }
import system

// A fraction isn't kept in its lowest terms, so compare two by `is_below`, and not by `==`.
pub data Fraction { numerator: Integer, denominator: Integer }
  where not denominator.negative and not denominator.is_zero()

pub fn Fraction.new(numerator: Int, denominator: Int) -> Fraction {
  require denominator > 0

  Fraction { numerator: Integer.from_int(numerator), denominator: Integer.from_int(denominator) }
}

pub spec fn Fraction.less(self, other: Fraction) -> Bool {
  @numerator.value() * other.denominator.value() < other.numerator.value() * @denominator.value()
}

pub fn Fraction.is_below(self, other: Fraction) -> Bool {
  claim result == @less(other)

  @numerator.mul(other.denominator).compare(other.numerator.mul(@denominator)) < 0
}

fn power_of_ten(exponent: Size) -> Integer {
  claim result.value() == pow10(exponent) by { powers_of_ten_agree(exponent) }

  Integer.from_int(10).pow(exponent)
}

// An exponent has at most three digits, so that a short word can't stand for a number that fills
// the memory.
type Exponent = Int where -999 <= it <= 999

// The parts of a decimal number as it's written. Those of -1.50E+3 are -, 1, ., 50, E and +3.
pub spec data Numeral {
  sign: List<u8>,
  whole: List<u8>,
  point: List<u8>,
  decimals: List<u8>,
  letter: List<u8>,
  exponent: List<u8>,
}

pub spec fn are_digits(text: [u8]) -> Bool {
  every byte in text { '0' <= byte <= '9' }
}

pub spec fn Numeral.spells(self, text: [u8]) -> Bool {
  has_exponent =
    (@letter == "e" or @letter == "E") and parsed_int(@exponent) is some(n) and -999 <= n <= 999
  text == @sign + @whole + @point + @decimals + @letter + @exponent
    and (@sign == "" or @sign == "+" or @sign == "-")
    and are_digits(@whole)
    and are_digits(@decimals)
    and @whole.size + @decimals.size > 0
    and (@point == "." or (@point == "" and @decimals == ""))
    and (has_exponent or (@letter == "" and @exponent == ""))
}

pub spec fn Numeral.stands_for(self, value: Fraction) -> Bool {
  digits = value_of_digits(@whole + @decimals, 10)
  exponent = parsed_int(@exponent) else 0
  value.numerator.value() == (if @sign == "-" { -digits } else { digits }) * pow10(max(exponent, 0))
    and value.denominator.value() == pow10(@decimals.size + max(-exponent, 0))
}

pub spec fn Fraction.is_written_as(self, text: [u8]) -> Bool {
  opaque
  any numeral: Numeral { numeral.spells(text) and numeral.stands_for(self) }
}

pub spec fn is_decimal(text: [u8]) -> Bool {
  opaque
  any numeral: Numeral { numeral.spells(text) }
}

// Reads a decimal number, such as 12, -0.5, .25 or 1.5E-03.
pub fn Fraction.read(text: Str) -> Fraction? {
  // **A number that's read is exactly the decimal that was written.**
  claim if result is some(value) { value.is_written_as(text) }

  // **Every decimal is accepted, however it's spelled.**
  claim (result is not none) == is_decimal(text)
  claim every numeral: Numeral {
    if numeral.spells(text) { result is some(value) and numeral.stands_for(value) }
  } by {
    split_finds_numeral(numeral, text)
  }

  parts = split(text)
  exponent = try Exponent.of(try (parts.exponent else "0").to_int())
  magnitude = try Nat.parse_decimal(parts.whole + parts.decimals, system.no_limit)
  digits = Integer.from_sign_and_magnitude(parts.is_negative, magnitude)
  number = Fraction {
    numerator: digits.mul(power_of_ten(max(exponent, 0))),
    denominator: power_of_ten(parts.decimals.size + max(-exponent, 0)),
  }

  prove numeral_in(text).spells(text)
  prove numeral_in(text).stands_for(number)
  number
}

data Parts { is_negative: Bool, whole: Str, decimals: Str, exponent: Str? }

// Only cuts the text up. The parts may not be digits.
fn split(text: Str) -> Parts {
  claim result.is_negative == (numeral_in(text).sign == "-")
  claim result.whole == numeral_in(text).whole and result.decimals == numeral_in(text).decimals
  claim (result.exponent is none) == (numeral_in(text).letter == "")
  claim (result.exponent else "") == numeral_in(text).exponent

  unsigned = text.strip_prefix("-") else text.trim_prefix("+")
  (mantissa, exponent) = unsigned.cut(if unsigned.has('E') { 'E' } else { 'e' })
  (whole, decimals) = mantissa.cut('.')
  Parts { is_negative: text.starts_with("-"), whole, decimals: decimals else "", exponent }
}

// How finely a decimal is written: 2 for both 2.50 and 250e-2, and -3 for 1E3. The text has to be
// one that `read` accepts.
pub fn places_in(text: Str) -> Int {
  parts = split(text)
  exponent = (parts.exponent else "0").to_int() else panic("the text is a decimal")
  parts.decimals.size - exponent
}

// Returns the nearest decimal with this many places. A half goes away from 0.
pub fn Fraction.rounded(self, places: Size) -> Fraction {
  claim result.denominator.value() == pow10(places)
  claim big.is_rounded_quotient(
    result.numerator.value(),
    @numerator.value() * pow10(places),
    @denominator.value(),
    :half_up,
  )

  scale = power_of_ten(places)
  units =
    @numerator.mul(scale).div_rounded(@denominator, :half_up) else panic("a denominator isn't 0")
  Fraction { numerator: units, denominator: scale }
}

// Writes a number with no exponent, plus sign or needless zeros. Its denominator has to be a power
// of ten, as it is in any number from `read`.
pub fn Fraction.plain_decimal(self) -> Text {
  places = @denominator.decimal().size - 1
  if places == 0 { return @numerator.decimal() }

  sign = if @numerator.negative { "-" } else { "" }
  digits = @numerator.magnitude.decimal().pad_start(places + 1, '0')
  point = digits.size - places
  "{sign}{digits[..point]}.{digits[point..]}".without_trailing_zeros()
}
