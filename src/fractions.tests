import ./helpers { number }

fn is_same(a: Fraction, b: Fraction) -> Bool { not a.is_below(b) and not b.is_below(a) }

test "a number may be spelled in many ways" {
  expect is_same(number(each("1.5", "+1.50", "01.5", "15e-1", "0.015E+02")), Fraction(3, 2))
  expect is_same(number(each("-.25", "-0.25", "-25E-02")), Fraction(-1, 4))
  expect is_same(number(each("0", "-0", "0.", ".0", "0e999")), Fraction(0, 1))
}

test "anything else is refused" {
  expect Fraction.read(each("", ".", "-", "1,5", "1.2.3", ".-5", "--1", " 1", "1_0", "1/2")) is none
  expect Fraction.read(each("nan", "inf", "e5", "1e", "1e1.5", "1e1000", "0x10", "٣")) is none
  expect Fraction.read(each("+", "+-1", "-+1", "++1", "1-", "1e1E1", "1E1e1", "1e-1000")) is none
}

test "numbers that a float can't tell apart stay apart" {
  expect number("0.1").is_below(number("0.10000000000000000000001"))
  expect number("1e998").is_below(number("1e999"))
  expect number("0").is_below(number("1e-999"))
}

test "decimals are ordered as their digits say" (a: i32, b: i32) {
  expect number("{a}e-3").is_below(number("{b}.0e-3")) == (a < b)
}

type Zeros = Int where 0 <= it <= 3
data Spelling { leading: Zeros, trailing: Zeros, point_at: u8, has_plus: Bool, is_upper: Bool }

test "zeros, a moved point and an exponent leave a number alone" (n: i32, spelling: Spelling) {
  digits = "0".repeat(spelling.leading) + "{Int(n).abs()}" + "0".repeat(spelling.trailing)
  point_at = Int(spelling.point_at) % (digits.size + 1)
  exponent = digits.size - point_at - spelling.trailing
  sign = if n < 0 { "-" } else if spelling.has_plus { "+" } else { "" }
  letter = if spelling.is_upper { "E" } else { "e" }
  text = "{sign}{digits[..point_at]}.{digits[point_at..]}{letter}{exponent}"
  expect is_same(number(text), Fraction(n, 1))
}

test "a value is written as a plain decimal" {
  (written, plain) = each(
    ("+2.50", "2.5"),
    (".5", "0.5"),
    ("-.050", "-0.05"),
    ("1e2", "100"),
    ("100.00", "100"),
    ("007.", "7"),
    ("-0", "0"),
    ("-0.0e-9", "0"),
    ("0e9", "0"),
  )
  expect number(written).plain_decimal() == plain
}

test "the largest exponents are written out" {
  expect number("1.0e999").plain_decimal() == "1{"0".repeat(999)}"
  expect number("-1.0e-999").plain_decimal() == "-0.{"0".repeat(998)}1"
}

test "a plain decimal reads back as the same number" (digits: Int, exponent: i8) {
  value = number("{digits}e{exponent}")
  expect is_same(number(value.plain_decimal()), value)
}

test "an exponent counts toward how finely a decimal is written" {
  expect places_in(each("13", "13.", "+013", "1.3e1")) == 0
  expect places_in(each("2.50", "-.50", "250e-2", "0.250E+01")) == 2
  expect places_in("1E3") == -3
}
