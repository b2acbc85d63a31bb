import ./helpers { number }

test "a p-value is shown to four places" {
  expect decimal_text(Fraction(1, 20), number("0.05")) == "0.0500"
  expect decimal_text(Fraction(2, 3), number("0.05")) == "0.6667"
  expect decimal_text(Fraction(1, 32), number("0.05")) == "0.0313"
  expect decimal_text(Fraction(7, 7), number("0.05")) == "1.0000"
}

test "it gets more places if four would mislead" {
  expect decimal_text(Fraction(5004, 100_000), number("0.05")) == "0.05004"
  expect decimal_text(Fraction(1, 32), number("0.03125")) == "0.03125"
  expect decimal_text(Fraction(1, 184_756), number("0.05")) == "0.00001"
}
