import ./helpers { number }

test "a p-value is shown to four places" {
  expect decimal_text(Fraction(1, 20), number("0.05")) == "0.0500"
  expect decimal_text(Fraction(2, 3), number("0.05")) == "0.6667"
  expect decimal_text(Fraction(1, 32), number("0.05")) == "0.0313"
  expect decimal_text(Fraction(7, 7), number("0.05")) == "1.0000"
}

test "it gets more places if four would mislead" {
  expect decimal_text(Fraction(5004, 100_000), number("0.05")) == "0.05004"
  expect decimal_text(Fraction(1, 32), number("0.03125")) == "0.03125"
  expect decimal_text(Fraction(1, 184_756), number("0.05")) == "0.00001"
}

test "rounding up may carry into the whole number" {
  expect decimal_text(Fraction(99_999, 100_000), number("0.05")) == "1.0000"
  expect decimal_text(Fraction(99_999, 100_000), number("0.99999")) == "0.99999"
}

type GroupCount = Int where 1 <= it <= 1_000_000_000
type AlphaPlaces = Int where 1 <= it <= 9
type Nudge = Int where -1 <= it <= 1

// Long division, which gives one more place at a time until the rounded digits won't mislead.
fn by_long_division(unusual: Int, all: Int, alpha_units: Int, alpha_scale: Int) -> Text {
  is_significant = unusual * alpha_scale <= alpha_units * all
  var quotient = i128(unusual / all), remainder = unusual % all, scale = i128(1)
  loop {
    quotient = 10 * quotient + 10 * remainder / all
    remainder = 10 * remainder % all
    scale *= 10
    units = quotient + Int(2 * remainder >= all)
    if scale >= 10_000
        and units > 0
        and (units * alpha_scale <= scale * alpha_units) == is_significant {
      decimals = "{scale + units % scale}"
      return "{units / scale}.{decimals[1..]}"
    }
  }
}

test "it matches long division, with an alpha close to it" (
  a: GroupCount,
  b: GroupCount,
  alpha_places: AlphaPlaces,
  nudge: Nudge,
) {
  (unusual, all) = (min(a, b), max(a, b))
  scale = 10.pow(alpha_places)
  alpha_units = (unusual * scale / all + nudge).clamp(1, scale - 1)
  expect decimal_text(Fraction(unusual, all), Fraction(alpha_units, scale))
    == by_long_division(unusual, all, alpha_units, scale)
}
