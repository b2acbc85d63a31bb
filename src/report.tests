import ./generator { Generator, Probability, RawKey }
import ./helpers { exercise, number }

// The conclusion and p-value of "shared ranks only", if the bell curve gives `p`. Alpha has to be
// below 5/6, so that the old key here is wrong.
fn trial_shown(p: Probability, alpha: Str) -> Text {
  Generator.answer.answer_next(RawKey { total: 4, p: 0, is_significant: true })
  Generator.bell_curve.answer_next(p)
  tied = exercise("1 2", "2 1", :less, alpha)
  trial = describe(tied, Recheck.of_exercise(tied)).lines()[2]
  trial.trim_prefix("  shared ranks only  rank total 5").words().list().join(" ")
}

test "a trial's p-value may be any float from 0 to 1" {
  (p, shown) = each(
    (0.0, "significant p < 1e-12"),
    (-0.0, "significant p < 1e-12"),
    (0.05, "significant p = 0.0500"),
    (1.0, "not significant p = 1.0000"),
    (F64.from_bits(1), "significant p < 1e-12"),
    (9.999999999999998e-13, "significant p < 1e-12"),
    (1e-12, "significant p = 0.000000000001"),
  )
  expect trial_shown(p, "0.05") == shown
}

test "a trial's tiny p-value is written out if it isn't significant" {
  expect trial_shown(F64.from_bits(1), "1e-999") == "not significant p = 0.{"0".repeat(322)}1"
}

// These give p-values of every size, from 0.99 down to those that a float takes for 0.
type Digits = Int where 0 <= it <= 99
type Zeros = Int where 0 <= it <= 330

test "a trial never shows 0, or a p-value that its conclusion disagrees with" (
  digits: Digits,
  zeros: Zeros,
  other_zeros: Zeros,
) {
  p = "0.{"0".repeat(zeros)}{digits}".to_float() else panic("not a number")
  written = p.without_exponent()
  alpha = each(
    "0.05",
    "1e-12",
    "1e-999",
    "5e-{other_zeros + 1}",
    written,
    "{written}00000000000000000001",
  )
  if not (number("0").is_below(number(alpha)) and number(alpha).is_below(Fraction(5, 6))) { return }

  is_significant = not number(alpha).is_below(number(written))
  line = trial_shown(p, alpha)
  if is_significant and p < 1e-12 {
    expect line == "significant p < 1e-12"
  } else {
    shown = number(line.trim_prefix("{conclusion(is_significant)} p = "))
    expect number("0").is_below(shown) and number(alpha).is_below(shown) != is_significant
  }
}
