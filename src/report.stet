// Words the results for the teacher. This is the only place where a p-value is rounded.
part proofs/report

import printf
import unicode
import ./exact
import ./exercises { Exercise }
import ./fractions { Fraction, are_digits }
import ./generator { Key }
import ./ranks { Ranking }
import ./recheck { Cause, CurveAnswer, Recheck }

pub fn describe(exercise: Exercise, checked: Recheck) -> Text {
  // **The heading says how many values were ranked for each sample.**
  spec name = printf.replace_control_chars(exercise.row.name)
  spec ranked = Ranking.shared(exercise.first, exercise.second)
  claim result.starts_with(
    "{name} (sizes {ranked.first_size} and {ranked.ranks.size - ranked.first_size}, "
  )

  // "Shared ranks only" shows this recheck's trial, by this exercise's alpha.
  claim before curve_line(_, answer, alpha) {
    checked.change is some(change)
      and change.trials is some(trials)
      and answer == trials.ties_fixed
      and alpha == exercise.alpha
  }

  verdict = if checked.change is some(change) {
    "CHANGED by {blame(change.cause)}"
  } else {
    "the conclusion stands"
  }

  var lines = List<List<Text>>()
  lines.push(key_line(checked.key))
  if checked.change is some(change) and change.trials is some(trials) {
    lines.push(curve_line(checked.answer.doubled_total, trials.ties_fixed, exercise.alpha))
    lines.push(exact_line("exact count only", trials.approximation_fixed, exercise.alpha))
  }

  lines.push(exact_line("new answer", checked.answer, exercise.alpha))
  sizes = "sizes {exercise.first.size} and {exercise.second.size}, "
  "{heading(exercise, sizes)}: {verdict}\n{unicode.format_table(lines, [])}"
}

// `lead` goes first in the parentheses. A worked key's heading has none.
pub fn heading(exercise: Exercise, lead: Str = "") -> Text {
  name = printf.replace_control_chars(exercise.row.name)
  "{name} ({lead}{exercise.alternative.word}, alpha {exercise.row.alpha})"
}

table blame(cause: Cause) -> Str {
  :ties          => "ties"
  :approximation => "the approximation"
  :either        => "ties or the approximation, either alone"
  :both          => "ties and the approximation together"
}

pub fn summary(changed_names: [Text], exercise_count: Int) -> Text {
  var text =
    "Changed: {changed_names.size.with_commas()} of {exercise_count.with_noun("exercise")}\n"
  for name in changed_names { text.add("  {printf.replace_control_chars(name)}\n") }
  text
}

// The key has four places, as the generator prints it.
fn key_line(key: Key) -> List<Text> {
  line("old key", 2 * key.total, "p = {key.estimate.p.to_fixed(4)}", key.estimate.is_significant)
}

spec fn is_judged_by(answer: CurveAnswer, alpha: Fraction) -> Bool {
  is_probability(answer.p)
    and alpha.numerator.value() > 0
    and answer.is_significant == not alpha.less(answer.p)
}

fn curve_line(doubled_total: Int, answer: CurveAnswer, alpha: Fraction) -> List<Text> {
  spec is_tiny = answer.p.numerator.value() * pow10(12) < answer.p.denominator.value()
  claim result.size == 4 and result[2] == conclusion(answer.is_significant)

  // **A bound is shown exactly when the p-value is significant and below it.**
  claim (result[3] == "p < 1e-12") == (answer.is_significant and is_tiny)

  // **Any other p-value is shown as a decimal that isn't 0, and agrees with the conclusion.**
  claim if is_judged_by(answer, alpha) and result[3] != "p < 1e-12" {
    result[3] == "p = {decimal_text(answer.p, alpha)}"
      and printed(decimal_text(answer.p, alpha)) is some(shown)
      and shown.units != 0
      and answer.is_significant == not shown.is_above(alpha)
  }

  // The generator's floats give 0 for a p-value that's small enough.
  is_bounded = answer.is_significant and answer.p.is_below(Fraction(1, 1_000_000_000_000))
  p: Text = if is_bounded { "p < 1e-12" } else { "p = {decimal_text(answer.p, alpha)}" }
  line("shared ranks only", doubled_total, p, answer.is_significant)
}

fn exact_line(label: Str, answer: exact.Answer, alpha: Fraction) -> List<Text> {
  line(label, answer.doubled_total, "p = {exact_text(answer.p, alpha)}", answer.is_significant)
}

pub fn exact_text(p: Fraction, alpha: Fraction) -> Text {
  "{p.numerator}/{p.denominator} = {decimal_text(p, alpha)}"
}

fn line(label: Str, doubled_total: Int, p: Str, is_significant: Bool) -> List<Text> {
  ["  {label}", "rank total {halved(doubled_total)}", conclusion(is_significant), p]
}

pub fn conclusion(is_significant: Bool) -> Str {
  if is_significant { "significant" } else { "not significant" }
}

pub fn halved(doubled: Int) -> Text {
  if doubled % 2 == 0 { "{doubled / 2}" } else { "{doubled / 2}.5" }
}

spec fn is_probability(p: Fraction) -> Bool { 0 <= p.numerator.value() <= p.denominator.value() }

// A decimal as a count of its last place, so that 0.0500 is 500 units with 4 places.
spec data Printed { units: Int, places: Int }

// What a reader makes of one digit, a point and more digits.
spec fn printed(text: [u8]) -> Printed? {
  if text.size < 2 or text[1] != '.' or not are_digits(text[..1] + text[2..]) { return none }
  Printed { units: value_of_digits(text[..1] + text[2..], 10), places: text.size - 2 }
}

// It's within half a unit of p, and is the higher of two that are equally near.
spec fn Printed.is_nearest(self, p: Fraction) -> Bool {
  error = @units * p.denominator.value() - p.numerator.value() * pow10(@places)
  -p.denominator.value() < 2 * error <= p.denominator.value()
}

spec fn Printed.is_above(self, alpha: Fraction) -> Bool {
  alpha.numerator.value() * pow10(@places) < @units * alpha.denominator.value()
}

// It's 0 only if p is, and a reader who compares it with alpha reaches the same conclusion.
spec fn Printed.is_faithful(self, p: Fraction, alpha: Fraction) -> Bool {
  (@units == 0) == (p.numerator.value() == 0) and @is_above(alpha) == alpha.less(p)
}

spec fn would_mislead(p: Fraction, alpha: Fraction, places: Int) -> Bool {
  opaque
  any shorter: Printed {
    shorter.places == places and shorter.is_nearest(p) and not shorter.is_faithful(p, alpha)
  }
}

// Rounds a p-value to four places, or to more if it would look like 0 or cross alpha. Some number
// of places is always enough, since alpha is a decimal.
fn decimal_text(p: Fraction, alpha: Fraction) -> Text {
  // **The printed decimal is the nearest one of its length, and never shows 0 or crosses alpha.**
  claim if is_probability(p) {
    printed(result) is some(shown) and shown.is_nearest(p) and shown.is_faithful(p, alpha)
  }

  // **It has four places, or the fewest more that don't mislead.**
  claim if is_probability(p) {
    printed(result) is some(shown)
      and shown.places >= 4
      and every fewer in 4..shown.places { would_mislead(p, alpha, fewer) }
  }

  var places = 4
  while is_misleading(p.rounded(places), p, alpha) {
    invariant if is_probability(p) {
      every fewer in 4..places { would_mislead(p, alpha, fewer) }
    }

    proof misleads(Printed { units: p.rounded(places).numerator.value(), places }, p, alpha)
    places += 1
  }

  units = p.rounded(places).numerator
  digits = units.decimal().pad_start(places + 1, '0')
  proof reads_back(Printed { units: units.value(), places }, p, digits)
  "{digits[..1]}.{digits[1..]}"
}

fn is_misleading(rounded: Fraction, p: Fraction, alpha: Fraction) -> Bool {
  rounded.numerator.is_zero() != p.numerator.is_zero()
    or alpha.is_below(rounded) != alpha.is_below(p)
}
