// Words the results for the teacher. This is the only place where a p-value is rounded.
import printf
import unicode
import ./exact
import ./exercises { Exercise }
import ./fractions { Fraction }
import ./generator { Estimate }
import ./recheck { Cause, Recheck }

pub fn describe(exercise: Exercise, checked: Recheck) -> Text {
  name = printf.replace_control_chars(exercise.row.name)
  heading = "{name} ({exercise.alternative.word}, alpha {exercise.row.alpha})"
  verdict = if checked.change is some(change) {
    "CHANGED by {blame(change.cause)}"
  } else {
    "the conclusion stands"
  }

  var lines = List<List<Text>>()
  lines.push(estimate_line("old key", 2 * checked.key.total, checked.key.estimate))
  if checked.change is some(change) and change.trials is some(trials) {
    lines.push(estimate_line("shared ranks only", checked.answer.doubled_total, trials.ties_fixed))
    lines.push(exact_line("exact count only", trials.approximation_fixed, exercise.alpha))
  }

  lines.push(exact_line("new answer", checked.answer, exercise.alpha))
  "{heading}: {verdict}\n{unicode.format_table(lines, [])}"
}

table blame(cause: Cause) -> Str {
  :ties          => "ties"
  :approximation => "the approximation"
  :either        => "ties or the approximation, either alone"
  :both          => "ties and the approximation together"
}

pub fn summary(changed_names: [Text], exercise_count: Int) -> Text {
  var text =
    "Changed: {changed_names.size.with_commas()} of {exercise_count.with_noun("exercise")}\n"
  for name in changed_names { text.add("  {printf.replace_control_chars(name)}\n") }
  text
}

fn estimate_line(label: Str, doubled_total: Int, estimate: Estimate) -> List<Text> {
  line(label, doubled_total, estimate.p.to_fixed(4), estimate.is_significant)
}

fn exact_line(label: Str, answer: exact.Answer, alpha: Fraction) -> List<Text> {
  p = "{answer.p.numerator}/{answer.p.denominator} = {decimal_text(answer.p, alpha)}"
  line(label, answer.doubled_total, p, answer.is_significant)
}

fn line(label: Str, doubled_total: Int, p: Str, is_significant: Bool) -> List<Text> {
  conclusion = if is_significant { "significant" } else { "not significant" }
  ["  {label}", "rank total {halved(doubled_total)}", conclusion, "p = {p}"]
}

fn halved(doubled: Int) -> Text {
  if doubled % 2 == 0 { "{doubled / 2}" } else { "{doubled / 2}.5" }
}

// Rounds a p-value to four places, or to more if it would look like 0 or cross alpha. Some number
// of places is always enough, since alpha is a decimal.
fn decimal_text(p: Fraction, alpha: Fraction) -> Text {
  var places = 4
  while is_misleading(p.rounded(places), p, alpha) { places += 1 }
  digits = p.rounded(places).numerator.decimal().pad_start(places + 1, '0')
  "{digits[..1]}.{digits[1..]}"
}

fn is_misleading(rounded: Fraction, p: Fraction, alpha: Fraction) -> Bool {
  rounded.numerator.is_zero() != p.numerator.is_zero()
    or alpha.is_below(rounded) != alpha.is_below(p)
}
