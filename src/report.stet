// Words the report, which sets each exercise's old key beside its new answer.
import printf
import unicode
import ./exact
import ./exercises { Exercise }
import ./fractions { Fraction }
import ./old_key { Key }
import ./ranks { Ranking }
import ./recheck { Cause, Recheck }
import ./rounding { decimal_text, is_probability, printed }
import ./trials { SharedRanksOnly }
import ./wording { conclusion, exact_text, halved }

pub fn describe(exercise: Exercise, checked: Recheck) -> Text {
  // **The heading says how many values were ranked for each sample.**
  spec name = printf.replace_control_chars(exercise.row.name)
  spec ranked = Ranking.shared(exercise.first, exercise.second)
  claim result.starts_with(
    "{name} (sizes {ranked.first_size} and {ranked.doubled_ranks.size - ranked.first_size}, "
  )

  // "Shared ranks only" shows this recheck's trial, by this exercise's alpha.
  claim before shared_ranks_only_line(_, trial, alpha) {
    checked.change is some(change)
      and change.trials is some(trials)
      and trial == trials.shared_ranks_only
      and alpha == exercise.alpha
  }

  verdict = if checked.change is some(change) {
    "CHANGED by {blame(change.cause)}"
  } else {
    "the conclusion stands"
  }

  var lines = List<Line>()
  lines.push(key_line(checked.key))
  if checked.change is some(change) and change.trials is some(trials) {
    lines.push(
      shared_ranks_only_line(checked.answer.doubled_total, trials.shared_ranks_only, exercise.alpha)
    )
    lines.push(exact_line("exact count only", trials.exact_count_only, exercise.alpha))
  }

  lines.push(exact_line("new answer", checked.answer, exercise.alpha))
  sizes = "sizes {exercise.first.size} and {exercise.second.size}"
  heading = "{wording.name(exercise)} ({sizes}, {wording.question(exercise)})"
  "{heading}: {verdict}\n{unicode.format_table(lines.map(line => line.cells()), [])}"
}

table blame(cause: Cause) -> Str {
  :ties          => "ties"
  :approximation => "the approximation"
  :either        => "ties or the approximation, either alone"
  :both          => "ties and the approximation together"
}

pub fn summary(changed_names: [Text], exercise_count: Int) -> Text {
  var text =
    "Changed: {changed_names.size.with_commas()} of {exercise_count.with_noun("exercise")}\n"
  for name in changed_names { text.add("  {printf.replace_control_chars(name)}\n") }
  text
}

// One answer to an exercise, under its heading.
data Line { label: Text, doubled_total: Int, conclusion: Text, p_value: Text }

fn Line.cells(self) -> List<Text> {
  // What's proved of a line's conclusion and p-value holds of its cells too.
  claim result is [_label, _total, shown_conclusion, shown_p_value]
    and shown_conclusion == @conclusion
    and shown_p_value == @p_value

  ["  {@label}", "rank total {halved(@doubled_total)}", @conclusion, @p_value]
}

// The key has four places, as the generator prints it.
fn key_line(key: Key) -> Line {
  Line {
    label: "old key",
    doubled_total: 2 * key.total,
    conclusion: conclusion(key.is_significant),
    p_value: "p = {key.p.to_fixed(4)}",
  }
}

spec fn is_judged_by(trial: SharedRanksOnly, alpha: Fraction) -> Bool {
  is_probability(trial.p)
    and alpha.numerator.value() > 0
    and trial.is_significant == not alpha.less(trial.p)
}

fn shared_ranks_only_line(doubled_total: Int, trial: SharedRanksOnly, alpha: Fraction) -> Line {
  spec is_tiny = trial.p.numerator.value() * pow10(12) < trial.p.denominator.value()
  claim result.conclusion == conclusion(trial.is_significant)

  // **A bound is shown exactly when the p-value is significant and below it.**
  claim (result.p_value == "p < 1e-12") == (trial.is_significant and is_tiny)

  // **Any other p-value is shown as a decimal that isn't 0, and agrees with the conclusion.**
  claim if is_judged_by(trial, alpha) and result.p_value != "p < 1e-12" {
    result.p_value == "p = {decimal_text(trial.p, alpha)}"
      and printed(decimal_text(trial.p, alpha)) is some(shown)
      and shown.units != 0
      and trial.is_significant == not shown.is_above(alpha)
  }

  // The generator's floats give 0 for a p-value that's small enough.
  is_bounded = trial.is_significant and trial.p.is_below(Fraction(1, 1_000_000_000_000))
  Line {
    label: "shared ranks only",
    doubled_total,
    conclusion: conclusion(trial.is_significant),
    p_value: if is_bounded { "p < 1e-12" } else { "p = {decimal_text(trial.p, alpha)}" },
  }
}

fn exact_line(label: Str, answer: exact.Answer, alpha: Fraction) -> Line {
  Line {
    label,
    doubled_total: answer.doubled_total,
    conclusion: conclusion(answer.is_significant),
    p_value: "p = {exact_text(answer.p, alpha)}",
  }
}
