// The phrases that the report and the worked keys share.
import printf
import ./exercises { Exercise }
import ./fractions { Fraction }
import ./rounding { decimal_text }

// The exercise's name, made safe to print.
pub fn name(exercise: Exercise) -> Text { printf.replace_control_chars(exercise.row.name) }

// What the exercise asks, as in "less, alpha 0.05".
pub fn question(exercise: Exercise) -> Text {
  "{exercise.alternative.word}, alpha {exercise.row.alpha}"
}

pub fn conclusion(is_significant: Bool) -> Str {
  if is_significant { "significant" } else { "not significant" }
}

// A share of the groups, as in "7/462 = 0.0152".
pub fn exact_text(p: Fraction, alpha: Fraction) -> Text {
  "{p.numerator}/{p.denominator} = {decimal_text(p, alpha)}"
}

// Writes a doubled rank or total as the number that it stands for.
pub fn halved(doubled: Int) -> Text {
  if doubled % 2 == 0 { "{doubled / 2}" } else { "{doubled / 2}.5" }
}
