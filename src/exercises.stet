// What an exercise is, and how one is made from its five cells.
import json
import ./exact { Alternative }
import ./fractions { Fraction, is_decimal }

// An exercise as it's written in the file.
pub data Row { name: Text, first: Text, second: Text, alternative: Text, alpha: Text }

pub type Sample = List<Fraction> where it.size > 0

// The generator is given the row, and the new answer comes from the other fields.
pub type Exercise {
  pub readonly row: Row,
  pub readonly first: Sample,
  pub readonly second: Sample,
  pub readonly alternative: Alternative,
  pub readonly alpha: Fraction,
}
  // **An exercise holds exactly what its cells say.**
  claim are_written_as(@first, @row.first.word_list())
  claim are_written_as(@second, @row.second.word_list())
  claim @alternative.word == @row.alternative
  claim @alpha.is_written_as(@row.alpha)
  claim 0 < @alpha.numerator.value() < @alpha.denominator.value()

pub spec fn are_written_as(values: [Fraction], words: [List<u8>]) -> Bool {
  values.size == words.size and every at, value in values { value.is_written_as(words[at]) }
}

// Why a row isn't an exercise.
pub data Problem { message: Text }

spec fn is_sample(cell: Str) -> Bool {
  cell.word_list().size > 0 and every word in cell.word_list() { is_decimal(word) }
}

pub fn Exercise.of_row(take row: Row) -> Exercise {
  // **A row is refused only for a mistake in it.**
  claim succeeds
    == (not row.name.is_blank()
      and is_sample(row.first)
      and is_sample(row.second)
      and any alternative: Alternative { alternative.word == row.alternative }
      and read_alpha(row.alpha) is not none)
  claim if succeeds { result.row == row }

  if row.name.is_blank() { fail Problem { message: "the exercise has no name" } }
  first = read_sample(row.first, "first")
  second = read_sample(row.second, "second")
  alternative = Alternative.all.first_where(each => each.word == row.alternative)
    else fail Problem { message: "the alternative must be less, greater or two-sided" }
  alpha = read_alpha(row.alpha)
    else fail Problem { message: "alpha must be a number above 0 and below 1" }
  Exercise { row, first, second, alternative, alpha }
}

fn read_sample(cell: Str, column: Str) -> Sample {
  claim succeeds == is_sample(cell)
  claim if succeeds { are_written_as(result, cell.word_list()) }

  var values = List<Fraction>()
  for word in cell.words() {
    value = Fraction.read(word)
      else fail Problem { message: "{json.quote(word)} in the {column} sample isn't a number" }
    values.push(value)
  }

  if values.is_empty() { fail Problem { message: "the {column} sample is empty" } }
  values
}

fn read_alpha(cell: Str) -> Fraction? {
  claim (result is not none)
    == (Fraction.read(cell) is some(number)
      and 0 < number.numerator.value() < number.denominator.value())

  alpha = try Fraction.read(cell)
  if Fraction(0, 1).is_below(alpha) and alpha.is_below(Fraction(1, 1)) { alpha } else { none }
}
