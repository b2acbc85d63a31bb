import ./exact { Alternative }
import ./exercise_file
import ./exercises { Exercise }
import ./fractions { Fraction }

pub const columns = "name,first,second,alternative,alpha"
pub const header = "{columns}\n"

pub fn number(text: Str) -> Fraction { Fraction.read(text) else panic("not a number") }

pub fn numbers(text: Str) -> List<Fraction> { text.words().map(word => number(word)) }

// Generated samples are small and have few different values, so that ties are common.
pub type Score = Int where 0 <= it <= 5
pub type Scores = List<Score> where 1 <= it.size <= 5

pub fn values(scores: [Score]) -> List<Fraction> { scores.map(score => Fraction(score, 1)) }

pub fn written(scores: [Score]) -> Text { scores.map(score => "{score}").join(" ") }

pub fn exercise(
  first: Str,
  second: Str,
  alternative: Alternative,
  alpha: Str = "0.05",
) -> Exercise {
  exercise_file.read("{header}a,{first},{second},{alternative.word},{alpha}")[0]
}
