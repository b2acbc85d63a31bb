// Finds how the teacher typed each of an exercise's distinct values.
import ./exercises { Exercise }
import ./fractions { Fraction }
import ./ties { Tie }

// A value as it was typed, and the first place of the tie that it belongs to.
data Spelling { text: Text, first_place: Int }

// Returns the exercise's ties, each with a value that was typed in place of its plain decimal.
pub fn ties_as_written(exercise: Exercise) -> List<Tie> {
  pool = exercise.first + exercise.second
  first = spellings_in(exercise.row.first, exercise.first, pool)
  second = spellings_in(exercise.row.second, exercise.second, pool)
  ties.list(exercise.first, exercise.second).map(tie => Tie {
    ..tie,
    value: finest(if tie.in_first > 0 { first } else { second }, tie.first_place),
  })
}

fn spellings_in(cell: Str, sample: [Fraction], pool: [Fraction]) -> List<Spelling> {
  words = cell.words().list()
  List.filled_by(sample.size, at => Spelling {
    text: words[at],
    first_place: pool.count(other => other.is_below(sample[at])) + 1,
  })
}

// The choice goes by the texts alone, so that reordering a sample can't change it.
fn finest(spellings: [Spelling], first_place: Int) -> Text {
  tied = spellings.filter(spelling => spelling.first_place == first_place)
  chosen = tied.min_by(spelling => (-fractions.places_in(spelling.text), spelling.text[..]))
    else panic("a tie's values were all typed")
  chosen.text
}
