// Finds how the teacher typed each of an exercise's distinct values.
part proofs/spellings

import ./exercises { Exercise, are_written_as }
import ./fractions { Fraction }
import ./ties { Tie }

// A value as it was typed, and the first place of the tie that it belongs to.
data Spelling { text: Text, first_place: Int }

spec fn is_as_typed(tie: Tie, exercise: Exercise) -> Bool {
  cell = if tie.in_first > 0 { exercise.row.first } else { exercise.row.second }
  (any word in cell.word_list() { word == tie.text })
    and any value in exercise.first + exercise.second {
      value.is_written_as(tie.text) and tie.is_true_of(value, exercise.first, exercise.second)
    }
}

// Returns the exercise's ties, each with a text that was typed in place of its plain decimal.
pub fn ties_as_written(exercise: Exercise) -> List<Tie> {
  // **Each text is one that was typed, in the first sample if that has the number, and is the
  // number that its row counts and ranks.**
  claim every tie in result { is_as_typed(tie, exercise) }

  // **Nothing but the texts differs from the plain table.**
  spec plain = ties.list(exercise.first, exercise.second)
  claim result.size == plain.size
  claim every at, tie in result { tie == Tie { ..plain[at], text: tie.text } }

  pool = exercise.first + exercise.second
  first = spellings_in(exercise.row.first, exercise.first, pool)
  second = spellings_in(exercise.row.second, exercise.second, pool)
  listed = ties.list(exercise.first, exercise.second)
  written = listed.map(tie => Tie {
    ..tie,
    text: finest(if tie.in_first > 0 { first } else { second }, tie.first_place),
  })

  prove every at, tie in written { is_as_typed(tie, exercise) } by {
    any_spelling_is_true(listed[at], tie, if tie.in_first > 0 { first } else { second }, exercise)
  }

  written
}

spec fn are_spellings_of(
  spellings: [Spelling],
  cell: Str,
  sample: [Fraction],
  pool: [Fraction],
) -> Bool {
  spellings.size == sample.size <= cell.word_list().size and every at, spelling in spellings {
    cell.word_list()[at] == spelling.text
      and spelling.first_place == pool.count(other => other.less(sample[at])) + 1
  }
}

fn spellings_in(cell: Str, sample: [Fraction], pool: [Fraction]) -> List<Spelling> {
  claim are_spellings_of(result, cell, sample, pool)

  words = cell.words().list()
  List.filled_by(sample.size, at => Spelling {
    text: words[at],
    first_place: pool.count(other => other.is_below(sample[at])) + 1,
  })
}

// The choice goes by the texts alone, so that reordering a sample can't change it.
fn finest(spellings: [Spelling], first_place: Int) -> Text {
  claim spellings.has(Spelling { text: result, first_place })

  tied = spellings.filter(spelling => spelling.first_place == first_place)
  chosen = tied.min_by(spelling => (-fractions.places_in(spelling.text), spelling.text[..]))
    else panic("a tie's values were all typed")
  chosen.text
}

pub proof fn order_is_ignored(exercise: Exercise, reordered: Exercise) {
  require is_permutation(exercise.first, reordered.first),
    is_permutation(exercise.second, reordered.second)
  require is_permutation(exercise.row.first.word_list(), reordered.row.first.word_list()),
    is_permutation(exercise.row.second.word_list(), reordered.row.second.word_list())

  claim if ties_as_written(exercise) returns before and ties_as_written(reordered) returns after {
    before == after
  } by {
    pool = exercise.first + exercise.second
    other_pool = reordered.first + reordered.second
    ties.order_is_ignored(exercise.first, exercise.second, reordered.first, reordered.second)
    sample_order_is_ignored(
      exercise.row.first, exercise.first, pool, reordered.row.first, reordered.first, other_pool,
    )
    sample_order_is_ignored(
      exercise.row.second, exercise.second, pool, reordered.row.second, reordered.second,
      other_pool,
    )
  }
}
