// Compares an exercise's old key with the new answer.
import ./exact
import ./exercises { Exercise }
import ./generator { Generator, Key }
import ./ranks { Ranking }

pub data Recheck { key: Key, answer: exact.Answer }

// The generator's rank total isn't the one that ranking in input order gives.
pub data WrongTotal { given: Int, expected: Int }

pub fn Recheck.of_exercise(exercise: Exercise) -> Recheck {
  key = old_key(exercise)
  ranking = Ranking.shared(exercise.first, exercise.second)
  Recheck { key, answer: exact.answer(ranking, exercise.alternative, exercise.alpha) }
}

pub fn Recheck.is_changed(self) -> Bool { @key.estimate.is_significant != @answer.is_significant }

fn old_key(exercise: Exercise) -> Key {
  row = exercise.row
  key = Generator.answer(row.first, row.second, row.alternative, row.alpha)

  // A generator that ranked in some other way would have its own mistake blamed on ties.
  by_order = Ranking.in_input_order(exercise.first, exercise.second)
  if 2 * key.total != by_order.first_total {
    fail WrongTotal { given: key.total, expected: by_order.first_total / 2 }
  }

  key
}
