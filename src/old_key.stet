// Gets an exercise's old key from the generator, and checks what can be checked of it.
import tasks
import ./exercises { Exercise, Row }
import ./generator { Generator, Probability }
import ./ranks { Ranking, input_order_total }

// The first sample's rank total, its p-value by the bell curve, and what the generator concludes.
pub data Key { total: Size, p: Probability, is_significant: Bool }

// The generator's rank total isn't the one that ranking in input order gives.
pub data WrongTotal { given: Int, expected: Int }

pub fn Key.of_exercise(exercise: Exercise) -> Key {
  // **The key is the one that the generator gave for this exercise's cells.**
  claim if succeeds { is_generators_key(result, exercise.row) }

  // **Its rank total is the one that input order gives, and only another total is refused.**
  spec right_total = input_order_total(exercise.first, exercise.second)
  claim if succeeds { result.total == right_total }
  claim if fails WrongTotal(_) {
    any Generator.answer returned given { given.total != right_total }
  }

  // A failure of the generator is never swallowed.
  claim if succeeds { Generator.answer never failed }

  row = exercise.row
  given = tasks.isolated(() => Generator.answer(row.first, row.second, row.alternative, row.alpha))

  // A generator that ranked in some other way would have its own mistake blamed on ties.
  total = Ranking.in_input_order(exercise.first, exercise.second).doubled_total / 2
  if given.total != total { fail WrongTotal { given: given.total, expected: total } }

  Key { total, p: generator.checked_p_value(given.p), is_significant: given.is_significant }
}

spec fn is_generators_key(key: Key, row: Row) -> Bool {
  any Generator.answer(first, second, alternative, alpha) returned given {
    first == row.first
      and second == row.second
      and alternative == row.alternative
      and alpha == row.alpha
      and key.total == given.total
      and identical(key.p, given.p)
      and key.is_significant == given.is_significant
  }
}
