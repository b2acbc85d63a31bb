// Compares an exercise's old key with the new answer, and finds the cause if their conclusions
// differ.
import tasks
import ./exact
import ./exercises { Exercise, Row }
import ./fractions { Fraction }
import ./generator { Generator, Key }
import ./ranks { Ranking, are_all_tied, are_distinct, input_order_total }

pub data Recheck { key: Key, answer: exact.Answer, change: Change? }

// An exercise with no ties has only one possible cause, and so needs no trials.
pub data Change { cause: Cause, trials: Trials? }

// The exercise solved twice more, each time with just one of the generator's two faults fixed.
pub data Trials {
  shared_ranks_only: SharedRanksOnly,  // shared ranks, and the bell curve
  exact_count_only: exact.Answer,      // ranks in input order, and exact counting
}

// `p` is the shortest decimal that stands for the generator's float. The report rounds this same
// number, so what it shows can't disagree with the conclusion.
pub data SharedRanksOnly { p: Fraction, is_significant: Bool }

// With `either`, each fix is enough alone. With `both`, neither is.
pub type Cause = ties | approximation | either | both

table cause_of(are_shared_ranks_enough: Bool, is_exact_count_enough: Bool) -> Cause {
  true  | false => :ties
  false | true  => :approximation
  true  | true  => :either
  false | false => :both
}

// The generator's rank total isn't the one that ranking in input order gives.
pub data WrongTotal { given: Int, expected: Int }

pub fn Recheck.of_exercise(exercise: Exercise) -> Recheck {
  claim if succeeds {
    result.answer == exact.answer(
      Ranking.shared(exercise.first, exercise.second),
      exercise.alternative,
      exercise.alpha,
    )
  }

  // **The key is the one that the generator gave for this exercise's cells.**
  claim Generator.answer.calls.size <= 1
  claim if succeeds { is_generators_key(result.key, exercise.row) }

  // **Its rank total is the one that input order gives, and only another total is refused.**
  claim if succeeds {
    result.key.total == input_order_total(exercise.first, exercise.second)
  }

  claim if fails WrongTotal(_) {
    any Generator.answer returned given {
      given.total != input_order_total(exercise.first, exercise.second)
    }
  }

  // A failure of the generator is never swallowed.
  claim if succeeds {
    Generator.answer never failed and Generator.bell_curve never failed
  }

  // **An exercise is changed exactly when the two conclusions differ.**
  claim if succeeds {
    (result.change is not none) == (result.key.is_significant != result.answer.is_significant)
  }

  // **Ties are never blamed in an exercise that has none.**
  claim if succeeds
      and result.change is some(change)
      and are_distinct(exercise.first + exercise.second) {
    change.cause == :approximation and change.trials is none
  }

  // **There, the exact count alone gives the new answer, so the approximation is rightly blamed.**
  claim if succeeds and are_distinct(exercise.first + exercise.second) {
    result.answer == exact.answer(
      Ranking.in_input_order(exercise.first, exercise.second),
      exercise.alternative,
      exercise.alpha,
    )
  } by {
    ranks.only_ties_change_ranks(exercise.first, exercise.second)
  }

  // **With ties, a cause is named alone only if its fix, and not the other, changes the
  // conclusion.**
  claim if succeeds
      and result.change is some(change)
      and not are_distinct(exercise.first + exercise.second) {
    change.trials is some(trials) and is_supported(change.cause, trials, result.key)
  }

  // **"Exact count only" is the exact answer for ranks in input order.**
  claim if succeeds and result.change is some(change) and change.trials is some(trials) {
    trials.exact_count_only == exact.answer(
      Ranking.in_input_order(exercise.first, exercise.second),
      exercise.alternative,
      exercise.alpha,
    )
  }

  // **"Shared ranks only" is the generator's bell curve for the shared ranks, if they have one.**
  // - The formulas for their mean and variance are only tested.
  claim if succeeds and result.change is some(change) and change.trials is some(trials) {
    if are_all_tied(exercise.first + exercise.second) {
      trials.shared_ranks_only.p == Fraction(1, 1) and not trials.shared_ranks_only.is_significant
    } else {
      is_generators_p_value(
        trials.shared_ranks_only.p,
        Ranking.shared(exercise.first, exercise.second),
        exercise.row,
      )
    }
  }

  // **It's significant exactly when its p-value is at most alpha as written.**
  claim if succeeds and result.change is some(change) and change.trials is some(trials) {
    trials.shared_ranks_only.is_significant == not exercise.alpha.less(trials.shared_ranks_only.p)
  }

  key = old_key(exercise)
  ranking = Ranking.shared(exercise.first, exercise.second)
  answer = exact.answer(ranking, exercise.alternative, exercise.alpha)
  if key.is_significant == answer.is_significant { return Recheck { key, answer, change: none } }

  if not ranks.has_ties(exercise.first + exercise.second) {
    return Recheck { key, answer, change: Change { cause: :approximation, trials: none } }
  }

  trials = run_trials(exercise, ranking)
  cause = cause_of(
    trials.shared_ranks_only.is_significant == answer.is_significant,
    trials.exact_count_only.is_significant == answer.is_significant,
  )
  Recheck { key, answer, change: Change { cause, trials } }
}

spec fn is_generators_key(key: Key, row: Row) -> Bool {
  any Generator.answer(first, second, alternative, alpha) returned given {
    first == row.first
      and second == row.second
      and alternative == row.alternative
      and alpha == row.alpha
      and key.total == given.total
      and identical(key.p, given.p)
      and key.is_significant == given.is_significant
  }
}

spec fn is_generators_p_value(p: Fraction, ranking: Ranking, row: Row) -> Bool {
  any Generator.bell_curve(total, mean, variance, alternative) returned given {
    identical(total, F64(ranking.first_total) / 2)
      and identical(mean, ranking.mean())
      and identical(variance, ranking.variance())
      and alternative == row.alternative
      and p.is_written_as(given.without_exponent())
  }
}

spec fn is_supported(cause: Cause, trials: Trials, key: Key) -> Bool {
  ties_matter = trials.shared_ranks_only.is_significant != key.is_significant
  approximation_matters = trials.exact_count_only.is_significant != key.is_significant
  ties_matter == (cause is :ties | :either)
    and approximation_matters == (cause is :approximation | :either)
}

fn run_trials(exercise: Exercise, shared_ranks: Ranking) -> Trials {
  by_order = Ranking.in_input_order(exercise.first, exercise.second)
  p = bell_curve_p(exercise, shared_ranks)
  Trials {
    shared_ranks_only: SharedRanksOnly {
      p,
      is_significant: exact.is_significant(p, exercise.alpha),
    },
    exact_count_only: exact.answer(by_order, exercise.alternative, exercise.alpha),
  }
}

fn bell_curve_p(exercise: Exercise, ranking: Ranking) -> Fraction {
  // If all the values are equal there's no curve, since every group has the observed total.
  if ranks.has_one_value(exercise.first + exercise.second) { return Fraction(1, 1) }

  total = F64(ranking.first_total) / 2
  mean = ranking.mean()
  variance = ranking.variance()
  row = exercise.row
  given = tasks.isolated(() => Generator.bell_curve(total, mean, variance, row.alternative))
  digits = generator.checked_p_value(given).without_exponent()
  Fraction.read(digits) else panic("a probability is a finite number")
}

fn old_key(exercise: Exercise) -> Key {
  row = exercise.row
  given = tasks.isolated(() => Generator.answer(row.first, row.second, row.alternative, row.alpha))

  // A generator that ranked in some other way would have its own mistake blamed on ties.
  total = Ranking.in_input_order(exercise.first, exercise.second).first_total / 2
  if given.total != total { fail WrongTotal { given: given.total, expected: total } }

  Key { total, p: generator.checked_p_value(given.p), is_significant: given.is_significant }
}
