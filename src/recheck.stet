// Compares an exercise's old key with the new answer, and finds the cause if their conclusions
// differ.
import ./exact
import ./exercises { Exercise }
import ./generator { Generator }
import ./old_key { Key, WrongTotal }
import ./ranks { Ranking, are_distinct }
import ./trials { Trials }

pub data Recheck { key: Key, answer: exact.Answer, change: Change? }

// An exercise with no ties has only one possible cause, and so needs no trials.
pub data Change { cause: Cause, trials: Trials? }

// With `either`, each fix is enough alone. With `both`, neither is.
pub type Cause = ties | approximation | either | both

table cause_of(are_shared_ranks_enough: Bool, is_exact_count_enough: Bool) -> Cause {
  true  | false => :ties
  false | true  => :approximation
  true  | true  => :either
  false | false => :both
}

pub fn Recheck.of_exercise(exercise: Exercise) -> Recheck {
  spec shared_ranks = Ranking.shared(exercise.first, exercise.second)

  // The parts are this exercise's own, so what's proved where they're made holds of them here.
  claim if succeeds {
    result.answer == exact.answer(shared_ranks, exercise.alternative, exercise.alpha)
      and any Key.of_exercise(asked) returned key {
        asked == exercise and identical(key, result.key)
      }
  }

  claim if succeeds and result.change?.trials is some(trials) {
    Trials.run(exercise, shared_ranks) returned trials
  }

  // The generator is asked for one key, and its failures are neither swallowed nor made up.
  claim Generator.answer.calls.size <= 1
  claim if succeeds {
    Generator.answer never failed and Generator.bell_curve never failed
  }

  claim if fails WrongTotal(_) { Key.of_exercise(exercise) failed WrongTotal(_) }

  // **An exercise is changed exactly when the two conclusions differ.**
  claim if succeeds {
    (result.change is not none) == (result.key.is_significant != result.answer.is_significant)
  }

  // **Ties are never blamed in an exercise that has none. With ties, a cause is named alone only if
  // its fix, and not the other, changes the conclusion.**
  spec is_untied = are_distinct(exercise.first + exercise.second)
  claim if succeeds and result.change is some(change) {
    if is_untied {
      change.cause == :approximation and change.trials is none
    } else {
      change.trials is some(trials) and is_supported(change.cause, trials, result.key)
    }
  }

  // **With no ties, the exact count alone gives the new answer, so the approximation is rightly
  // blamed.**
  claim if succeeds and is_untied {
    result.answer == exact.answer(
      Ranking.in_input_order(exercise.first, exercise.second),
      exercise.alternative,
      exercise.alpha,
    )
  } by {
    ranks.only_ties_change_ranks(exercise.first, exercise.second)
  }

  key = Key.of_exercise(exercise)
  ranking = Ranking.shared(exercise.first, exercise.second)
  answer = exact.answer(ranking, exercise.alternative, exercise.alpha)
  if key.is_significant == answer.is_significant { return Recheck { key, answer, change: none } }

  if not ranks.has_ties(exercise.first + exercise.second) {
    return Recheck { key, answer, change: Change { cause: :approximation, trials: none } }
  }

  trials = Trials.run(exercise, ranking)
  cause = cause_of(
    trials.shared_ranks_only.is_significant == answer.is_significant,
    trials.exact_count_only.is_significant == answer.is_significant,
  )
  Recheck { key, answer, change: Change { cause, trials } }
}

spec fn is_supported(cause: Cause, trials: Trials, key: Key) -> Bool {
  ties_matter = trials.shared_ranks_only.is_significant != key.is_significant
  approximation_matters = trials.exact_count_only.is_significant != key.is_significant
  ties_matter == (cause is :ties | :either)
    and approximation_matters == (cause is :approximation | :either)
}
