// Solves an exercise twice more, each time with just one of the generator's two faults fixed.
import tasks
import ./exact
import ./exercises { Exercise, Row }
import ./fractions { Fraction }
import ./generator { Generator }
import ./ranks { Ranking, are_all_tied }

pub data Trials {
  shared_ranks_only: SharedRanksOnly,  // shared ranks, and the bell curve
  exact_count_only: exact.Answer,      // ranks in input order, and exact counting
}

// `p` is the shortest decimal that stands for the generator's float. The report rounds this same
// number, so what it shows can't disagree with the conclusion.
pub data SharedRanksOnly { p: Fraction, is_significant: Bool }

pub fn Trials.run(exercise: Exercise, shared_ranks: Ranking) -> Trials {
  // **"Exact count only" is the exact answer for ranks in input order.**
  claim if succeeds {
    result.exact_count_only == exact.answer(
      Ranking.in_input_order(exercise.first, exercise.second),
      exercise.alternative,
      exercise.alpha,
    )
  }

  // **"Shared ranks only" is the generator's bell curve for the shared ranks, if they have one.**
  // - The formulas for their mean and variance are only tested.
  claim if succeeds {
    if are_all_tied(exercise.first + exercise.second) {
      result.shared_ranks_only.p == Fraction(1, 1) and not result.shared_ranks_only.is_significant
    } else {
      is_generators_p_value(result.shared_ranks_only.p, shared_ranks, exercise.row)
    }
  }

  // **It's significant exactly when its p-value is at most alpha as written.**
  claim if succeeds {
    result.shared_ranks_only.is_significant == not exercise.alpha.less(result.shared_ranks_only.p)
  }

  // A failure of the generator is never swallowed.
  claim if succeeds { Generator.bell_curve never failed }

  by_order = Ranking.in_input_order(exercise.first, exercise.second)
  p = bell_curve_p(exercise, shared_ranks)
  Trials {
    shared_ranks_only: SharedRanksOnly {
      p,
      is_significant: exact.is_significant(p, exercise.alpha),
    },
    exact_count_only: exact.answer(by_order, exercise.alternative, exercise.alpha),
  }
}

fn bell_curve_p(exercise: Exercise, ranking: Ranking) -> Fraction {
  // If all the values are equal there's no curve, since every group has the observed total.
  if ranks.has_one_value(exercise.first + exercise.second) { return Fraction(1, 1) }

  total = F64(ranking.doubled_total) / 2
  mean = ranking.mean()
  variance = ranking.variance()
  row = exercise.row
  given = tasks.isolated(() => Generator.bell_curve(total, mean, variance, row.alternative))
  digits = generator.checked_p_value(given).without_exponent()
  Fraction.read(digits) else panic("a probability is a finite number")
}

spec fn is_generators_p_value(p: Fraction, ranking: Ranking, row: Row) -> Bool {
  any Generator.bell_curve(total, mean, variance, alternative) returned given {
    identical(total, F64(ranking.doubled_total) / 2)
      and identical(mean, ranking.mean())
      and identical(variance, ranking.variance())
      and alternative == row.alternative
      and p.is_written_as(given.without_exponent())
  }
}
