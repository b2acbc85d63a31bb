// Lemmas about listing each value once.
part of ties

proof fn repeats_add_nothing(ties: [Tie], first: [Fraction], second: [Fraction]) {
  require every value in first + second {
    any tie in ties { tie.is_true_of(value, first, second) }
  }

  require every tie in ties {
    any value in first + second { tie.is_true_of(value, first, second) }
  }

  spec kept = ties.deduped_by(tie => tie.first_place)
  claim every value in first + second {
    any tie in kept { tie.is_true_of(value, first, second) }
  }

  claim every tie in kept { ties.has(tie) }

  each_place_is_kept(ties)
  prove every tie in kept, a in first + second, b in first + second {
    if tie.is_true_of(a, first, second)
        and tie.first_place == (first + second).count(other => other.less(b)) + 1 {
      tie.is_true_of(b, first, second)
    }
  } by {
    first_place_names_tie(tie, a, b, first, second)
  }
}

pub proof fn first_place_names_tie(
  tie: Tie,
  a: Fraction,
  b: Fraction,
  first: [Fraction],
  second: [Fraction],
) {
  spec pool = first + second
  claim if pool.has(a)
      and pool.has(b)
      and tie.is_true_of(a, first, second)
      and tie.first_place == pool.count(other => other.less(b)) + 1 {
    tie.is_true_of(b, first, second)
  }

  // Neither value is below the other, so they tie.
  lower_value_starts_earlier(a, b, pool)
  lower_value_starts_earlier(b, a, pool)
  tied_values_agree(a, b, first)
  tied_values_agree(a, b, second)
  tied_values_agree(a, b, pool)
}

proof fn each_place_is_kept(ties: [Tie]) {
  spec kept = ties.deduped_by(tie => tie.first_place)
  claim every tie in ties {
    any other in kept { other.first_place == tie.first_place }
  }

  claim every tie in kept { ties.has(tie) }

  if ties.size > 0 { each_place_is_kept(ties[..ties.size - 1]) }
}

proof fn is_on_one_side(a: Fraction, b: Fraction, c: Fraction) {
  claim if a.less(c) { a.less(b) or b.less(c) }
}

proof fn lower_value_starts_earlier(a: Fraction, b: Fraction, pool: [Fraction]) {
  claim if a.less(b) {
    pool.count(other => other.less(a)) + Int(pool.has(a)) <= pool.count(other => other.less(b))
  }

  if pool.last() is some(last) {
    lower_value_starts_earlier(a, b, pool[..pool.size - 1])
    is_on_one_side(last, b, a)
  }
}

proof fn tied_values_agree(a: Fraction, b: Fraction, sample: [Fraction]) {
  claim if not a.less(b) and not b.less(a) {
    count_of(a, sample) == count_of(b, sample)
      and ranks.doubled_rank(a, sample) == ranks.doubled_rank(b, sample)
  }

  if sample.last() is some(last) { tied_values_agree(a, b, sample[..sample.size - 1]) }
}

// Says only that `tie_of` returns, and doesn't panic, for each of these samples' values. It's
// ordinary code, so a lemma has to know this before it can speak of the results.
spec fn tie_of_always_returns(first: [Fraction], second: [Fraction]) -> Bool {
  every value in first + second { tie_of(value, first, second) returns _ }
}

proof fn ties_are_only_reordered(
  first: [Fraction],
  second: [Fraction],
  first_reordered: [Fraction],
  second_reordered: [Fraction],
) {
  require is_permutation(first, first_reordered), is_permutation(second, second_reordered)
  require tie_of_always_returns(first, second),
    tie_of_always_returns(first_reordered, second_reordered)

  spec pool = first + second
  spec reordered = first_reordered + second_reordered
  spec before = pool.map(value => tie_of(value, first, second))
  spec after = reordered.map(value => tie_of(value, first_reordered, second_reordered))
  claim is_permutation(before, after)

  prove is_permutation(pool, reordered)
  prove every value in reordered {
    tie_of(value, first, second) == tie_of(value, first_reordered, second_reordered)
  } by {
    prove count_of(value, first) == count_of(value, first_reordered)
    prove count_of(value, second) == count_of(value, second_reordered)
    prove pool.count(other => other.less(value)) == reordered.count(other => other.less(value))
  }

  prove reordered.map(value => tie_of(value, first, second)) == after
}
