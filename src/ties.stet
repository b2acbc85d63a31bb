// Lists the distinct values of two samples with the places that they fill, for a worked key.
part proofs/ties

import ./fractions { Fraction }
import ./ranks

// A value with any others that equal it. `text` is how a worked key shows that value. Ties are
// ordered by their first field.
pub data Tie { first_place: Int, last_place: Int, in_first: Int, in_second: Int, text: Text }

Tie is Ordered

pub fn Tie.doubled_rank(self) -> Int { @first_place + @last_place }

spec fn count_of(value: Fraction, sample: [Fraction]) -> Int {
  sample.count(other => not other.less(value) and not value.less(other))
}

pub spec fn Tie.is_true_of(self, value: Fraction, first: [Fraction], second: [Fraction]) -> Bool {
  @in_first == count_of(value, first)
    and @in_second == count_of(value, second)
    and @first_place == (first + second).count(other => other.less(value)) + 1
    and @first_place + @last_place == ranks.doubled_rank(value, first + second)
}

// Returns each distinct value as a plain decimal, lowest first.
pub fn list(first: [Fraction], second: [Fraction]) -> List<Tie> {
  // **Every value is listed once, in order, with its true counts, places and rank.**
  claim every value in first + second {
    any tie in result { tie.is_true_of(value, first, second) }
  }

  claim every tie in result {
    any value in first + second { tie.is_true_of(value, first, second) }
  }

  claim every at in 1..result.size { result[at - 1].first_place < result[at].first_place }

  // The proof that order is ignored needs this.
  claim tie_of_always_returns(first, second)

  var ties = tie_per_value(first, second).sorted()
  prove every value in first + second {
    any tie in ties { tie.is_true_of(value, first, second) }
  }

  prove every tie in ties {
    any value in first + second { tie.is_true_of(value, first, second) }
  }

  proof repeats_add_nothing(ties, first, second)
  ties.dedup_by(tie => tie.first_place)
  ties
}

fn tie_per_value(first: [Fraction], second: [Fraction]) -> List<Tie> {
  claim result.size == first.size + second.size
  claim tie_of_always_returns(first, second)
  claim every at, value in first + second { result[at].is_true_of(value, first, second) }

  (first + second).map(value => tie_of(value, first, second))
}

fn tie_of(value: Fraction, first: [Fraction], second: [Fraction]) -> Tie {
  claim result.is_true_of(value, first, second) and result.text == value.plain_decimal()

  (below_in_first, in_first) = count_below_and_equal(value, first)
  (below_in_second, in_second) = count_below_and_equal(value, second)
  below = below_in_first + below_in_second
  Tie {
    first_place: below + 1,
    last_place: below + in_first + in_second,
    in_first,
    in_second,
    text: value.plain_decimal(),
  }
}

fn count_below_and_equal(value: Fraction, sample: [Fraction]) -> (Int, Int) {
  claim result.0 == sample.count(other => other.less(value))
  claim result.1 == count_of(value, sample)
  claim result.0 + result.1 == sample.size - sample.count(other => value.less(other))

  below = sample.count(other => other.is_below(value))
  above = sample.count(other => value.is_below(other))
  (below, sample.size - below - above)
}

pub proof fn order_is_ignored(
  first: [Fraction],
  second: [Fraction],
  first_reordered: [Fraction],
  second_reordered: [Fraction],
) {
  require is_permutation(first, first_reordered), is_permutation(second, second_reordered)

  claim if list(first, second) returns before
      and list(first_reordered, second_reordered) returns after {
    before == after
  } by {
    if tie_of_always_returns(first, second)
        and tie_of_always_returns(first_reordered, second_reordered) {
      ties_are_only_reordered(first, second, first_reordered, second_reordered)
    }
  }
}
