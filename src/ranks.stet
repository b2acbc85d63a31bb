// Ranks the values of two samples together. Tied values share the average of their places, which
// may end in a half, so a rank or a total is often doubled to keep it whole. Its name then has
// "doubled" in it, here and in every other module.
part proofs/ranks

import ./fractions { Fraction }

// All that the test needs to know about two samples.
pub data Ranking {
  doubled_ranks: List<Int>,  // those of both samples, lowest first
  first_size: Size,
  doubled_total: Int,  // the sum of the first sample's doubled ranks
} where first_size <= doubled_ranks.size

// A value and its ties fill the places from just after the smaller values to just before the larger
// ones. Its doubled rank is the first of those places plus the last.
pub spec fn doubled_rank(value: Fraction, pool: [Fraction]) -> Int {
  first_place = pool.count(other => other.less(value)) + 1
  last_place = pool.size - pool.count(other => value.less(other))
  first_place + last_place
}

pub spec fn doubled_ranks(pool: [Fraction]) -> [Int] {
  pool.map(value => doubled_rank(value, pool))
}

fn doubled_rank_in(value: Fraction, pool: [Fraction]) -> Int {
  claim result == doubled_rank(value, pool)

  smaller = pool.count(other => other.is_below(value))
  larger = pool.count(other => value.is_below(other))
  pool.size + 1 + smaller - larger
}

pub fn Ranking.shared(first: [Fraction], second: [Fraction]) -> Ranking {
  claim result.first_size == first.size
  claim result.doubled_total == first.sum(value => doubled_rank(value, first + second))
  claim result.doubled_ranks.is_sorted()
  claim is_permutation(result.doubled_ranks, doubled_ranks(first + second))

  pool = first + second
  doubled = pool.map(value => doubled_rank_in(value, pool))
  prove doubled == doubled_ranks(first + second)
  Ranking {
    doubled_ranks: doubled.sorted(),
    first_size: first.size,
    doubled_total: doubled[..first.size].sum(),
  }
}

// Whether the value at `a` is ranked before the one at `b`, when ties are broken by input order.
pub spec fn comes_before(pool: [Fraction], a: Int, b: Int) -> Bool {
  0 <= a < pool.size
    and 0 <= b < pool.size
    and (pool[a].less(pool[b]) or (a < b and not pool[b].less(pool[a])))
}

// The rank in input order of the value at `at`.
pub spec fn place(pool: [Fraction], at: Int) -> Int {
  range_list(0, pool.size).count(other => comes_before(pool, other, at)) + 1
}

// The first sample's rank total in input order.
pub spec fn input_order_total(first: [Fraction], second: [Fraction]) -> Int {
  range_list(0, first.size).sum(at => place(first + second, at))
}

// Ranks as the old generator does. The first sample is listed first, so it takes the lower rank in
// each tie with the second.
pub fn Ranking.in_input_order(first: [Fraction], second: [Fraction]) -> Ranking {
  claim result.first_size == first.size
  claim result.doubled_total == 2 * input_order_total(first, second)
  claim result.doubled_ranks.size == first.size + second.size
  claim every at, doubled in result.doubled_ranks { doubled == 2 * (at + 1) }

  proof total_from_wins(first, second)
  wins = first.sum(value => second.count(other => other.is_below(value)))
  Ranking {
    doubled_ranks: List.filled_by(first.size + second.size, at => 2 * (at + 1)),
    first_size: first.size,
    doubled_total: first.size * (first.size + 1) + 2 * wins,
  }
}

// The average rank total over all groups of the first sample's size.
pub fn Ranking.doubled_mean(self) -> Int { @first_size * (@doubled_ranks.size + 1) }

pub fn Ranking.mean(self) -> F64 { F64(@doubled_mean()) / 2 }

// The variance of those totals, which ties make smaller.
pub fn Ranking.variance(self) -> F64 {
  require @doubled_ranks.size >= 2

  size = @doubled_ranks.size
  doubled_mean_rank = size + 1
  quadrupled_squares = @doubled_ranks.sum(doubled => (doubled - doubled_mean_rank).pow(2))
  F64(@first_size * (size - @first_size)) * F64(quadrupled_squares) / F64(4 * size * (size - 1))
}

pub spec fn are_distinct(pool: [Fraction]) -> Bool {
  every later in 0..pool.size, earlier in 0..later {
    pool[earlier].less(pool[later]) or pool[later].less(pool[earlier])
  }
}

pub fn has_ties(pool: [Fraction]) -> Bool {
  claim result == not are_distinct(pool)

  for at, value in pool {
    if pool[..at].any(other => not other.is_below(value) and not value.is_below(other)) {
      return true
    }
  }

  false
}

pub spec fn are_all_tied(pool: [Fraction]) -> Bool {
  every a in pool, b in pool { not a.less(b) }
}

pub fn has_one_value(pool: [Fraction]) -> Bool {
  claim result == are_all_tied(pool)

  pool.all(value => not pool.any(other => other.is_below(value)))
}

// **Tied values share a rank, and a larger value has a larger rank.**
pub proof fn ranks_follow_values(a: Fraction, b: Fraction, pool: [Fraction]) {
  require pool.has(a), pool.has(b)

  claim (doubled_rank(a, pool) < doubled_rank(b, pool)) == a.less(b)
  claim (doubled_rank(a, pool) == doubled_rank(b, pool)) == (not a.less(b) and not b.less(a))
}

// **Reordering a sample never changes the ranking.**
pub proof fn order_is_ignored(
  first: [Fraction],
  second: [Fraction],
  first_reordered: [Fraction],
  second_reordered: [Fraction],
) {
  require is_permutation(first, first_reordered), is_permutation(second, second_reordered)

  claim Ranking.shared(first, second) == Ranking.shared(first_reordered, second_reordered)

  pool = first + second
  reordered = first_reordered + second_reordered
  prove is_permutation(pool, reordered)
  prove every value in reordered { doubled_rank(value, pool) == doubled_rank(value, reordered) }

  splits_share_ranks(first, second, first_reordered, second_reordered)
}

// However the same values are split into two samples, they have the same ranks.
pub proof fn splits_share_ranks(
  first: [Fraction],
  second: [Fraction],
  other_first: [Fraction],
  other_second: [Fraction],
) {
  require is_permutation(first + second, other_first + other_second)

  claim Ranking.shared(first, second).doubled_ranks
    == Ranking.shared(other_first, other_second).doubled_ranks

  pool = first + second
  reordered = other_first + other_second
  prove reordered.map(value => doubled_rank(value, pool)) == doubled_ranks(reordered)
  doubled_before = Ranking.shared(first, second).doubled_ranks
  doubled_after = Ranking.shared(other_first, other_second).doubled_ranks
  permutation_sorted(doubled_before, doubled_after, (a, b) => a < b)
}

// **Input order gives each value a rank of its own, from 1 up. The smaller of two values has the
// lower one, and so does the earlier of two that tie.**
pub proof fn places_follow_input_order(pool: [Fraction], earlier: Int, later: Int) {
  require 0 <= earlier < later < pool.size

  claim 1 <= place(pool, earlier) <= pool.size and 1 <= place(pool, later) <= pool.size
  claim place(pool, earlier) != place(pool, later)
  claim (place(pool, later) < place(pool, earlier)) == pool[later].less(pool[earlier])

  // One of the two comes before the other.
  if comes_before(pool, earlier, later) {
    place_is_lower(pool, earlier, later)
  } else {
    place_is_lower(pool, later, earlier)
  }
}

// **With no ties, the shared ranks are those of input order.**
pub proof fn only_ties_change_ranks(first: [Fraction], second: [Fraction]) {
  claim if are_distinct(first + second)
      and Ranking.shared(first, second) returns shared_ranks
      and Ranking.in_input_order(first, second) returns by_order {
    shared_ranks == by_order
  } by {
    untied_total(first, second, first.size)
    untied_ranks(first + second, Ranking.shared(first, second).doubled_ranks)
  }
}
