// The exact rank-sum test: of all the groups that the first sample could have been, what share has
// a rank total as unusual as its own?
part proofs/exact

import big { Nat }
import ./counts { choose, ways }
import ./fractions { Fraction }
import ./ranks { Ranking }

// Which totals count against the null hypothesis: low ones, high ones or both.
pub table Alternative | word: Str {
  less                | "less"
  greater             | "greater"
  two_sided           | "two-sided"
}

// `p` isn't reduced. It's the number of unusual groups over the number of all groups.
pub data Answer { doubled_total: Int, p: Fraction, is_significant: Bool }

// A doubled total's distance from the average group's, times the number of ranks to keep it whole.
spec fn distance(doubled_total: Int, ranking: Ranking) -> Int {
  scaled_offset =
    doubled_total * ranking.doubled_ranks.size - ranking.first_size * ranking.doubled_ranks.sum()
  max(scaled_offset, -scaled_offset)
}

// Whether a total would count toward the p-value if the first sample had the observed one.
pub spec fn is_unusual(
  doubled_total: Int,
  doubled_observed: Int,
  ranking: Ranking,
  alternative: Alternative,
) -> Bool {
  match alternative {
    :less => doubled_total <= doubled_observed
    :greater => doubled_total >= doubled_observed
    :two_sided => distance(doubled_total, ranking) >= distance(doubled_observed, ranking)
  }
}

// The numerator of that p-value.
pub spec fn unusual_groups(
  doubled_observed: Int,
  ranking: Ranking,
  alternative: Alternative,
) -> Int {
  unusual_groups_below(ranking.doubled_ranks.sum() + 1, doubled_observed, ranking, alternative)
}

spec fn unusual_groups_below(
  doubled_limit: Int,
  doubled_observed: Int,
  ranking: Ranking,
  alternative: Alternative,
) -> Int {
  if doubled_limit <= 0 { return 0 }
  doubled_total = doubled_limit - 1
  groups = ways(ranking.doubled_ranks, ranking.first_size, doubled_total)
  unusual_groups_below(doubled_total, doubled_observed, ranking, alternative)
    + if is_unusual(doubled_total, doubled_observed, ranking, alternative) { groups } else { 0 }
}

// The conclusion if the first sample had this total.
pub spec fn would_be_significant(
  doubled_observed: Int,
  ranking: Ranking,
  alternative: Alternative,
  alpha: Fraction,
) -> Bool {
  unusual_groups(doubled_observed, ranking, alternative) * alpha.denominator.value()
    <= alpha.numerator.value() * choose(ranking.doubled_ranks.size, ranking.first_size)
}

pub fn answer(ranking: Ranking, alternative: Alternative, alpha: Fraction) -> Answer {
  claim result.doubled_total == ranking.doubled_total
  claim result.p.numerator.value() == unusual_groups(ranking.doubled_total, ranking, alternative)
  claim result.p.denominator.value() == choose(ranking.doubled_ranks.size, ranking.first_size)
  claim 0 <= result.p.numerator.value() <= result.p.denominator.value()

  // **Significance is decided from the exact fraction.**
  claim result.is_significant
    == (result.p.numerator.value() * alpha.denominator.value()
      <= alpha.numerator.value() * result.p.denominator.value())

  Totals(ranking, alternative).answer(alpha)
}

// A total that some group reaches. The more unusual it is, the higher its extremity, which is only
// ever compared with another's.
pub data Total { doubled: Int, groups: Nat, extremity: Int }

// Every total that some group reaches, lowest first.
pub type Totals {
  pub readonly ranking: Ranking,
  pub readonly alternative: Alternative,
  pub readonly reached: List<Total>,
}
  claim every total in @reached { total.is_true_of(@ranking, @alternative) }
  claim every later in 0..@reached.size, earlier in 0..later {
    @reached[earlier].doubled < @reached[later].doubled
  }
  claim every doubled: Int {
    if ways(@ranking.doubled_ranks, @ranking.first_size, doubled) > 0 {
      any total in @reached { total.doubled == doubled }
    }
  }
  claim @reached.sum(total => total.groups.value())
    == choose(@ranking.doubled_ranks.size, @ranking.first_size)
  claim every doubled_observed: Int {
    groups_from(extremity(doubled_observed, @ranking, @alternative), @reached)
      == unusual_groups(doubled_observed, @ranking, @alternative)
  }

pub spec fn Total.is_true_of(self, ranking: Ranking, alternative: Alternative) -> Bool {
  0 < @groups.value() == ways(ranking.doubled_ranks, ranking.first_size, @doubled)
    and @extremity == extremity(@doubled, ranking, alternative)
}

pub spec fn extremity(doubled_total: Int, ranking: Ranking, alternative: Alternative) -> Int {
  match alternative {
    :less => -doubled_total
    :greater => doubled_total
    :two_sided => distance(doubled_total, ranking)
  }
}

pub spec fn groups_from(lowest_extremity: Int, totals: [Total]) -> Int {
  totals.sum(total => if total.extremity >= lowest_extremity { total.groups.value() } else { 0 })
}

pub fn Totals.new(ranking: Ranking, alternative: Alternative) -> Totals {
  var reached = List<Total>()
  by_total = counts.by_total(ranking.doubled_ranks, ranking.first_size)
  for doubled, groups in by_total {
    invariant every total in reached {
      total.doubled < doubled and total.is_true_of(ranking, alternative)
    }

    invariant every later in 0..reached.size, earlier in 0..later {
      reached[earlier].doubled < reached[later].doubled
    }

    invariant every doubled_seen in 0..doubled {
      if ways(ranking.doubled_ranks, ranking.first_size, doubled_seen) > 0 {
        any total in reached { total.doubled == doubled_seen }
      }
    }

    invariant reached.sum(total => total.groups.value()) == counts.sum_of(by_total[..doubled])
    invariant every doubled_observed: Int {
      groups_from(extremity(doubled_observed, ranking, alternative), reached)
        == unusual_groups_below(doubled, doubled_observed, ranking, alternative)
    }

    if groups.is_zero() { continue }
    reached.push(Total { doubled, groups, extremity: extremity_of(doubled, ranking, alternative) })
  }

  Totals { ranking, alternative, reached }
}

fn extremity_of(doubled_total: Int, ranking: Ranking, alternative: Alternative) -> Int {
  claim result == extremity(doubled_total, ranking, alternative)

  match alternative {
    :less => -doubled_total
    :greater => doubled_total
    :two_sided => (
      doubled_total * ranking.doubled_ranks.size - ranking.first_size * ranking.doubled_ranks.sum()
    ).abs()
  }
}

pub fn Totals.observed_extremity(self) -> Int {
  extremity_of(@ranking.doubled_total, @ranking, @alternative)
}

// The share of groups that have at least this extremity, which is the p-value of a total that has
// it.
pub fn Totals.tail(self, lowest_extremity: Int) -> Fraction {
  claim result.numerator.value() == groups_from(lowest_extremity, @reached)
  claim result.denominator.value() == choose(@ranking.doubled_ranks.size, @ranking.first_size)
  claim 0 <= result.numerator.value() <= result.denominator.value()

  var unusual = Nat.zero(), all = Nat.zero()
  for at, total in @reached {
    invariant all.value() == @reached[..at].sum(seen => seen.groups.value())

    if total.extremity >= lowest_extremity { unusual = unusual.add(total.groups) }
    all = all.add(total.groups)
  }

  Fraction { numerator: unusual.to_integer(), denominator: all.to_integer() }
}

pub fn Totals.answer(self, alpha: Fraction) -> Answer {
  p = @tail(@observed_extremity())
  Answer { doubled_total: @ranking.doubled_total, p, is_significant: is_significant(p, alpha) }
}

pub fn Totals.smallest_p(self) -> Fraction {
  claim result.denominator.value() == choose(@ranking.doubled_ranks.size, @ranking.first_size)
  claim any total in @reached {
    result.numerator.value() == groups_from(total.extremity, @reached)
  }

  claim every total in @reached {
    result.numerator.value() <= groups_from(total.extremity, @reached)
  }

  @tail(@reached.map(total => total.extremity).max() else panic("there's always a group"))
}

// Whether the share of groups with at least this extremity is at most alpha.
pub spec fn Totals.is_rare(self, lowest_extremity: Int, alpha: Fraction) -> Bool {
  groups_from(lowest_extremity, @reached) * alpha.denominator.value()
    <= alpha.numerator.value() * choose(@ranking.doubled_ranks.size, @ranking.first_size)
}

// The lowest extremity of a significant total, or none if no total is significant.
pub fn Totals.critical_extremity(self, alpha: Fraction) -> Int? {
  claim every total in @reached {
    @is_rare(total.extremity, alpha) == (result is some(lowest) and total.extremity >= lowest)
  }

  claim if result is some(lowest) {
    any total in @reached { total.extremity == lowest }
  }

  // A p-value only falls as the extremity rises, so a binary search needs few of them.
  rising = @reached.map(total => total.extremity).sorted()
  var low = 0, high = rising.size
  while low < high {
    invariant 0 <= low <= high <= rising.size
    invariant if low > 0 { not @is_rare(rising[low - 1], alpha) }
    invariant if high < rising.size { @is_rare(rising[high], alpha) }

    middle = (low + high) / 2
    if is_significant(@tail(rising[middle]), alpha) { high = middle } else { low = middle + 1 }
  }

  prove every at, lowest in rising { @is_rare(lowest, alpha) == (at >= low) } by {
    if at < low {
      stays_rare(self, lowest, rising[low - 1], alpha)
    } else {
      stays_rare(self, rising[low], lowest, alpha)
    }
  }

  prove every total in @reached { rising.has(total.extremity) }

  rising.get(low)
}

// The rule for every conclusion but the old key's: p is at most alpha.
pub fn is_significant(p: Fraction, alpha: Fraction) -> Bool { not alpha.is_below(p) }

// **Reordering a sample never changes the new answer.**
pub proof fn order_is_ignored(
  first: [Fraction],
  second: [Fraction],
  first_reordered: [Fraction],
  second_reordered: [Fraction],
  alternative: Alternative,
  alpha: Fraction,
) {
  require is_permutation(first, first_reordered), is_permutation(second, second_reordered)

  claim if Ranking.shared(first, second) returns before
      and Ranking.shared(first_reordered, second_reordered) returns after {
    answer(before, alternative, alpha) == answer(after, alternative, alpha)
  } by {
    ranks.order_is_ignored(first, second, first_reordered, second_reordered)
  }
}

// **`would_be_significant` is the new answer for any split of the same values with that total.**
pub proof fn splits_go_by_their_totals(
  first: [Fraction],
  second: [Fraction],
  other_first: [Fraction],
  other_second: [Fraction],
  alternative: Alternative,
  alpha: Fraction,
) {
  require is_permutation(first + second, other_first + other_second), first.size == other_first.size

  claim if Ranking.shared(first, second) returns own
      and Ranking.shared(other_first, other_second) returns other
      and answer(other, alternative, alpha) returns others {
    others.is_significant == would_be_significant(other.doubled_total, own, alternative, alpha)
  } by {
    before = Ranking.shared(first, second)
    after = Ranking.shared(other_first, other_second)
    ranks.splits_share_ranks(first, second, other_first, other_second)
    own_total_is_ignored(
      before.doubled_ranks.sum() + 1,
      after.doubled_total,
      before,
      after,
      alternative,
    )
  }
}
