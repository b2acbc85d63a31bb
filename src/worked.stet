// The numbers in a worked key, which shows how the new answer is reached.
import big { Nat }
import ./counts { choose, ways }
import ./exact { Alternative, Answer, Totals, is_unusual, unusual_groups, would_be_significant }
import ./fractions { Fraction }
import ./ranks { Ranking }

const max_unmerged_rows = 30

pub data WorkedKey { rows: List<TotalRow>, region: Region, answer: Answer }

// One total that some group reaches, or a run of them.
pub data TotalRow {
  doubled_lowest: Int,
  doubled_highest: Int,
  groups: Nat,
  counted: Counted,
  is_significant: Bool,
}

// Whether a total counts toward the p-value, as the observed one always does.
pub type Counted = observed | yes | no

// The totals that would be significant. If none would, `empty` holds the smallest possible p-value.
pub type Region = tails(Tails) | empty(Fraction)

// Each limit is a total that some group reaches, or none if that side has no significant one.
pub data Tails { doubled_at_most: Int?, doubled_at_least: Int?, true_size: Fraction }

spec fn is_reached(doubled_total: Int, ranking: Ranking) -> Bool {
  ways(ranking.doubled_ranks, ranking.first_size, doubled_total) > 0
}

spec fn groups_in(rows: [TotalRow]) -> Int { rows.sum(row => row.groups.value()) }

spec fn counted_groups(rows: [TotalRow]) -> Int {
  rows.sum(row => if row.counted is :no { 0 } else { row.groups.value() })
}

spec fn significant_groups(rows: [TotalRow]) -> Int {
  rows.sum(row => if row.is_significant { row.groups.value() } else { 0 })
}

// So no total is in two rows.
spec fn are_ascending(rows: [TotalRow]) -> Bool {
  (every row in rows { row.doubled_lowest <= row.doubled_highest })
    and every later in 0..rows.size, earlier in 0..later {
      rows[earlier].doubled_highest < rows[later].doubled_lowest
    }
}

spec fn has_row(rows: [TotalRow], doubled_total: Int, is_significant: Bool) -> Bool {
  any row in rows {
    row.doubled_lowest <= doubled_total <= row.doubled_highest
      and row.is_significant == is_significant
  }
}

spec fn Tails.include(self, doubled_total: Int) -> Bool {
  (@doubled_at_most is some(doubled_limit) and doubled_total <= doubled_limit)
    or (@doubled_at_least is some(doubled_limit) and doubled_total >= doubled_limit)
}

spec fn Region.is_true_of(
  self,
  ranking: Ranking,
  alternative: Alternative,
  alpha: Fraction,
) -> Bool {
  match self {
    :tails(tails) => (if tails.doubled_at_most is some(doubled) { is_reached(doubled, ranking) })
      and (if tails.doubled_at_least is some(doubled) { is_reached(doubled, ranking) })
      and every doubled: Int {
        if is_reached(doubled, ranking) {
          tails.include(doubled) == would_be_significant(doubled, ranking, alternative, alpha)
        }
      }
    :empty(p) => p.denominator.value() == choose(ranking.doubled_ranks.size, ranking.first_size)
      and (any doubled: Int {
        is_reached(doubled, ranking)
          and p.numerator.value() == unusual_groups(doubled, ranking, alternative)
      })
      and every doubled: Int {
        if is_reached(doubled, ranking) {
          p.numerator.value() <= unusual_groups(doubled, ranking, alternative)
        }
      }
  }
}

pub fn WorkedKey.new(ranking: Ranking, alternative: Alternative, alpha: Fraction) -> WorkedKey {
  // **The key's answer is the report's.**
  claim result.answer == exact.answer(ranking, alternative, alpha)

  // **A total is called significant exactly when the new answer would be, if it were observed.**
  claim are_ascending(result.rows)
  claim every doubled: Int {
    if is_reached(doubled, ranking) {
      has_row(result.rows, doubled, would_be_significant(doubled, ranking, alternative, alpha))
    }
  }

  // **The groups column adds up to the number of groups, and its counted rows to p's numerator.**
  claim groups_in(result.rows) == choose(ranking.doubled_ranks.size, ranking.first_size)
  claim counted_groups(result.rows) == result.answer.p.numerator.value()

  // **The true size is the significant rows' share of the groups, and never exceeds alpha.**
  claim (result.region is :tails(_)) == (significant_groups(result.rows) > 0)
  claim if result.region is :tails(tails) {
    tails.true_size.numerator.value() == significant_groups(result.rows)
      and tails.true_size.denominator.value() == groups_in(result.rows)
      and not alpha.less(tails.true_size)
  }

  // **The limits take in just the significant totals, and the smallest possible p is the
  // smallest.**
  claim result.region.is_true_of(ranking, alternative, alpha)

  totals = Totals(ranking, alternative)
  critical = totals.critical_extremity(alpha)
  rows = row_per_total(totals, critical)
  region = region_of(totals, critical)

  // This ties the search for the critical extremity to the rule for a p-value.
  prove every total in totals.reached {
    exact.groups_from(total.extremity, totals.reached)
        == unusual_groups(total.doubled, ranking, alternative)
      and would_be_significant(total.doubled, ranking, alternative, alpha)
        == (critical is some(lowest) and total.extremity >= lowest)
  }

  prove region.is_true_of(ranking, alternative, alpha)

  WorkedKey {
    region,
    rows: if rows.size > max_unmerged_rows { merged(rows) } else { rows },
    answer: totals.answer(alpha),
  }
}

fn row_per_total(totals: Totals, critical: Int?) -> List<TotalRow> {
  claim result.size == totals.reached.size
  claim every at, total in totals.reached {
    result[at].doubled_lowest == result[at].doubled_highest == total.doubled
      and result[at].groups == total.groups
      and result[at].is_significant == (critical is some(lowest) and total.extremity >= lowest)
  }

  claim groups_in(result) == totals.reached.sum(total => total.groups.value())
  claim counted_groups(result) == exact.groups_from(
    exact.extremity(totals.ranking.doubled_total, totals.ranking, totals.alternative),
    totals.reached,
  )
  claim significant_groups(result)
    == if critical is some(lowest) { exact.groups_from(lowest, totals.reached) } else { 0 }

  observed = totals.observed_extremity()
  totals.reached.map(total => TotalRow {
    doubled_lowest: total.doubled,
    doubled_highest: total.doubled,
    groups: total.groups,
    counted: counted_as(total.doubled == totals.ranking.doubled_total, total.extremity >= observed),
    is_significant: critical is some(lowest) and total.extremity >= lowest,
  })
}

table counted_as(is_observed: Bool, is_as_unusual: Bool) -> Counted {
  true  | _     => :observed
  false | true  => :yes
  false | false => :no
}

fn merged(rows: [TotalRow]) -> List<TotalRow> {
  claim groups_in(result) == groups_in(rows)
  claim counted_groups(result) == counted_groups(rows)
  claim significant_groups(result) == significant_groups(rows)
  claim if are_ascending(rows) { are_ascending(result) }
  claim if are_ascending(rows) {
    every row in rows { has_row(result, row.doubled_lowest, row.is_significant) }
  }

  var runs = List<TotalRow>()
  for at, row in rows {
    invariant counted_groups(runs) == counted_groups(rows[..at])
    invariant significant_groups(runs) == significant_groups(rows[..at])
    invariant if runs.size > 0 {
      at > 0 and runs[runs.size - 1].doubled_highest == rows[at - 1].doubled_highest
    }

    if edit runs.last() is some(run)
        and run.counted == row.counted
        and run.is_significant == row.is_significant {
      run.doubled_highest = row.doubled_highest
      run.groups = run.groups.add(row.groups)
    } else {
      runs.push(row)
    }
  }

  runs
}

fn region_of(totals: Totals, critical: Int?) -> Region {
  lowest = critical else return :empty(totals.smallest_p())
  :tails(tails_from(lowest, totals))
}

// A tail is found from its end of the table, since a large alpha takes it past the average total.
// No total between two usual ones is significant, as it can't be more extreme than both.
fn tails_from(critical: Int, totals: Totals) -> Tails {
  claim every total in totals.reached {
    result.include(total.doubled) == (total.extremity >= critical)
  }

  claim if result.doubled_at_most is some(doubled) { is_reached(doubled, totals.ranking) }
  claim if result.doubled_at_least is some(doubled) { is_reached(doubled, totals.ranking) }
  claim result.true_size.numerator.value() == exact.groups_from(critical, totals.reached)
  claim result.true_size.denominator.value()
    == choose(totals.ranking.doubled_ranks.size, totals.ranking.first_size)

  reached = totals.reached
  first_usual =
    reached.find_where(total => total.extremity < critical) else panic("some total's p-value is 1")
  last_usual = reached.find_last_where(total => total.extremity < critical)
    else panic("some total's p-value is 1")

  Tails {
    doubled_at_most: reached.get(first_usual - 1)?.doubled,
    doubled_at_least: reached.get(last_usual + 1)?.doubled,
    true_size: totals.tail(critical),
  }
}
