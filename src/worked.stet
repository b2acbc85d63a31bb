// The numbers in a worked key, which shows how the new answer is reached.
import big { Nat }
import ./exact { Alternative, Answer, Total, Totals }
import ./fractions { Fraction }
import ./ranks { Ranking }

const max_unmerged_rows = 30

pub data WorkedKey { rows: List<TotalRow>, region: Region, answer: Answer }

// One total that some group reaches, or a run of them. The totals are doubled.
pub data TotalRow { lowest: Int, highest: Int, groups: Nat, counted: Counted, is_significant: Bool }

// Whether a total counts toward the p-value, as the observed one always does.
pub type Counted = observed | yes | no

// The totals that would be significant. If none would, `empty` holds the smallest possible p-value.
pub type Region = tails(Tails) | empty(Fraction)

// Each limit is a doubled total that some group reaches, or none if that side has no significant
// one.
pub data Tails { at_most: Int?, at_least: Int?, true_size: Fraction }

pub fn WorkedKey.new(ranking: Ranking, alternative: Alternative, alpha: Fraction) -> WorkedKey {
  totals = Totals(ranking, alternative)
  critical = totals.critical_extremity(alpha)
  rows = row_per_total(totals, critical)
  WorkedKey {
    region: region_of(rows, totals, critical),
    rows: if rows.size > max_unmerged_rows { merged(rows) } else { rows },
    answer: totals.answer(alpha),
  }
}

fn row_per_total(totals: Totals, critical: Int?) -> List<TotalRow> {
  observed = totals.observed_extremity()
  totals.reached.map(total => TotalRow {
    lowest: total.doubled,
    highest: total.doubled,
    groups: total.groups,
    counted: counted_as(total.doubled == totals.ranking.first_total, total.extremity >= observed),
    is_significant: critical is some(lowest) and total.extremity >= lowest,
  })
}

table counted_as(is_observed: Bool, is_as_unusual: Bool) -> Counted {
  true  | _     => :observed
  false | true  => :yes
  false | false => :no
}

fn merged(rows: [TotalRow]) -> List<TotalRow> {
  var runs = List<TotalRow>()
  for row in rows {
    if edit runs.last() is some(run)
        and run.counted == row.counted
        and run.is_significant == row.is_significant {
      run.highest = row.highest
      run.groups = run.groups.add(row.groups)
    } else {
      runs.push(row)
    }
  }

  runs
}

fn region_of(rows: [TotalRow], totals: Totals, critical: Int?) -> Region {
  lowest = critical else {
    highest =
      totals.reached.map(total => total.extremity).max() else panic("there's always a group")
    return :empty(totals.tail(highest))
  }

  // A tail is found from its end of the table, since a large alpha takes it past the average total.
  first_usual =
    rows.find_where(row => not row.is_significant) else panic("some total's p-value is 1")
  last_usual =
    rows.find_last_where(row => not row.is_significant) else panic("some total's p-value is 1")
  :tails(Tails {
    at_most: rows.get(first_usual - 1)?.highest,
    at_least: rows.get(last_usual + 1)?.lowest,
    true_size: totals.tail(lowest),
  })
}
