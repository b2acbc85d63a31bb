import ./helpers { Scores, number, numbers, values }

fn solve(first: Str, second: Str, alternative: Alternative, alpha: Str) -> WorkedKey {
  WorkedKey(Ranking.shared(numbers(first), numbers(second)), alternative, number(alpha))
}

test "a large alpha takes a tail past the average total" {
  expect solve("1", "2 3 4 5", :less, "0.99").region
    == :tails(Tails { doubled_at_most: 8, doubled_at_least: none, true_size: Fraction(4, 5) })
  expect solve("1", "2 3 4 5", :greater, "0.99").region
    == :tails(Tails { doubled_at_most: none, doubled_at_least: 4, true_size: Fraction(4, 5) })
}

test "ties can leave a two-sided test with one tail" {
  expect solve("1", "9 9 9", :two_sided, "0.25").region
    == :tails(Tails { doubled_at_most: 2, doubled_at_least: none, true_size: Fraction(1, 4) })
  expect solve("9", "1 1 1", :two_sided, "0.25").region
    == :tails(Tails { doubled_at_most: none, doubled_at_least: 8, true_size: Fraction(1, 4) })
}

test "the smallest possible p-value may be at the far end from the observed total" {
  expect solve("1", "1 1 9", :two_sided, "0.2499").region == :empty(Fraction(1, 4))
  expect solve("9", "1 1 1", :less, "0.5").region == :empty(Fraction(3, 4))
}

type Percent = Int where 1 <= it <= 99

test "every split of the values gets the conclusion of its row" (
  first: Scores,
  second: Scores,
  alternative: Alternative,
  percent: Percent,
) {
  ranking = Ranking.shared(values(first), values(second))
  alpha = Fraction(percent, 100)
  key = WorkedKey(ranking, alternative, alpha)

  var splits_by_total = Map<Int, Int>()
  for members in 0..1 << ranking.doubled_ranks.size {
    var doubled_group = List<Int>()
    for at, doubled_rank in ranking.doubled_ranks {
      if ((members >> at) & 1) == 1 { doubled_group.push(doubled_rank) }
    }

    if doubled_group.size == first.size { splits_by_total.increment(doubled_group.sum()) }
  }

  for rows in [key.rows, merged(key.rows)] {
    var splits_by_row = List.filled(rows.size, 0)
    for doubled_total, splits in splits_by_total {
      at = rows.find_where(row => row.doubled_lowest <= doubled_total <= row.doubled_highest)
        else panic("no row has it")
      answer = exact.answer(Ranking { ..ranking, doubled_total }, alternative, alpha)
      expect rows[at].is_significant == answer.is_significant
      splits_by_row[at] += splits
    }

    expect rows.map(row => "{row.groups}") == splits_by_row.map(splits => "{splits}")
  }
}
