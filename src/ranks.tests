import ./helpers { Scores, numbers, values }

test "tied values share the average of their places" {
  // The ranks are 1, 3, 3, 3, 5.5 and 5.5.
  expect Ranking.shared(numbers("7 2 -1"), numbers("2.0 7 20e-1"))
    == Ranking { doubled_ranks: [2, 6, 6, 6, 11, 11], first_size: 3, doubled_total: 19 }
}

test "when every value is the same, so is every rank" {
  expect Ranking.shared(numbers("4"), numbers("4 4"))
    == Ranking { doubled_ranks: [4, 4, 4], first_size: 1, doubled_total: 4 }
}

test "sharing leaves the sum of all the ranks alone" (first: Scores, second: Scores) {
  size = first.size + second.size
  expect Ranking.shared(values(first), values(second)).doubled_ranks.sum() == size * (size + 1)
}

test "input order gives the first sample the lower rank in a tie" {
  expect Ranking.in_input_order(numbers("7 2"), numbers("2 7 1"))
    == Ranking { doubled_ranks: [2, 4, 6, 8, 10], first_size: 2, doubled_total: 12 }
}

test "input order ranks as a stable sort does" (first: Scores, second: Scores) {
  pool = first + second
  positions = List.filled_by(pool.size, at => at).sorted_by(at => pool[at])
  var total = 0
  for index, position in positions {
    if position < first.size { total += index + 1 }
  }

  expect Ranking.in_input_order(values(first), values(second)).doubled_total == 2 * total
}

test "the variance has the textbook correction for ties" (first: Scores, second: Scores) {
  pool = first + second
  size = F64(pool.size)
  tie_term = F64(pool.sum(score => pool.count(other => other == score).pow(2) - 1))
  expected = F64(first.size * second.size) / 12 * (size + 1 - tie_term / (size * (size - 1)))
  expect (Ranking.shared(values(first), values(second)).variance() - expected).abs() < 1e-9
}

test "only equal values have no variance" (first: Scores, second: Scores) {
  variance = Ranking.shared(values(first), values(second)).variance()
  expect (variance == 0) == has_one_value(values(first + second))
}

test "the mean is the first sample's share of all the ranks" (first: Scores, second: Scores) {
  ranking = Ranking.shared(values(first), values(second))
  expect 2 * ranking.mean() * F64(ranking.doubled_ranks.size)
    == F64(first.size * ranking.doubled_ranks.sum())
}
