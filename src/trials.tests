import ./exact { Alternative }
import ./helpers { exercise, number }
import ./old_key { Key }

test "with no ties, fixing them gives the old key" (alternative: Alternative) {
  untied = exercise("3 9 4", "1 8 2 7 5", alternative)
  trial = Trials.run(untied, Ranking.shared(untied.first, untied.second)).shared_ranks_only
  key = Key.of_exercise(untied)
  expect trial
    == SharedRanksOnly { p: number(key.p.without_exponent()), is_significant: key.is_significant }
}
