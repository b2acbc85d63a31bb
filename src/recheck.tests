import ./exact { Alternative }
import ./generator { RawKey }
import ./helpers { Scores, exercise, number, written }

test "the key comes from the real generator" {
  key = old_key(exercise("1 2 3", "4 5 6", :two_sided))
  expect key.total == 6 and key.is_significant
  expect (key.p - 0.049534613).abs() < 1e-9
}

test "the generator ranks in input order" (
  first: Scores,
  second: Scores,
  alternative: Alternative,
) {
  _ = old_key(exercise(written(first), written(second), alternative))
}

test "the generator reads unusual numbers as we do" {
  expect old_key(exercise("0.10000000000000000000001 1E+999 -0", "+.1 1e998 0.", :less)).total == 11
}

test "a key with another rank total is refused" {
  Generator.answer.answer_next(RawKey { total: 7, p: 0.5, is_significant: false })
  expect Recheck.of_exercise(exercise("1 2 3", "4 5 6", :less)) fails WrongTotal {
    given: 7,
    expected: 6,
  }
}

test "a key's p-value may be exactly 0 or 1" {
  p = each(0.0, 1.0)
  Generator.answer.answer_next(RawKey { total: 1, p, is_significant: true })
  expect old_key(exercise("1", "2", :less)) == Key { total: 1, p, is_significant: true }
}

fn cause_in(first: Str, second: Str, alternative: Alternative) -> Cause? {
  Recheck.of_exercise(exercise(first, second, alternative)).change?.cause
}

test "each cause is found" {
  expect cause_in("1 2 3", "4 5 6", :less) is none
  expect cause_in("1 2 3", "4 5 6", :two_sided) == :approximation
  expect cause_in("9 8 8", "7 1 4 4", :two_sided) == :approximation
  expect cause_in("6 3 5 6 7", "9 6 7 6 6 7", :less) == :ties
  expect cause_in("5 4 5 7", "7 5 9 7", :two_sided) == :either
  expect cause_in("6 7 9 6 9 4", "5 5 5", :greater) == :both
}

test "a key that finds a difference between equal values is blamed on ties" {
  expect cause_in("5 5 5 5", "5 5 5 5", :less) == :ties
}

test "with no ties, fixing them gives the old key" (alternative: Alternative) {
  untied = exercise("3 9 4", "1 8 2 7 5", alternative)
  trial = run_trials(untied, Ranking.shared(untied.first, untied.second)).shared_ranks_only
  key = old_key(untied)
  expect trial
    == SharedRanksOnly { p: number(key.p.without_exponent()), is_significant: key.is_significant }
}
