import ./exact { Alternative }
import ./generator { Estimate }
import ./helpers { Scores, exercise, written }

test "the key comes from the real generator" {
  key = old_key(exercise("1 2 3", "4 5 6", :two_sided))
  expect key.total == 6 and key.estimate.is_significant
  expect (key.estimate.p - 0.049534613).abs() < 1e-9
}

test "the generator ranks in input order" (
  first: Scores,
  second: Scores,
  alternative: Alternative,
) {
  _ = old_key(exercise(written(first), written(second), alternative))
}

test "the generator reads unusual numbers as we do" {
  expect old_key(exercise("0.10000000000000000000001 1E+999 -0", "+.1 1e998 0.", :less)).total == 11
}

test "a key with another rank total is refused" {
  Generator.answer.answer_next(Key {
    total: 7,
    estimate: Estimate { p: 0.5, is_significant: false },
  })

  expect Recheck.of_exercise(exercise("1 2 3", "4 5 6", :less)) fails WrongTotal {
    given: 7,
    expected: 6,
  }
}
