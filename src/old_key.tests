import ./exact { Alternative }
import ./generator { RawKey }
import ./helpers { Scores, exercise, written }

test "the key comes from the real generator" {
  key = Key.of_exercise(exercise("1 2 3", "4 5 6", :two_sided))
  expect key.total == 6 and key.is_significant
  expect (key.p - 0.049534613).abs() < 1e-9
}

test "the generator ranks in input order" (
  first: Scores,
  second: Scores,
  alternative: Alternative,
) {
  _ = Key.of_exercise(exercise(written(first), written(second), alternative))
}

test "the generator reads unusual numbers as we do" {
  expect Key.of_exercise(
    exercise("0.10000000000000000000001 1E+999 -0", "+.1 1e998 0.", :less)
  ).total == 11
}

test "a key's p-value may be exactly 0 or 1" {
  p = each(0.0, 1.0)
  Generator.answer.answer_next(RawKey { total: 1, p, is_significant: true })
  expect Key.of_exercise(exercise("1", "2", :less)) == Key { total: 1, p, is_significant: true }
}
