import ./exact { Alternative }
import ./generator { RawKey }
import ./helpers { exercise }

test "a key with another rank total is refused" {
  Generator.answer.answer_next(RawKey { total: 7, p: 0.5, is_significant: false })
  expect Recheck.of_exercise(exercise("1 2 3", "4 5 6", :less)) fails WrongTotal {
    given: 7,
    expected: 6,
  }
}

fn cause_in(first: Str, second: Str, alternative: Alternative) -> Cause? {
  Recheck.of_exercise(exercise(first, second, alternative)).change?.cause
}

test "each cause is found" {
  expect cause_in("1 2 3", "4 5 6", :less) is none
  expect cause_in("1 2 3", "4 5 6", :two_sided) == :approximation
  expect cause_in("9 8 8", "7 1 4 4", :two_sided) == :approximation
  expect cause_in("6 3 5 6 7", "9 6 7 6 6 7", :less) == :ties
  expect cause_in("5 4 5 7", "7 5 9 7", :two_sided) == :either
  expect cause_in("6 7 9 6 9 4", "5 5 5", :greater) == :both
}

test "a key that finds a difference between equal values is blamed on ties" {
  expect cause_in("5 5 5 5", "5 5 5 5", :less) == :ties
}
