import ./helpers { Scores, number, numbers, values }

fn solve(first: Str, second: Str, alternative: Alternative, alpha: Str = "0.05") -> Answer {
  answer(Ranking.shared(numbers(first), numbers(second)), alternative, number(alpha))
}

test "a p-value equal to alpha is significant" {
  expect solve("1 2 3", "4 5 6", :less)
    == Answer { doubled_total: 12, p: Fraction(1, 20), is_significant: true }
  expect not solve("1 2 3", "4 5 6", :less, "0.04999999999999999999999").is_significant
}

test "a p-value that only rounds to alpha isn't significant" {
  expect solve("1", "2 3", :less, "0.3333333333333333333333")
    == Answer { doubled_total: 2, p: Fraction(1, 3), is_significant: false }
}

test "two-sided goes by the distance from the average total, and doesn't double a tail" {
  expect solve("9", "1 1 1", :greater).p == Fraction(1, 4)
  expect solve("9", "1 1 1", :two_sided).p == Fraction(1, 4)
}

test "samples with only one value show nothing" {
  expect solve("5 5", "5 5 5", each(Alternative.all)).p == Fraction(10, 10)
}

test "the published critical value for samples of 10 and 10 is a total of 78" {
  expect solve("1 2 3 4 5 6 7 12 18 20", "8 9 10 11 13 14 15 16 17 19", :two_sided).is_significant
  expect not solve(
    "1 2 3 4 5 6 7 13 18 20",
    "8 9 10 11 12 14 15 16 17 19",
    :two_sided,
  ).is_significant
}

test "only the totals that some group reaches are listed" {
  totals = Totals(Ranking.shared(numbers("2 2"), numbers("1 3 3")), :less)
  expect totals.reached.map(total => "{total.doubled}:{total.groups}").join(" ")
    == "7:2 10:1 11:2 14:4 18:1"
}

fn p_value(ranking: Ranking, alternative: Alternative) -> Fraction {
  answer(ranking, alternative, number("0.05")).p
}

test "the observed group always counts, so p is never 0" (first: Scores, second: Scores) {
  ranking = Ranking.shared(values(first), values(second))
  expect Fraction(0, 1).is_below(p_value(ranking, each(Alternative.all)))
}

test "swapping the samples swaps the tails" (first: Scores, second: Scores) {
  forward = Ranking.shared(values(first), values(second))
  swapped = Ranking.shared(values(second), values(first))
  expect p_value(forward, :less) == p_value(swapped, :greater)
  expect p_value(forward, :two_sided) == p_value(swapped, :two_sided)
}
