import ./helpers { Scores, numbers, values }
import ./ranks { Ranking }

test "a value is listed once, however it's spelled" {
  expect list(numbers("2.0 -1 20e-1"), numbers("7 2")) == [
    Tie { text: "-1", in_first: 1, in_second: 0, first_place: 1, last_place: 1 },
    Tie { text: "2", in_first: 2, in_second: 1, first_place: 2, last_place: 4 },
    Tie { text: "7", in_first: 0, in_second: 1, first_place: 5, last_place: 5 },
  ]
}

test "the ranks are those that the new answer uses" (first: Scores, second: Scores) {
  ties = list(values(first), values(second))
  expect Ranking.shared(values(first), values(second)) == Ranking {
    doubled_ranks: ties.flat_map(
      tie => List.filled(tie.in_first + tie.in_second, tie.doubled_rank())
    ),
    first_size: ties.sum(tie => tie.in_first),
    doubled_total: ties.sum(tie => tie.in_first * tie.doubled_rank()),
  }
}
