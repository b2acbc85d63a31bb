type SmallRank = Int where 0 <= it <= 12
type SmallRanks = List<SmallRank> where it.size <= 8

fn texts(counts: [Nat]) -> List<Text> { counts.map(count => count.decimal()) }

test "two of the ranks 1 to 4 reach the totals 3 to 7" {
  expect texts(by_total([1, 2, 3, 4], 2)).join(" ") == "0 0 0 1 1 2 1 1 0 0 0"
}

test "the counts match a list of every group" (ranks: SmallRanks) {
  for size in 0..=ranks.size {
    var expected = List.filled(ranks.sum() + 1, 0)
    for group in 0..1 << ranks.size {
      var members = 0, total = 0
      for at, rank in ranks {
        if ((group >> at) & 1) == 1 {
          members += 1
          total += rank
        }
      }

      if members == size { expected[total] += 1 }
    }

    expect texts(by_total(ranks.map(rank => Int(rank)), size)) == expected.map(count => "{count}")
  }
}

test "a count may be too large for any machine integer" {
  expect by_total(List.filled(200, 1), 100)[100].decimal()
    == "90548514656103281165404177077484163874504589675413336841320"
}
