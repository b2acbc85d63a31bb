import ./helpers { exercise }

test "a key shows each step" {
  expected = """
    a (less, alpha 0.2)
      value  first  second  places  rank
      1      0      1       1       1
      2      2      0       2 to 3  2.5
      3      0      2       4 to 5  4.5
      Rank total: 2.5 + 2.5 = 5
      Groups: 10, with average total 6
      total  groups  counted   significant
      3.5    2       yes       yes
      5      1       observed  no
      5.5    2       no        no
      7      4       no        no
      9      1       no        no
      Significant totals: 3.5 or less
      True size: 2/10 = 0.2000
      Answer: not significant, p = 3/10 = 0.3000

    """
  expect describe(exercise("2 2", each("1 3 3", "3.0 1 3"), :less, "0.2"), :plain) == expected
}
