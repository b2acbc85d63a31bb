Both sides (two-sided, alpha 0.1)
  value  first  second  places  rank
  0.28   1      0       1       1
  0.31   1      0       2       2
  0.35   1      0       3       3
  0.39   0      1       4       4
  0.41   0      1       5       5
  0.44   0      1       6       6
  Rank total: 1 + 2 + 3 = 6
  Groups: 20, with average total 10.5
  total  groups  counted   significant
  6      1       observed  yes
  7      1       no        no
  8      2       no        no
  9      3       no        no
  10     3       no        no
  11     3       no        no
  12     3       no        no
  13     2       no        no
  14     1       no        no
  15     1       yes       yes
  Significant totals: 6 or less, 15 or more
  True size: 2/20 = 0.1000
  Answer: significant, p = 2/20 = 0.1000

One side (two-sided, alpha 0.05)
  value  first  second  places  rank
  1      0      5       1 to 5  3
  2      0      1       6       6
  4      1      0       7       7
  5      1      0       8       8
  Rank total: 7 + 8 = 15
  Groups: 28, with average total 9
  total  groups  counted   significant
  6      10      no        no
  9      5       no        no
  10     5       no        no
  11     5       no        no
  13     1       no        no
  14     1       no        no
  15     1       observed  yes
  Significant totals: 15 or more
  True size: 1/28 = 0.0357
  Answer: significant, p = 1/28 = 0.0357
