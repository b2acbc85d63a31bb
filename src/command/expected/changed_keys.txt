Reaction times (two-sided, alpha 0.05)
  value  first  second  places  rank
  0.28   1      0       1       1
  0.31   1      0       2       2
  0.35   1      0       3       3
  0.39   0      1       4       4
  0.41   0      1       5       5
  0.44   0      1       6       6
  Rank total: 1 + 2 + 3 = 6
  Groups: 20, with average total 10.5
  total  groups  counted   significant
  6      1       observed  no
  7      1       no        no
  8      2       no        no
  9      3       no        no
  10     3       no        no
  11     3       no        no
  12     3       no        no
  13     2       no        no
  14     1       no        no
  15     1       yes       no
  Significant totals: none
  Smallest possible p: 2/20 = 0.1000
  Answer: not significant, p = 2/20 = 0.1000

Hours of sleep (greater, alpha 0.05)
  value  first  second  places  rank
  4      1      0       1       1
  5      0      3       2 to 4  3
  6      2      0       5 to 6  5.5
  7      1      0       7       7
  9      2      0       8 to 9  8.5
  Rank total: 1 + 5.5 + 5.5 + 7 + 8.5 + 8.5 = 36
  Groups: 84, with average total 30
  total  groups  counted   significant
  21     1       no        no
  22.5   2       no        no
  24     4       no        no
  25     3       no        no
  25.5   2       no        no
  26.5   6       no        no
  27     2       no        no
  28     12      no        no
  28.5   2       no        no
  29.5   6       no        no
  30     4       no        no
  30.5   6       no        no
  31     3       no        no
  31.5   2       no        no
  32     3       no        no
  32.5   6       no        no
  33     1       no        no
  33.5   6       no        no
  34     3       no        no
  35.5   6       no        no
  36     1       observed  yes
  38     3       yes       yes
  Significant totals: 36 or more
  True size: 4/84 = 0.0476
  Answer: significant, p = 4/84 = 0.0476

Taste (two-sided, alpha 0.05)
  value  first  second  places  rank
  4      1      0       1       1
  5      2      1       2 to 4  3
  7      1      2       5 to 7  6
  9      0      1       8       8
  Rank total: 1 + 3 + 3 + 6 = 13
  Groups: 70, with average total 18
  total  groups  counted   significant
  10     1       yes       yes
  13     9       observed  no
  15     6       no        no
  16     9       no        no
  17     1       no        no
  18     18      no        no
  19     1       no        no
  20     9       no        no
  21     6       no        no
  23     9       yes       no
  26     1       yes       yes
  Significant totals: 10 or less, 26 or more
  True size: 2/70 = 0.0286
  Answer: not significant, p = 20/70 = 0.2857
