Reaction times (two-sided, alpha 0.05)
  value  first  second  places  rank
  0.28   1      0       1       1
  0.30   1      0       2       2
  0.35   1      0       3       3
  0.39   0      1       4       4
  0.40   0      1       5       5
  0.50   0      1       6       6
  Rank total: 1 + 2 + 3 = 6
  Groups: 20, with average total 10.5
  total  groups  counted   significant
  6      1       observed  no
  7      1       no        no
  8      2       no        no
  9      3       no        no
  10     3       no        no
  11     3       no        no
  12     3       no        no
  13     2       no        no
  14     1       no        no
  15     1       yes       no
  Significant totals: none
  Smallest possible p: 2/20 = 0.1000
  Answer: not significant, p = 2/20 = 0.1000
