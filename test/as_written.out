Forms (greater, alpha 0.2)
  value  first  second  places  rank
  -1.50  0      1       1       1
  -0     1      0       2       2
  25e-2  0      1       3       3
  .5     0      1       4       4
  +2.50  1      0       5       5
  007    0      1       6       6
  1E3    1      0       7       7
  Rank total: 2 + 5 + 7 = 14
  Groups: 35, with average total 12
  total  groups  counted   significant
  6      1       no        no
  7      1       no        no
  8      2       no        no
  9      3       no        no
  10     4       no        no
  11     4       no        no
  12     5       no        no
  13     4       no        no
  14     4       observed  no
  15     3       yes       yes
  16     2       yes       yes
  17     1       yes       yes
  18     1       yes       yes
  Significant totals: 15 or more
  True size: 7/35 = 0.2000
  Answer: not significant, p = 11/35 = 0.3143

Wide (less, alpha 0.5)
  value      first  second  places  rank
  0.2500000  1      0       1       1
  3          0      1       2       2
  1e6        0      1       3       3
  Rank total: 1
  Groups: 3, with average total 2
  total  groups  counted   significant
  1      1       observed  yes
  2      1       no        no
  3      1       no        no
  Significant totals: 1 or less
  True size: 1/3 = 0.3333
  Answer: significant, p = 1/3 = 0.3333

Prices (two-sided, alpha 0.1)
  value  first  second  places  rank
  2.50   2      1       1 to 3  2
  3.00   1      1       4 to 5  4.5
  4.0    0      2       6 to 7  6.5
  Rank total: 2 + 2 + 4.5 = 8.5
  Groups: 35, with average total 12
  total  groups  counted   significant
  6      1       yes       yes
  8.5    6       observed  no
  10.5   6       no        no
  11     3       no        no
  13     12      no        no
  15     3       no        no
  15.5   2       yes       no
  17.5   2       yes       yes
  Significant totals: 6 or less, 17.5 or more
  True size: 3/35 = 0.0857
  Answer: not significant, p = 11/35 = 0.3143

Swapped (two-sided, alpha 0.1)
  value  first  second  places  rank
  2.5    1      2       1 to 3  2
  3      1      1       4 to 5  4.5
  4.0    2      0       6 to 7  6.5
  Rank total: 2 + 4.5 + 6.5 + 6.5 = 19.5
  Groups: 35, with average total 16
  total  groups  counted   significant
  10.5   2       yes       yes
  12.5   2       yes       no
  13     3       no        no
  15     12      no        no
  17     3       no        no
  17.5   6       no        no
  19.5   6       observed  no
  22     1       yes       yes
  Significant totals: 10.5 or less, 22 or more
  True size: 3/35 = 0.0857
  Answer: not significant, p = 11/35 = 0.3143
