Mixed (greater, alpha 0.1)
  value  first  second  places  rank
  +7     0      2       1 to 2  1.5
  13.0   2      1       3 to 5  4
  1000   2      0       6 to 7  6.5
  Rank total: 4 + 4 + 6.5 + 6.5 = 21
  Groups: 35, with average total 16
  total  groups  counted   significant
  11     3       no        no
  13.5   8       no        no
  16     13      no        no
  18.5   8       no        no
  21     3       observed  yes
  Significant totals: 21 or more
  True size: 3/35 = 0.0857
  Answer: significant, p = 3/35 = 0.0857

Reversed (greater, alpha 0.1)
  value  first  second  places  rank
  +7     0      2       1 to 2  1.5
  13.0   2      1       3 to 5  4
  1000   2      0       6 to 7  6.5
  Rank total: 4 + 4 + 6.5 + 6.5 = 21
  Groups: 35, with average total 16
  total  groups  counted   significant
  11     3       no        no
  13.5   8       no        no
  16     13      no        no
  18.5   8       no        no
  21     3       observed  yes
  Significant totals: 21 or more
  True size: 3/35 = 0.0857
  Answer: significant, p = 3/35 = 0.0857
