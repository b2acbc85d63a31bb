Eggs (less, alpha 0.2)
  value  first  second  places  rank
  1      0      1       1       1
  2      2      0       2 to 3  2.5
  3      0      2       4 to 5  4.5
  Rank total: 2.5 + 2.5 = 5
  Groups: 10, with average total 6
  total  groups  counted   significant
  3.5    2       yes       yes
  5      1       observed  no
  5.5    2       no        no
  7      4       no        no
  9      1       no        no
  Significant totals: 3.5 or less
  True size: 2/10 = 0.2000
  Answer: not significant, p = 3/10 = 0.3000

Quiz scores (less, alpha 0.05)
  value  first  second  places   rank
  3      1      0       1        1
  5      1      0       2        2
  6      2      3       3 to 7   5
  7      1      2       8 to 10  9
  9      0      1       11       11
  Rank total: 1 + 2 + 5 + 5 + 9 = 22
  Groups: 462, with average total 30
  total  groups  counted   significant
  18     10      yes       yes
  21     5       yes       yes
  22     35      observed  no
  24     10      no        no
  25     31      no        no
  26     45      no        no
  27     10      no        no
  28     25      no        no
  29     45      no        no
  30     31      no        no
  31     35      no        no
  32     33      no        no
  33     35      no        no
  34     5       no        no
  35     45      no        no
  36     15      no        no
  37     10      no        no
  39     31      no        no
  40     1       no        no
  43     5       no        no
  Significant totals: 21 or less
  True size: 15/462 = 0.0325
  Answer: not significant, p = 50/462 = 0.1082

Too few (greater, alpha 0.05)
  value  first  second  places  rank
  1      0      1       1       1
  2      0      1       2       2
  3      1      0       3       3
  4      1      0       4       4
  Rank total: 3 + 4 = 7
  Groups: 6, with average total 5
  total  groups  counted   significant
  3      1       no        no
  4      1       no        no
  5      2       no        no
  6      1       no        no
  7      1       observed  no
  Significant totals: none
  Smallest possible p: 1/6 = 0.1667
  Answer: not significant, p = 1/6 = 0.1667

All equal (two-sided, alpha 0.05)
  value  first  second  places  rank
  7      2      1       1 to 3  2
  Rank total: 2 + 2 = 4
  Groups: 3, with average total 4
  total  groups  counted   significant
  4      3       observed  no
  Significant totals: none
  Smallest possible p: 3/3 = 1.0000
  Answer: not significant, p = 3/3 = 1.0000

Spellings (greater, alpha 0.14286)
  value  first  second  places  rank
  -1.5   0      1       1       1
  0      0      2       2 to 3  2.5
  0.5    0      1       4       4
  2.5    0      2       5 to 6  5.5
  100    1      0       7       7
  Rank total: 7
  Groups: 7, with average total 4
  total  groups  counted   significant
  1      1       no        no
  2.5    2       no        no
  4      1       no        no
  5.5    2       no        no
  7      1       observed  yes
  Significant totals: 7 or more
  True size: 1/7 = 0.14286
  Answer: significant, p = 1/7 = 0.14286

Thirty-one (two-sided, alpha 0.05)
  value  first  second  places  rank
  1      1      0       1       1
  2      1      0       2       2
  3      0      1       3       3
  4      1      0       4       4
  5      0      1       5       5
  6      1      0       6       6
  7      0      1       7       7
  8      0      1       8       8
  9      1      0       9       9
  10     0      1       10      10
  11     0      1       11      11
  Rank total: 1 + 2 + 4 + 6 + 9 = 22
  Groups: 462, with average total 30
  total     groups  counted   significant
  15 to 18  7       yes       yes
  19 to 21  22      yes       no
  22        12      observed  no
  23 to 37  380     no        no
  38 to 41  34      yes       no
  42 to 45  7       yes       yes
  Significant totals: 18 or less, 42 or more
  True size: 14/462 = 0.0303
  Answer: not significant, p = 82/462 = 0.1775

Thirty (greater, alpha 0.1)
  value  first  second  places  rank
  1      0      1       1       1
  2      0      1       2       2
  3      0      1       3       3
  4      0      1       4       4
  5      0      1       5       5
  6      0      1       6       6
  7      0      1       7       7
  8      0      1       8       8
  9      0      1       9       9
  10     0      1       10      10
  11     0      1       11      11
  12     0      1       12      12
  13     0      1       13      13
  14     0      1       14      14
  15     0      1       15      15
  16     0      1       16      16
  17     0      1       17      17
  18     0      1       18      18
  19     0      1       19      19
  20     0      1       20      20
  21     0      1       21      21
  22     0      1       22      22
  23     0      1       23      23
  24     0      1       24      24
  25     0      1       25      25
  26     0      1       26      26
  27     0      1       27      27
  28     0      1       28      28
  29     1      0       29      29
  30     0      1       30      30
  Rank total: 29
  Groups: 30, with average total 15.5
  total  groups  counted   significant
  1      1       no        no
  2      1       no        no
  3      1       no        no
  4      1       no        no
  5      1       no        no
  6      1       no        no
  7      1       no        no
  8      1       no        no
  9      1       no        no
  10     1       no        no
  11     1       no        no
  12     1       no        no
  13     1       no        no
  14     1       no        no
  15     1       no        no
  16     1       no        no
  17     1       no        no
  18     1       no        no
  19     1       no        no
  20     1       no        no
  21     1       no        no
  22     1       no        no
  23     1       no        no
  24     1       no        no
  25     1       no        no
  26     1       no        no
  27     1       no        no
  28     1       no        yes
  29     1       observed  yes
  30     1       yes       yes
  Significant totals: 28 or more
  True size: 3/30 = 0.1000
  Answer: significant, p = 2/30 = 0.0667
