C (sizes 2 and 2, two-sided, alpha 0.99999999999999999): CHANGED by ties
  old key            rank total 4  significant      p = 0.4386
  shared ranks only  rank total 5  not significant  p = 1.0000
  exact count only   rank total 4  significant      p = 4/6 = 0.6667
  new answer         rank total 5  not significant  p = 6/6 = 1.0000

Just under (sizes 2 and 2, less, alpha 0.49999999999999999): CHANGED by ties
  old key            rank total 4  significant      p = 0.2193
  shared ranks only  rank total 5  not significant  p = 0.5000
  exact count only   rank total 4  significant      p = 2/6 = 0.3333
  new answer         rank total 5  not significant  p = 5/6 = 0.8333

At alpha (sizes 2 and 2, less, alpha 0.5): CHANGED by ties and the approximation together
  old key            rank total 4  significant      p = 0.2193
  shared ranks only  rank total 5  significant      p = 0.5000
  exact count only   rank total 4  significant      p = 2/6 = 0.3333
  new answer         rank total 5  not significant  p = 5/6 = 0.8333

Changed: 3 of 3 exercises
  C
  Just under
  At alpha
