Close (sizes 6 and 4, less, alpha 0.05): CHANGED by ties
  old key            rank total 24    significant      p = 0.0275
  shared ranks only  rank total 25.5  not significant  p = 0.05004
  exact count only   rank total 24    significant      p = 7/210 = 0.0333
  new answer         rank total 25.5  not significant  p = 15/210 = 0.0714

Far apart (sizes 10 and 10, less, alpha 0.05): the conclusion stands
  old key     rank total 55  significant  p = 0.0001
  new answer  rank total 55  significant  p = 1/184756 = 0.00001

At alpha (sizes 1 and 31, less, alpha 0.03125): CHANGED by the approximation
  old key     rank total 1  not significant  p = 0.0466
  new answer  rank total 1  significant      p = 1/32 = 0.03125

Changed: 2 of 3 exercises
  Close
  At alpha
