Cats, dogs (sizes 3 and 3, two-sided, alpha 0.05): CHANGED by the approximation
  old key     rank total 6  significant      p = 0.0495
  new answer  rank total 6  not significant  p = 2/20 = 0.1000

Same (sizes 4 and 4, less, alpha 0.05): CHANGED by ties
  old key            rank total 10  significant      p = 0.0105
  shared ranks only  rank total 18  not significant  p = 1.0000
  exact count only   rank total 10  significant      p = 1/70 = 0.0143
  new answer         rank total 18  not significant  p = 70/70 = 1.0000

Cats, dogs (sizes 3 and 4, two-sided, alpha 0.05): CHANGED by the approximation
  old key            rank total 18  significant      p = 0.0339
  shared ranks only  rank total 18  significant      p = 0.0308
  exact count only   rank total 18  not significant  p = 2/35 = 0.0571
  new answer         rank total 18  not significant  p = 2/35 = 0.0571

Changed: 3 of 3 exercises
  Cats, dogs
  Same
  Cats, dogs
