Reaction times (sizes 3 and 3, two-sided, alpha 0.05): CHANGED by the approximation
  old key     rank total 6  significant      p = 0.0495
  new answer  rank total 6  not significant  p = 2/20 = 0.1000

Hours of sleep (sizes 6 and 3, greater, alpha 0.05): CHANGED by ties and the approximation together
  old key            rank total 36  not significant  p = 0.0607
  shared ranks only  rank total 36  not significant  p = 0.0560
  exact count only   rank total 36  not significant  p = 7/84 = 0.0833
  new answer         rank total 36  significant      p = 4/84 = 0.0476

Taste (sizes 4 and 4, two-sided, alpha 0.05): CHANGED by ties or the approximation, either alone
  old key            rank total 11  significant      p = 0.0433
  shared ranks only  rank total 13  not significant  p = 0.1292
  exact count only   rank total 11  not significant  p = 4/70 = 0.0571
  new answer         rank total 13  not significant  p = 20/70 = 0.2857

Changed: 3 of 4 exercises
  Reaction times
  Hours of sleep
  Taste
