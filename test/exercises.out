Seedling heights (sizes 5 and 5, less, alpha 0.05): the conclusion stands
  old key     rank total 16  significant  p = 0.0081
  new answer  rank total 16  significant  p = 2/252 = 0.0079

Reaction times (sizes 3 and 3, two-sided, alpha 0.05): CHANGED by the approximation
  old key     rank total 6  significant      p = 0.0495
  new answer  rank total 6  not significant  p = 2/20 = 0.1000

Quiz scores (sizes 5 and 6, less, alpha 0.05): CHANGED by ties
  old key            rank total 18  significant      p = 0.0142
  shared ranks only  rank total 22  not significant  p = 0.0609
  exact count only   rank total 18  significant      p = 7/462 = 0.0152
  new answer         rank total 22  not significant  p = 50/462 = 0.1082

Eggs per nest (sizes 3 and 4, two-sided, alpha 0.05): CHANGED by the approximation
  old key            rank total 18  significant      p = 0.0339
  shared ranks only  rank total 18  significant      p = 0.0308
  exact count only   rank total 18  not significant  p = 2/35 = 0.0571
  new answer         rank total 18  not significant  p = 2/35 = 0.0571

Taste ratings (sizes 4 and 4, two-sided, alpha 0.05): CHANGED by ties or the approximation, either alone
  old key            rank total 11  significant      p = 0.0433
  shared ranks only  rank total 13  not significant  p = 0.1292
  exact count only   rank total 11  not significant  p = 4/70 = 0.0571
  new answer         rank total 13  not significant  p = 20/70 = 0.2857

Hours of sleep (sizes 6 and 3, greater, alpha 0.05): CHANGED by ties and the approximation together
  old key            rank total 36  not significant  p = 0.0607
  shared ranks only  rank total 36  not significant  p = 0.0560
  exact count only   rank total 36  not significant  p = 7/84 = 0.0833
  new answer         rank total 36  significant      p = 4/84 = 0.0476

Overnight lows (sizes 4 and 4, two-sided, alpha 0.10): the conclusion stands
  old key     rank total 13    not significant  p = 0.1489
  new answer  rank total 13.5  not significant  p = 16/70 = 0.2286

Changed: 5 of 7 exercises
  Reaction times
  Quiz scores
  Eggs per nest
  Taste ratings
  Hours of sleep
