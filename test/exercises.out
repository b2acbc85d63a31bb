Seedling heights (less, alpha 0.05)
  new answer  rank total 16  significant  p = 2/252 = 0.0079

Reaction times (two-sided, alpha 0.05)
  new answer  rank total 6  not significant  p = 2/20 = 0.1000

Quiz scores (less, alpha 0.05)
  new answer  rank total 22  not significant  p = 50/462 = 0.1082

Eggs per nest (two-sided, alpha 0.05)
  new answer  rank total 18  not significant  p = 2/35 = 0.0571

Taste ratings (two-sided, alpha 0.05)
  new answer  rank total 13  not significant  p = 20/70 = 0.2857

Hours of sleep (greater, alpha 0.05)
  new answer  rank total 36  significant  p = 4/84 = 0.0476

Overnight lows (two-sided, alpha 0.10)
  new answer  rank total 13.5  not significant  p = 16/70 = 0.2286

