Fifty (sizes 1 and 50, two-sided, alpha 0.05): CHANGED by ties or the approximation, either alone
  old key            rank total 1  not significant  p = 0.0894
  shared ranks only  rank total 1  significant      p = 0.000000000002
  exact count only   rank total 1  significant      p = 2/51 = 0.0392
  new answer         rank total 1  significant      p = 1/51 = 0.0196

Fifty-one (sizes 1 and 51, two-sided, alpha 0.05): CHANGED by ties or the approximation, either alone
  old key            rank total 1  not significant  p = 0.0893
  shared ranks only  rank total 1  significant      p < 1e-12
  exact count only   rank total 1  significant      p = 2/52 = 0.0385
  new answer         rank total 1  significant      p = 1/52 = 0.0192

Strict (sizes 10 and 100, two-sided, alpha 1e-13): CHANGED by ties or the approximation, either alone
  old key            rank total 55  not significant  p = 0.0000
  shared ranks only  rank total 55  significant      p < 1e-12
  exact count only   rank total 55  significant      p = 2/46897636623981 = 0.00000000000004
  new answer         rank total 55  significant      p = 1/46897636623981 = 0.00000000000002

Stricter (sizes 28 and 28, two-sided, alpha 1e-14): CHANGED by the approximation
  old key            rank total 406  not significant  p = 0.0000
  shared ranks only  rank total 406  not significant  p = 0.0000000000001
  exact count only   rank total 406  significant      p = 2/7648690600760440 = 0.0000000000000003
  new answer         rank total 406  significant      p = 2/7648690600760440 = 0.0000000000000003

Changed: 4 of 4 exercises
  Fifty
  Fifty-one
  Strict
  Stricter
