// Lemmas about the p-values of other totals than the observed one.
part of exact

proof fn stays_rare(totals: Totals, low: Int, high: Int, alpha: Fraction) {
  claim if low <= high and totals.is_rare(low, alpha) { totals.is_rare(high, alpha) }
}

proof fn own_total_is_ignored(
  doubled_limit: Int,
  doubled_observed: Int,
  a: Ranking,
  b: Ranking,
  alternative: Alternative,
) {
  require a.doubled_ranks == b.doubled_ranks, a.first_size == b.first_size

  claim unusual_groups_below(doubled_limit, doubled_observed, a, alternative)
    == unusual_groups_below(doubled_limit, doubled_observed, b, alternative)

  if doubled_limit > 0 {
    own_total_is_ignored(doubled_limit - 1, doubled_observed, a, b, alternative)
  }
}
