// Lemmas about the p-values of other totals than the observed one.
part of exact

proof fn stays_rare(totals: Totals, low: Int, high: Int, alpha: Fraction) {
  claim if low <= high and totals.is_rare(low, alpha) { totals.is_rare(high, alpha) }
}

proof fn own_total_is_ignored(
  limit: Int,
  observed: Int,
  a: Ranking,
  b: Ranking,
  alternative: Alternative,
) {
  require a.ranks == b.ranks, a.first_size == b.first_size

  claim unusual_groups_below(limit, observed, a, alternative)
    == unusual_groups_below(limit, observed, b, alternative)

  if limit > 0 { own_total_is_ignored(limit - 1, observed, a, b, alternative) }
}
