// Lemmas about ranking in input order.
part of ranks

proof fn place_is_lower(pool: [Fraction], a: Int, b: Int) {
  require comes_before(pool, a, b)

  claim 1 <= place(pool, a) < place(pool, b) <= pool.size

  prove every other in 0..pool.size {
    if comes_before(pool, other, a) { comes_before(pool, other, b) }
  } by {
    fractions.order_is_transitive(pool[other], pool[a], pool[b])
  }

  prove range_list(0, pool.size).has(a) and not comes_before(pool, a, a)
  prove range_list(0, pool.size).has(b) and not comes_before(pool, b, b)
}

// The first sample's values take the places from 1 up among themselves, and each moves up by one
// for every smaller value in the second.
proof fn total_from_wins(first: [Fraction], second: [Fraction]) {
  claim 2 * input_order_total(first, second)
    == first.size * (first.size + 1)
      + 2 * first.sum(value => second.count(other => other.less(value)))

  pool = first + second
  places_among_themselves(pool, first.size)
  prove every at in 0..first.size {
    place(pool, at)
      == place_among(pool, first.size, at) + second.count(other => other.less(first[at]))
  } by {
    place_from_wins(first, second, at, second.size)
  }
}

// A value's place among the first `size` values of the pool.
spec fn place_among(pool: [Fraction], size: Int, at: Int) -> Int {
  range_list(0, size).count(other => comes_before(pool, other, at)) + 1
}

proof fn places_among_themselves(pool: [Fraction], size: Int) {
  require 0 <= size <= pool.size

  claim 2 * range_list(0, size).sum(at => place_among(pool, size, at)) == size * (size + 1)

  if size > 0 {
    last = size - 1
    others = range_list(0, last)
    places_among_themselves(pool, last)
    prove every at in others {
      place_among(pool, size, at)
        == place_among(pool, last, at) + 1 - Int(comes_before(pool, at, last))
    }

    prove others.sum(at => place_among(pool, size, at))
      == others.sum(at => place_among(pool, last, at))
        + last
        - others.count(at => comes_before(pool, at, last))
  }
}

proof fn place_from_wins(first: [Fraction], second: [Fraction], at: Int, seen: Int) {
  require 0 <= at < first.size, 0 <= seen <= second.size

  claim place_among(first + second, first.size + seen, at)
    == place_among(first + second, first.size, at)
      + second[..seen].count(other => other.less(first[at]))

  if seen > 0 { place_from_wins(first, second, at, seen - 1) }
}
