// Lemmas about ranking in input order.
part of ranks

proof fn place_is_lower(pool: [Fraction], a: Int, b: Int) {
  require comes_before(pool, a, b)

  claim 1 <= place(pool, a) < place(pool, b) <= pool.size

  // Whatever comes before a also comes before b.
  prove every other in 0..pool.size {
    if comes_before(pool, other, a) { comes_before(pool, other, b) }
  }

  prove range_list(0, pool.size).has(a) and not comes_before(pool, a, a)
  prove range_list(0, pool.size).has(b) and not comes_before(pool, b, b)
}

// The first sample's values take the places from 1 up among themselves, and each moves up by one
// for every smaller value in the second.
proof fn total_from_wins(first: [Fraction], second: [Fraction]) {
  claim 2 * input_order_total(first, second)
    == first.size * (first.size + 1)
      + 2 * first.sum(value => second.count(other => other.less(value)))

  pool = first + second
  places_among_themselves(pool, first.size)
  prove every at in 0..first.size {
    place(pool, at)
      == place_among(pool, first.size, at) + second.count(other => other.less(first[at]))
  } by {
    place_from_wins(first, second, at, second.size)
  }
}

// A value's place among the first `size` values of the pool.
spec fn place_among(pool: [Fraction], size: Int, at: Int) -> Int {
  range_list(0, size).count(other => comes_before(pool, other, at)) + 1
}

proof fn places_among_themselves(pool: [Fraction], size: Int) {
  require 0 <= size <= pool.size

  claim 2 * range_list(0, size).sum(at => place_among(pool, size, at)) == size * (size + 1)

  if size > 0 {
    last = size - 1
    others = range_list(0, last)
    places_among_themselves(pool, last)
    prove every at in others {
      place_among(pool, size, at)
        == place_among(pool, last, at) + 1 - Int(comes_before(pool, at, last))
    }

    prove others.sum(at => place_among(pool, size, at))
      == others.sum(at => place_among(pool, last, at))
        + last
        - others.count(at => comes_before(pool, at, last))
  }
}

proof fn place_from_wins(first: [Fraction], second: [Fraction], at: Int, seen: Int) {
  require 0 <= at < first.size, 0 <= seen <= second.size

  claim place_among(first + second, first.size + seen, at)
    == place_among(first + second, first.size, at)
      + second[..seen].count(other => other.less(first[at]))

  if seen > 0 { place_from_wins(first, second, at, seen - 1) }
}

proof fn untied_rank(pool: [Fraction], at: Int) {
  require are_distinct(pool), 0 <= at < pool.size

  claim doubled_rank(pool[at], pool) == 2 * place(pool, at)
  claim 1 <= place(pool, at) <= pool.size

  untied_place_among(pool, pool.size, at)
}

proof fn untied_place_among(pool: [Fraction], size: Int, at: Int) {
  require are_distinct(pool), 0 <= at < pool.size, 0 <= size <= pool.size

  claim place_among(pool, size, at) == pool[..size].count(other => other.less(pool[at])) + 1
  claim place_among(pool, size, at)
    == size - pool[..size].count(other => pool[at].less(other)) + Int(at >= size)

  if size > 0 { untied_place_among(pool, size - 1, at) }
}

proof fn untied_total(first: [Fraction], second: [Fraction], size: Int) {
  require are_distinct(first + second), 0 <= size <= first.size

  claim first[..size].sum(value => doubled_rank(value, first + second))
    == 2 * range_list(0, size).sum(at => place(first + second, at))

  if size > 0 {
    untied_total(first, second, size - 1)
    untied_rank(first + second, size - 1)
  }
}

// The ranks are all different, and there are only as many places as ranks.
proof fn untied_ranks(pool: [Fraction], doubled_sorted: [Int]) {
  require are_distinct(pool),
    doubled_sorted.is_sorted(),
    is_permutation(doubled_sorted, doubled_ranks(pool))

  claim every at, doubled in doubled_sorted { doubled == 2 * (at + 1) }

  doubled_unsorted = doubled_ranks(pool)
  prove every at, doubled in doubled_unsorted {
    doubled == 2 * place(pool, at) and 2 <= doubled <= 2 * pool.size
  } by {
    untied_rank(pool, at)
  }

  prove every later in 0..pool.size, earlier in 0..later {
    doubled_unsorted[earlier] != doubled_unsorted[later]
  } by {
    places_follow_input_order(pool, earlier, later)
  }

  sorted_evens(doubled_sorted, doubled_unsorted)
}

proof fn sorted_evens(doubled_sorted: [Int], doubled_unsorted: [Int]) {
  require doubled_sorted.is_sorted(), is_permutation(doubled_sorted, doubled_unsorted)
  require every doubled in doubled_unsorted {
    doubled % 2 == 0 and 2 <= doubled <= 2 * doubled_unsorted.size
  }

  require every later in 0..doubled_unsorted.size, earlier in 0..later {
    doubled_unsorted[earlier] != doubled_unsorted[later]
  }

  claim every at, doubled in doubled_sorted { doubled == 2 * (at + 1) }

  // The ranks below one keep it from being lower, and those above keep it from being higher.
  prove every at, doubled in doubled_sorted { doubled == 2 * (at + 1) } by {
    rises_by_two(doubled_sorted, 0, at)
    rises_by_two(doubled_sorted, at, doubled_sorted.size - 1)
  }
}

proof fn rises_by_two(doubled_sorted: [Int], low: Int, high: Int) {
  require 0 <= low <= high < doubled_sorted.size,
    every at in 1..doubled_sorted.size { doubled_sorted[at - 1] + 2 <= doubled_sorted[at] }

  claim doubled_sorted[low] + 2 * (high - low) <= doubled_sorted[high]

  if low < high { rises_by_two(doubled_sorted, low, high - 1) }
}
