// Counts the groups of ranks that reach each total, by dynamic programming. Here a rank is any
// whole number, and a total is in the same units, so doubled ranks give doubled totals.
import big { Nat }

// The number of ways to choose `size` of the ranks so that they add up to `total`. A group either
// leaves the last rank out or takes it.
pub spec fn ways(ranks: [Int], size: Int, total: Int) -> Int {
  claim result >= 0
  claim if size < 0 { result == 0 }
  claim if result > 0 and ranks.all(rank => rank >= 0) { 0 <= total <= ranks.sum() }

  last = ranks.last() else return Int(size == 0 and total == 0)
  rest = ranks[..ranks.size - 1]
  ways(rest, size, total) + ways(rest, size - 1, total - last)
}

// The number of ways to choose `size` of `pool_size` things, by Pascal's triangle.
pub spec fn choose(pool_size: Int, size: Int) -> Int {
  claim result >= 0
  claim if pool_size >= 0 { (result > 0) == (0 <= size <= pool_size) }

  if pool_size <= 0 { return Int(size == 0) }
  choose(pool_size - 1, size) + choose(pool_size - 1, size - 1)
}

spec fn factorial(n: Int) -> Int {
  if n <= 0 { 1 } else { n * factorial(n - 1) }
}

// Pascal's triangle agrees with the textbook's n! / (k! (n - k)!).
pub proof fn choose_matches_factorials(n: Int, k: Int) {
  require 0 <= k <= n

  claim choose(n, k) * factorial(k) * factorial(n - k) == factorial(n)

  if k > 0 { choose_matches_factorials(n - 1, k - 1) }
  if k < n { choose_matches_factorials(n - 1, k) }
}

pub spec fn count_at(counts: [Nat], total: Int) -> Int {
  if 0 <= total < counts.size { counts[total].value() } else { 0 }
}

pub spec fn sum_of(counts: [Nat]) -> Int { counts.sum(count => count.value()) }

// Returns how many groups of `size` ranks there are with each total, from 0 to the sum of all the
// ranks.
pub fn by_total(ranks: [Int], size: Size) -> List<Nat> {
  require size <= ranks.size, every rank in ranks { rank >= 0 }

  claim result.size == ranks.sum() + 1

  // **Each count is the true one.**
  claim every total: Int { count_at(result, total) == ways(ranks, size, total) }

  // **The counts add up to the number of ways to choose the group.**
  claim sum_of(result) == choose(ranks.size, size)

  // The work grows quickly with the group's size. So for a large group, count the ranks that it
  // leaves out, whose totals run the other way.
  left_out = ranks.size - size
  var counts = count_groups(ranks, min(size, left_out))
  if left_out < size {
    proof reversed_row(counts, ranks, size)
    counts.reverse()
  }

  counts
}

fn count_groups(ranks: [Int], size: Size) -> List<Nat> {
  proved require every rank in ranks { rank >= 0 }

  claim result.size == ranks.sum() + 1
  claim every total: Int { count_at(result, total) == ways(ranks, size, total) }
  claim sum_of(result) == choose(ranks.size, size)

  // rows[members][total] counts the groups that can be made from the ranks seen so far.
  var rows = List.filled(size + 1, List<Nat>())
  rows[0].push(Nat.from_u64(1))
  for seen, rank in ranks {
    invariant rows.size == size + 1
    invariant every members in 0..=size { is_row(rows[members], ranks[..seen], members) }

    // Larger groups go first, so that no group takes this rank twice.
    for members in reverse 1..size + 1 {
      invariant rows.size == size + 1
      invariant every waiting in 0..members { is_row(rows[waiting], ranks[..seen], waiting) }
      invariant every done in members..=size { is_row(rows[done], ranks[..seen + 1], done) }

      spec before = rows[members]
      add_shifted(edit rows[members], rows[members - 1], rank)
      proof next_row(rows[members], before, rows[members - 1], ranks[..seen + 1], members)
    }
  }

  var counts = rows.remove(size)
  counts.grow_to(ranks.sum() + 1, Nat.zero())
  counts
}

spec fn is_row(row: [Nat], ranks: [Int], size: Int) -> Bool {
  row.size <= ranks.sum() + 1
    and sum_of(row) == choose(ranks.size, size)
    and every total: Int { count_at(row, total) == ways(ranks, size, total) }
}

// Adds the groups that come from putting `rank` in each of the `smaller` ones.
fn add_shifted(edit row: List<Nat>, smaller: [Nat], rank: Int) {
  proved require rank >= 0

  claim row.size == max(old row.size, smaller.size + rank)
  claim every total: Int {
    count_at(row, total) == count_at(old row, total) + count_at(smaller, total - rank)
  }

  claim sum_of(row) == sum_of(old row) + sum_of(smaller)

  row.grow_to(smaller.size + rank, Nat.zero())
  for total, count in smaller {
    invariant every at: Int {
      count_at(row, at) == count_at(old row, at) + count_at(smaller[..total], at - rank)
    }

    if not count.is_zero() { row[total + rank] = row[total + rank].add(count) }
  }
}

proof fn next_row(row: [Nat], before: [Nat], smaller: [Nat], ranks: [Int], size: Int) {
  require ranks.size > 0, every rank in ranks { rank >= 0 }
  require every total: Int {
    count_at(before, total) == ways(ranks[..ranks.size - 1], size, total)
  }

  require every total: Int {
    count_at(smaller, total) == ways(ranks[..ranks.size - 1], size - 1, total)
  }

  require every total: Int {
    count_at(row, total)
      == count_at(before, total) + count_at(smaller, total - ranks[ranks.size - 1])
  }

  claim every total: Int { count_at(row, total) == ways(ranks, size, total) }
}

proof fn reversed_row(row: [Nat], ranks: [Int], size: Int) {
  require every rank in ranks { rank >= 0 }
  require row.size == ranks.sum() + 1, is_row(row, ranks, ranks.size - size)

  claim every total: Int { count_at(row.reversed(), total) == ways(ranks, size, total) } by {
    ways_mirror(ranks, size, total)
  }

  claim sum_of(row.reversed()) == choose(ranks.size, size) by { choose_mirror(ranks.size, size) }
}

proof fn ways_mirror(ranks: [Int], size: Int, total: Int) {
  claim ways(ranks, size, total) == ways(ranks, ranks.size - size, ranks.sum() - total)

  if ranks.last() is some(last) {
    ways_mirror(ranks[..ranks.size - 1], size, total)
    ways_mirror(ranks[..ranks.size - 1], size - 1, total - last)
  }
}

proof fn choose_mirror(pool_size: Int, size: Int) {
  require pool_size >= 0

  claim choose(pool_size, size) == choose(pool_size, pool_size - size)

  if pool_size > 0 {
    choose_mirror(pool_size - 1, size)
    choose_mirror(pool_size - 1, size - 1)
  }
}
