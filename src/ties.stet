// Lists the distinct values of two samples with the places that they fill, for a worked key.
import ./fractions { Fraction }

// A value with all that equal it, if any do.
pub data Tie { value: Fraction, in_first: Int, in_second: Int, first_place: Int, last_place: Int }

pub fn Tie.doubled_rank(self) -> Int { @first_place + @last_place }

// Returns each distinct value, lowest first.
pub fn list(first: [Fraction], second: [Fraction]) -> List<Tie> {
  list_sorted(ascending(first), ascending(first + second))
}

fn list_sorted(first: [Fraction], pool: [Fraction]) -> List<Tie> {
  var ties = List<Tie>(), placed = 0
  while placed < pool.size {
    tie = tie_of(pool[placed], first, pool)
    placed = tie.last_place
    ties.push(tie)
  }

  ties
}

fn tie_of(value: Fraction, first: [Fraction], pool: [Fraction]) -> Tie {
  in_first = count_up_to(value, first) - count_below(value, first)
  smaller = count_below(value, pool)
  last_place = count_up_to(value, pool)
  Tie {
    value,
    in_first,
    in_second: last_place - smaller - in_first,
    first_place: smaller + 1,
    last_place,
  }
}

fn count_below(value: Fraction, sorted: [Fraction]) -> Int {
  sorted.partition_point(other => other.is_below(value))
}

fn count_up_to(value: Fraction, sorted: [Fraction]) -> Int {
  sorted.partition_point(other => not value.is_below(other))
}

fn ascending(take values: List<Fraction>) -> List<Fraction> {
  values.sort_with((a, b) => goes_before(a, b))
  values
}

// Equal values, such as 2 and 2.0, go by their denominators, so that input order leaves no trace.
fn goes_before(a: Fraction, b: Fraction) -> Bool {
  a.is_below(b) or (not b.is_below(a) and a.denominator.compare(b.denominator) < 0)
}
