// Calls the teacher's old generator, legacy/answer_key.py. generator.py answers the port.
import glue

pub type Probability = F64 where 0 <= it <= 1

// A p-value from the bell curve, and what the generator concludes from it.
pub data Estimate { p: Probability, is_significant: Bool }

pub data Key { total: Size, estimate: Estimate }

pub port Generator {
  // Takes an exercise's cells as they're written, so that the generator reads them in its own way.
  answer(first: Str, second: Str, alternative: Str, alpha: Str) readonly -> Key
    fails glue.LibraryError

  // Uses the generator's bell curve on a total that was ranked elsewhere.
  bell_curve(total: F64, mean: F64, variance: F64, alternative: Str, alpha: Str) readonly
    -> Estimate fails glue.LibraryError
}
