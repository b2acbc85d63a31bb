// Calls the teacher's old generator, legacy/answer_key.py. generator.py answers the port.
import glue

pub type Probability = F64 where 0 <= it <= 1

// A p-value from the bell curve, and what the generator concludes from it.
pub data Estimate { p: Probability, is_significant: Bool }

pub data Key { total: Size, estimate: Estimate }

// What the Python returns, before any check. Narrower types here would turn a number that's out of
// range into a panic, with nothing to tell the teacher.
pub data RawEstimate { p: F64, is_significant: Bool }
pub data RawKey { total: Int, estimate: RawEstimate }

// The generator's p-value isn't a number from 0 to 1.
pub data WrongPValue { given: F64 }

pub fn checked_p_value(given: F64) -> Probability {
  claim succeeds == (0 <= given <= 1)
  claim if succeeds { identical(result, given) }

  if not 0 <= given <= 1 { fail WrongPValue { given } }
  given
}

pub fn RawEstimate.checked(self) -> Estimate {
  claim succeeds == (0 <= @p <= 1)
  claim if succeeds { result.is_copy_of(self) }

  Estimate { p: checked_p_value(@p), is_significant: @is_significant }
}

pub spec fn Estimate.is_copy_of(self, raw: RawEstimate) -> Bool {
  identical(@p, raw.p) and @is_significant == raw.is_significant
}

// A call panics if the Python exits, or returns a value of another type, so make it inside
// `tasks.isolated`.
pub port Generator {
  // Takes an exercise's cells as they're written, so that the generator reads them in its own way.
  answer(first: Str, second: Str, alternative: Str, alpha: Str) readonly -> RawKey
    fails glue.LibraryError

  // The bell curve's p-value for a total that was ranked elsewhere. The generator isn't asked for a
  // conclusion, since it would round alpha to a float.
  bell_curve(total: F64, mean: F64, variance: F64, alternative: Str) readonly -> F64
    fails glue.LibraryError
}
