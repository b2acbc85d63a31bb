// Calls the teacher's old generator, legacy/answer_key.py. generator.py answers the port.
import glue

pub type Probability = F64 where 0 <= it <= 1

// What the Python returns, before any check. Narrower types here would turn a number that's out of
// range into a panic, with nothing to tell the teacher.
pub data RawKey { total: Int, p: F64, is_significant: Bool }

// The generator's p-value isn't a number from 0 to 1.
pub data WrongPValue { given: F64 }

pub fn checked_p_value(given: F64) -> Probability {
  claim succeeds == (0 <= given <= 1)
  claim if succeeds { identical(result, given) }

  if not 0 <= given <= 1 { fail WrongPValue { given } }
  given
}

// A call panics if the Python exits, or returns a value of another type, so make it inside
// `tasks.isolated`.
pub port Generator {
  // Takes an exercise's cells as they're written, so that the generator reads them in its own way.
  answer(first: Str, second: Str, alternative: Str, alpha: Str) readonly -> RawKey
    fails glue.LibraryError

  // The bell curve's p-value for a total that was ranked elsewhere. The generator isn't asked for a
  // conclusion, since it would round alpha to a float.
  bell_curve(total: F64, mean: F64, variance: F64, alternative: Str) readonly -> F64
    fails glue.LibraryError
}
