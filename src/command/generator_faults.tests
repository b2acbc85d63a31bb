// What happens when the generator fails, or gives an answer that is refused.
import glue
import server/scenarios { CommandResult, run_command }
import ../generator { Generator, RawKey }
import ../helpers { header }
import ../main { with_tool }

// Gives these answers for the exercise whose alpha is 0.05, and the right key for "1,2,less,0.1".
// It fails when it's asked for an answer that is none.
type ScriptedGenerator { key: RawKey?, trial: F64? }

ScriptedGenerator is Generator {
  fn answer(self, _first: Str, _second: Str, _alternative: Str, alpha: Str) -> RawKey
      fails glue.LibraryError {
    if alpha == "0.05" {
      return @key else fail glue.LibraryError { message: "division by zero" }
    }

    RawKey { total: 1, p: 0.1587, is_significant: false }
  }

  fn bell_curve(self, _total: F64, _mean: F64, _variance: F64, _alternative: Str) -> F64
      fails glue.LibraryError {
    @trial else fail glue.LibraryError { message: "math domain error" }
  }
}

const quiz_key = RawKey { total: 18, p: 0.0142, is_significant: true }

// The exercise before the quiz is reported in full. Nothing follows it, not even the summary.
fn expect_stop_at_quiz(problem: Str) {
  input = header + "Before,1,2,less,0.1\nQuiz,6 3 5 6 7,9 6 7 6 6 7,less,0.05\nAfter,1,2,less,0.1\n"
  stdout = """
    Before (sizes 1 and 1, less, alpha 0.1): the conclusion stands
      old key     rank total 1  not significant  p = 0.1587
      new answer  rank total 1  not significant  p = 1/2 = 0.5000


    """
  stderr = "recheck: Quiz: the old generator {problem}\n"
  with_tool(() => {
    expect run_command("", input: input) == CommandResult { exit_code: 3, stdout, stderr }
    expect run_command("--changed", input: input) == CommandResult { exit_code: 3, stderr }
  })
}

test "a generator that fails is reported with its exercise" with scenarios {
  with Generator = ScriptedGenerator { key: none, trial: none } {
    expect_stop_at_quiz("failed: division by zero")
  }
}

test "a generator that fails in a trial stops the report there" with scenarios {
  with Generator = ScriptedGenerator { key: quiz_key, trial: none } {
    expect_stop_at_quiz("failed: math domain error")
  }
}

test "a failing generator stops the worked keys only with --changed" with scenarios {
  // The first exercise's key is wrongly significant, and the quiz gets that key's rank total.
  before = header + "Before,1,2,less,0.05\n"
  input = before + "Quiz,6 3 5 6 7,9 6 7 6 6 7,less,0.05\nAfter,1,2,less,0.05\n"
  with Generator = ScriptedGenerator { key: RawKey { ..quiz_key, total: 1 }, trial: none } {
    with_tool(() => {
      all = run_command("--worked", input: input)
      expect all.exit_code == 0 and all.stdout.count("Answer:") == 3
      expect run_command("--worked --changed", input: input) == CommandResult {
        exit_code: 3,
        stdout: run_command("--worked", input: before).stdout,
        stderr: "recheck: Quiz: the old generator gave the rank total 1, and not 18\n",
      }
    })
  }
}

test "a wrong rank total stops the report there" with scenarios {
  // 22 is the total with shared ranks, and 26 is with ties broken the other way.
  total = each(0, 17, 19, 22, 26)
  with Generator = ScriptedGenerator { key: RawKey { ..quiz_key, total }, trial: none } {
    expect_stop_at_quiz("gave the rank total {total}, and not 18")
  }
}

// Each is a p-value, and how the message shows it.
fn each_wrong_p_value() -> (F64, Text) {
  each(
    (-0.0001, "-0.0001"),
    (1 + F64.epsilon(), "1.0000000000000002"),
    (F64.infinity(), "Infinity"),
    (F64.nan(), "NaN"),
  )
}

test "a key whose p-value isn't from 0 to 1 stops the report there" with scenarios {
  (p, shown) = each_wrong_p_value()
  key = RawKey { total: 18, p, is_significant: false }
  with Generator = ScriptedGenerator { key, trial: none } {
    expect_stop_at_quiz("gave the p-value {shown}, which isn't from 0 to 1")
  }
}

test "a trial whose p-value isn't from 0 to 1 stops the report there" with scenarios {
  (p, shown) = each_wrong_p_value()
  with Generator = ScriptedGenerator { key: quiz_key, trial: p } {
    expect_stop_at_quiz("gave the p-value {shown}, which isn't from 0 to 1")
  }
}
