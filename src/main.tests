// These tests run the real main on a simulated machine.
import server/scenarios { CommandResult, run_command, start_command }
import ./generator { RawEstimate, Generator, RawKey }
import ./helpers { exercise }

const header = "name,first,second,alternative,alpha\n"
const quiz = header + "Quiz,6 3 5 6 7,9 6 7 6 6 7,less,0.05\n"

fn with_tool(scene: fn()) {
  scenarios.run(main, autostart: false, files: [("quiz.csv", quiz)], scene)
}

test "exercises come from a file or from standard input" with scenarios {
  expected = """
    Quiz (less, alpha 0.05): CHANGED by ties
      old key            rank total 18  significant      p = 0.0142
      shared ranks only  rank total 22  not significant  p = 0.0609
      exact count only   rank total 18  significant      p = 7/462 = 0.0152
      new answer         rank total 22  not significant  p = 50/462 = 0.1082

    Changed: 1 of 1 exercise
      Quiz

    """
  with_tool(() => {
    expect run_command("quiz.csv") == CommandResult { stdout: expected }
    expect run_command("", input: quiz) == CommandResult { stdout: expected }
  })
}

test "a trial's p-value just above alpha isn't shown as alpha" with scenarios {
  expected = """
    Close (less, alpha 0.05): CHANGED by ties
      old key            rank total 24    significant      p = 0.0275
      shared ranks only  rank total 25.5  not significant  p = 0.05004
      exact count only   rank total 24    significant      p = 7/210 = 0.0333
      new answer         rank total 25.5  not significant  p = 15/210 = 0.0714

    Changed: 1 of 1 exercise
      Close

    """
  with_tool(() => {
    expect run_command("", input: header + "Close,3 2 3 6 3 5,6 5 6 4,less,0.05\n")
      == CommandResult { stdout: expected }
  })
}

const four_exercises = """
  name,first,second,alternative,alpha
  Seedlings,12.1 13.4 11.8 12.9 13.0,14.2 15.1 13.8 14.9 13.2,less,0.05
  Reaction times,0.31 0.28 0.35,0.41 0.39 0.44,two-sided,0.05
  Hours of sleep,6 7 9 6 9 4,5 5 5,greater,0.05
  Taste,5 4 5 7,7 5 9 7,two-sided,0.05

  """

const seedlings = header + "Seedlings,12.1 13.4 11.8 12.9 13.0,14.2 15.1 13.8 14.9 13.2,less,0.05\n"

test "--changed leaves out a conclusion that stands, but still counts it" with scenarios {
  expected = """
    Reaction times (two-sided, alpha 0.05): CHANGED by the approximation
      old key     rank total 6  significant      p = 0.0495
      new answer  rank total 6  not significant  p = 2/20 = 0.1000

    Hours of sleep (greater, alpha 0.05): CHANGED by ties and the approximation together
      old key            rank total 36  not significant  p = 0.0607
      shared ranks only  rank total 36  not significant  p = 0.0560
      exact count only   rank total 36  not significant  p = 7/84 = 0.0833
      new answer         rank total 36  significant      p = 4/84 = 0.0476

    Taste (two-sided, alpha 0.05): CHANGED by ties or the approximation, either alone
      old key            rank total 11  significant      p = 0.0433
      shared ranks only  rank total 13  not significant  p = 0.1292
      exact count only   rank total 11  not significant  p = 4/70 = 0.0571
      new answer         rank total 13  not significant  p = 20/70 = 0.2857

    Changed: 3 of 4 exercises
      Reaction times
      Hours of sleep
      Taste

    """
  with_tool(() => {
    expect run_command("--changed", input: four_exercises) == CommandResult { stdout: expected }
    expect run_command("--changed", input: seedlings)
      == CommandResult { stdout: "Changed: 0 of 1 exercise\n" }
  })
}

test "a mistake anywhere in the file stops the run before any answer" with scenarios {
  with_tool(() => {
    expect run_command("", input: quiz + "b,1 x,2,less,0.05\n") == CommandResult {
      exit_code: 1,
      stderr: "recheck: line 3: \"x\" in the first sample isn't a number\n",
    }
  })
}

test "a missing file or a wrong option exits with 2" with scenarios {
  with_tool(() => {
    expect run_command("x")
      == CommandResult { exit_code: 2, stderr: "recheck: \"x\": no such file or folder\n" }
    expect run_command("--what").exit_code == 2
    expect run_command("--help").stdout.contains("usage")
  })
}

test "a name can't control the terminal" with scenarios {
  with_tool(() => {
    expect run_command("", input: header + "\"a\u{1b}[2J\nb\",1,2,less,0.05").stdout
      .starts_with("a\u{fffd}[2J\u{fffd}b (")
  })
}

test "lost output exits with 3" with scenarios {
  with_tool(() => {
    process = start_command("quiz.csv")
    process.close_output()
    expect process.wait_for_exit(1m) == 3
  })
}

type BrokenGenerator {}

BrokenGenerator is Generator {
  fn answer(self, _first: Str, _second: Str, _alternative: Str, _alpha: Str) -> RawKey
      fails glue.LibraryError {
    fail glue.LibraryError { message: "division by zero" }
  }

  fn bell_curve(
    self,
    _total: F64,
    _mean: F64,
    _variance: F64,
    _alternative: Str,
    _alpha: Str,
  ) -> RawEstimate fails glue.LibraryError {
    panic("there's no key to explain")
  }
}

test "a generator that fails is reported with its exercise" with Generator = BrokenGenerator {} {
  expect check_exercise(exercise("1", "2", :less)) fails Failure {
    exit_code: 3,
    message: "a: the old generator failed: division by zero",
  }
}

// Gives these answers for the exercise whose alpha is 0.05, and the right key for "1,2,less,0.1".
type ScriptedGenerator { key: RawKey, trial: RawEstimate? }

ScriptedGenerator is Generator {
  fn answer(self, _first: Str, _second: Str, _alternative: Str, alpha: Str) -> RawKey
      fails glue.LibraryError {
    if alpha == "0.05" { return @key }
    RawKey { total: 1, estimate: RawEstimate { p: 0.1587, is_significant: false } }
  }

  fn bell_curve(
    self,
    _total: F64,
    _mean: F64,
    _variance: F64,
    _alternative: Str,
    _alpha: Str,
  ) -> RawEstimate fails glue.LibraryError {
    @trial else fail glue.LibraryError { message: "math domain error" }
  }
}

const quiz_key = RawKey { total: 18, estimate: RawEstimate { p: 0.0142, is_significant: true } }

// The exercise before the quiz is reported in full. Nothing follows it, not even the summary.
fn expect_stop_at_quiz(problem: Str) {
  input = header + "Before,1,2,less,0.1\nQuiz,6 3 5 6 7,9 6 7 6 6 7,less,0.05\nAfter,1,2,less,0.1\n"
  stdout = """
    Before (less, alpha 0.1): the conclusion stands
      old key     rank total 1  not significant  p = 0.1587
      new answer  rank total 1  not significant  p = 1/2 = 0.5000


    """
  stderr = "recheck: Quiz: the old generator {problem}\n"
  with_tool(() => {
    expect run_command("", input: input) == CommandResult { exit_code: 3, stdout, stderr }
    expect run_command("--changed", input: input) == CommandResult { exit_code: 3, stderr }
  })
}

test "a generator that fails in a trial stops the report there" with scenarios {
  with Generator = ScriptedGenerator { key: quiz_key, trial: none } {
    expect_stop_at_quiz("failed: math domain error")
  }
}

test "a wrong rank total stops the report there" with scenarios {
  // 22 is the total with shared ranks, and 26 is with ties broken the other way.
  total = each(0, 17, 19, 22, 26)
  with Generator = ScriptedGenerator { key: RawKey { ..quiz_key, total }, trial: none } {
    expect_stop_at_quiz("gave the rank total {total}, and not 18")
  }
}

// Each is a p-value, and how the message shows it.
fn each_wrong_p_value() -> (F64, Text) {
  each(
    (-0.0001, "-0.0001"),
    (1 + F64.epsilon(), "1.0000000000000002"),
    (F64.infinity(), "Infinity"),
    (F64.nan(), "NaN"),
  )
}

test "a key whose p-value isn't from 0 to 1 stops the report there" with scenarios {
  (p, shown) = each_wrong_p_value()
  key = RawKey { total: 18, estimate: RawEstimate { p, is_significant: false } }
  with Generator = ScriptedGenerator { key, trial: none } {
    expect_stop_at_quiz("gave the p-value {shown}, which isn't from 0 to 1")
  }
}

test "a trial whose p-value isn't from 0 to 1 stops the report there" with scenarios {
  (p, shown) = each_wrong_p_value()
  trial = RawEstimate { p, is_significant: false }
  with Generator = ScriptedGenerator { key: quiz_key, trial } {
    expect_stop_at_quiz("gave the p-value {shown}, which isn't from 0 to 1")
  }
}
