// These tests run the real main on a simulated machine.
import server/scenarios { CommandResult, run_command, start_command, write_file }
import ./generator { Generator, RawKey }
import ./helpers { columns, header }

const quiz = header + "Quiz,6 3 5 6 7,9 6 7 6 6 7,less,0.05\n"

fn with_tool(scene: fn()) {
  scenarios.run(main, autostart: false, files: [("quiz.csv", quiz)], scene)
}

test "exercises come from a file or from standard input" with scenarios {
  expected = """
    Quiz (sizes 5 and 6, less, alpha 0.05): CHANGED by ties
      old key            rank total 18  significant      p = 0.0142
      shared ranks only  rank total 22  not significant  p = 0.0609
      exact count only   rank total 18  significant      p = 7/462 = 0.0152
      new answer         rank total 22  not significant  p = 50/462 = 0.1082

    Changed: 1 of 1 exercise
      Quiz

    """
  with_tool(() => {
    expect run_command("quiz.csv") == CommandResult { stdout: expected }
    expect run_command("", input: quiz) == CommandResult { stdout: expected }
  })
}

test "a trial's p-value just above alpha isn't shown as alpha" with scenarios {
  expected = """
    Close (sizes 6 and 4, less, alpha 0.05): CHANGED by ties
      old key            rank total 24    significant      p = 0.0275
      shared ranks only  rank total 25.5  not significant  p = 0.05004
      exact count only   rank total 24    significant      p = 7/210 = 0.0333
      new answer         rank total 25.5  not significant  p = 15/210 = 0.0714

    Changed: 1 of 1 exercise
      Close

    """
  with_tool(() => {
    expect run_command("", input: header + "Close,3 2 3 6 3 5,6 5 6 4,less,0.05\n")
      == CommandResult { stdout: expected }
  })
}

const alpha_as_written: Str = embed "command/expected/alpha_as_written.txt"

test "a trial is judged by alpha as it's written, and the old key isn't" with scenarios {
  input = header
    + "C,1 2,2 1,two-sided,0.99999999999999999\n"
    + "Just under,1 2,2 1,less,0.49999999999999999\n"
    + "At alpha,1 2,2 1,less,0.5\n"
  with_tool(() => {
    expect run_command("", input: input) == CommandResult { stdout: alpha_as_written }

    // The generator reads this alpha as 0.5.
    key = run_command("", input: header + "a,1 4,2 3,less,0.49999999999999999").stdout.lines()[1]
    expect key == "  old key     rank total 5  significant      p = 0.5000"
  })
}

const tiny_p_values: Str = embed "command/expected/tiny_p_values.txt"

test "a trial's p-value below 1e-12 is shown as that, if it's significant" with scenarios {
  input = header
    + "Fifty,1,{"2 ".repeat(50)},two-sided,0.05\n"
    + "Fifty-one,1,{"2 ".repeat(51)},two-sided,0.05\n"
    + "Strict,{"1 ".repeat(10)},{"2 ".repeat(100)},two-sided,1e-13\n"
    + "Stricter,{"1 ".repeat(28)},{"2 ".repeat(28)},two-sided,1e-14\n"
  with_tool(() => {
    expect run_command("", input: input) == CommandResult { stdout: tiny_p_values }
  })
}

test "a heading's sizes show that a space between thousands separates values" with scenarios {
  input = header
    + "Rents,1 200 1 350 1 400,980 950 900,greater,0.05\n"
    + "Rents again,1200 1350 1400,980 950 900,greater,0.05\n"
  expected = """
    Rents (sizes 6 and 3, greater, alpha 0.05): the conclusion stands
      old key     rank total 21  not significant  p = 0.9899
      new answer  rank total 21  not significant  p = 84/84 = 1.0000

    Rents again (sizes 3 and 3, greater, alpha 0.05): the conclusion stands
      old key     rank total 15  significant  p = 0.0248
      new answer  rank total 15  significant  p = 1/20 = 0.0500

    Changed: 0 of 2 exercises

    """
  with_tool(() => {
    expect run_command("", input: input) == CommandResult { stdout: expected }
  })
}

const four_exercises = header + """
  Seedlings,12.1 13.4 11.8 12.9 13.0,14.2 15.1 13.8 14.9 13.2,less,0.05
  Reaction times,0.31 0.28 0.35,0.41 0.39 0.44,two-sided,0.05
  Hours of sleep,6 7 9 6 9 4,5 5 5,greater,0.05
  Taste,5 4 5 7,7 5 9 7,two-sided,0.05

  """

const seedlings = header + "Seedlings,12.1 13.4 11.8 12.9 13.0,14.2 15.1 13.8 14.9 13.2,less,0.05\n"

const changed_report: Str = embed "command/expected/changed_report.txt"

test "--changed leaves out a conclusion that stands, but still counts it" with scenarios {
  with_tool(() => {
    expect run_command("--changed", input: four_exercises)
      == CommandResult { stdout: changed_report }
    expect run_command("--changed", input: seedlings)
      == CommandResult { stdout: "Changed: 0 of 1 exercise\n" }
  })
}

const two_worked_keys: Str = embed "command/expected/two_worked_keys.txt"

test "--worked puts a blank line between keys, and has no summary" with scenarios {
  week = header + """
    Both sides,0.31 0.28 0.35,0.41 0.39 0.44,two-sided,0.1
    One side,5 4,1 1 1 1 1 2,two-sided,0.05

    """
  with_tool(() => {
    write_file("week.csv", week)
    expect run_command("--worked week.csv") == CommandResult { stdout: two_worked_keys }
    expect run_command("--worked", input: header) == CommandResult {}
  })
}

const changed_keys: Str = embed "command/expected/changed_keys.txt"

test "with --worked and --changed, only the changed exercises get keys" with scenarios {
  with_tool(() => {
    expect run_command("--changed --worked", input: four_exercises)
      == CommandResult { stdout: changed_keys }
    expect run_command("--worked --changed", input: seedlings) == CommandResult {}
  })
}

test "values are shown as they were typed only with --as-written" with scenarios {
  input = header + "Heights,13.0 11.80,13 12.5,less,0.05\n"
  as_written = """
    Heights (less, alpha 0.05)
      value  first  second  places  rank
      11.80  1      0       1       1
      12.5   0      1       2       2
      13.0   1      1       3 to 4  3.5

    """
  plain = """
    Heights (less, alpha 0.05)
      value  first  second  places  rank
      11.8   1      0       1       1
      12.5   0      1       2       2
      13     1      1       3 to 4  3.5

    """
  rest = """
      Rank total: 1 + 3.5 = 4.5
      Groups: 6, with average total 5
      total  groups  counted   significant
      3      1       yes       no
      4.5    2       observed  no
      5.5    2       no        no
      7      1       no        no
      Significant totals: none
      Smallest possible p: 1/6 = 0.1667
      Answer: not significant, p = 3/6 = 0.5000

    """
  with_tool(() => {
    expect run_command("--worked --as-written", input: input)
      == CommandResult { stdout: as_written + rest }
    expect run_command("--worked", input: input) == CommandResult { stdout: plain + rest }
  })
}

const changed_key_as_written: Str = embed "command/expected/changed_key_as_written.txt"

test "--as-written works with --changed, and the options may come in any order" with scenarios {
  input = seedlings + "Reaction times,0.30 0.28 0.35,0.40 0.39 0.50,two-sided,0.05\n"
  options = each(
    "--changed --as-written --worked",
    "--as-written --worked --changed",
    "--worked --changed --as-written",
  )
  with_tool(() => {
    expect run_command(options, input: input) == CommandResult { stdout: changed_key_as_written }
  })
}

test "--as-written without --worked is refused before any exercise is read" with scenarios {
  options = each("--as-written", "--changed --as-written", "--as-written missing.csv")
  input = header + each("Heights,13.0 11.80,13 12.5,less,0.05\n", "Typo,1 x,2,less,0.05\n")
  with_tool(() => {
    expect run_command(options, input: input) == CommandResult {
      exit_code: 2,
      stderr: "recheck: --as-written needs --worked (see --help)\n",
    }
  })
}

test "the help describes each option" with scenarios {
  with_tool(() => {
    help = run_command("--help").stdout
    expect help.lines().any(line => line.contains("--worked") and line.contains("a worked key"))
    expect help.lines().any(line => line.contains("--changed") and line.contains("leave out"))
    expect help.lines().any(line => line.contains("--as-written") and line.contains("was typed"))
  })
}

test "a mistake anywhere in the file stops the run before any answer or key" with scenarios {
  with_tool(() => {
    expect run_command(each("", "--worked"), input: quiz + "Typo,1 x,2,less,0.05\n")
      == CommandResult {
        exit_code: 1,
        stderr: "recheck: line 3: \"x\" in the first sample isn't a number\n",
      }
  })
}

test "ditto marks are refused with their row's line, under every option" with scenarios {
  (input, line) = each(
    (
      "name,source,first,second,alternative,alpha\nA,Week 1,1 2 3,4 5 6,less,0.05\n"
        + "B,\",1 2 3,4 5 6,less,0.05\nC,\",7 8 9,4 5 6,less,0.05\n",
      3,
    ),
    (
      "{columns},source\nA,1 2 3,4 5 6,less,0.05,Week 1\n"
        + "B,1 2 3,4 5 6,less,0.05,\"\nC,1 2 3,4 5 6,two-sided,0.05,\"\n",
      3,
    ),
    (
      "{columns}\r\nPots,1 2 3,4 5 6,less,0.05\r\n\r\n"
        + "\" ,1 2 3,4 5 6,two-sided,0.05\r\n\",1 2 3,4 5 6,greater,0.05\r\n",
      4,
    ),
  )
  options = each("", "--changed", "--worked", "--worked --changed", "--worked --as-written")
  with_tool(() => {
    expect run_command(options, input: input) == CommandResult {
      exit_code: 1,
      stderr: "recheck: line {line}: a lone quote may be a ditto mark, so write the cell out\n",
    }
  })
}

test "other quoted cells are read, even over several lines" with scenarios {
  input = "{columns},source\n"
    + "A,\"\n1 2 3\",4 5 6,less,0.05,\"Week 1, page 2\nWeek 2, page 7\"\n"
    + "B,1 2 3,4 5 6,two-sided,0.05,\"\"\"\"\n"
    + "D,1 2,3,less,0.5,\", and so on\"\n"
  plain = header + "A,1 2 3,4 5 6,less,0.05\nB,1 2 3,4 5 6,two-sided,0.05\nD,1 2,3,less,0.5\n"
  with_tool(() => {
    expected = run_command("", input: plain).stdout
    expect expected.ends_with("Changed: 1 of 3 exercises\n  B\n")
    expect run_command("", input: input) == CommandResult { stdout: expected }
  })
}

test "a missing file or a wrong option exits with 2" with scenarios {
  with_tool(() => {
    expect run_command("x")
      == CommandResult { exit_code: 2, stderr: "recheck: \"x\": no such file or folder\n" }
    expect run_command("--what").exit_code == 2
    expect run_command("--help").stdout.contains("usage")
  })
}

test "a name can't control the terminal" with scenarios {
  with_tool(() => {
    expect run_command(
      each("", "--worked"),
      input: header + "\"a\u{1b}[2J\nb\",1,2,less,0.05",
    ).stdout.starts_with("a\u{fffd}[2J\u{fffd}b (")
  })
}

test "lost output exits with 3" with scenarios {
  with_tool(() => {
    process = start_command(each("quiz.csv", "--worked quiz.csv"))
    process.close_output()
    expect process.wait_for_exit(1m) == 3
  })
}

// Gives these answers for the exercise whose alpha is 0.05, and the right key for "1,2,less,0.1".
// It fails when it's asked for an answer that is none.
type ScriptedGenerator { key: RawKey?, trial: F64? }

ScriptedGenerator is Generator {
  fn answer(self, _first: Str, _second: Str, _alternative: Str, alpha: Str) -> RawKey
      fails glue.LibraryError {
    if alpha == "0.05" {
      return @key else fail glue.LibraryError { message: "division by zero" }
    }

    RawKey { total: 1, p: 0.1587, is_significant: false }
  }

  fn bell_curve(self, _total: F64, _mean: F64, _variance: F64, _alternative: Str) -> F64
      fails glue.LibraryError {
    @trial else fail glue.LibraryError { message: "math domain error" }
  }
}

const quiz_key = RawKey { total: 18, p: 0.0142, is_significant: true }

// The exercise before the quiz is reported in full. Nothing follows it, not even the summary.
fn expect_stop_at_quiz(problem: Str) {
  input = header + "Before,1,2,less,0.1\nQuiz,6 3 5 6 7,9 6 7 6 6 7,less,0.05\nAfter,1,2,less,0.1\n"
  stdout = """
    Before (sizes 1 and 1, less, alpha 0.1): the conclusion stands
      old key     rank total 1  not significant  p = 0.1587
      new answer  rank total 1  not significant  p = 1/2 = 0.5000


    """
  stderr = "recheck: Quiz: the old generator {problem}\n"
  with_tool(() => {
    expect run_command("", input: input) == CommandResult { exit_code: 3, stdout, stderr }
    expect run_command("--changed", input: input) == CommandResult { exit_code: 3, stderr }
  })
}

test "a generator that fails is reported with its exercise" with scenarios {
  with Generator = ScriptedGenerator { key: none, trial: none } {
    expect_stop_at_quiz("failed: division by zero")
  }
}

test "a generator that fails in a trial stops the report there" with scenarios {
  with Generator = ScriptedGenerator { key: quiz_key, trial: none } {
    expect_stop_at_quiz("failed: math domain error")
  }
}

test "a failing generator stops the worked keys only with --changed" with scenarios {
  // The first exercise's key is wrongly significant, and the quiz gets that key's rank total.
  before = header + "Before,1,2,less,0.05\n"
  input = before + "Quiz,6 3 5 6 7,9 6 7 6 6 7,less,0.05\nAfter,1,2,less,0.05\n"
  with Generator = ScriptedGenerator { key: RawKey { ..quiz_key, total: 1 }, trial: none } {
    with_tool(() => {
      all = run_command("--worked", input: input)
      expect all.exit_code == 0 and all.stdout.count("Answer:") == 3
      expect run_command("--worked --changed", input: input) == CommandResult {
        exit_code: 3,
        stdout: run_command("--worked", input: before).stdout,
        stderr: "recheck: Quiz: the old generator gave the rank total 1, and not 18\n",
      }
    })
  }
}

test "a wrong rank total stops the report there" with scenarios {
  // 22 is the total with shared ranks, and 26 is with ties broken the other way.
  total = each(0, 17, 19, 22, 26)
  with Generator = ScriptedGenerator { key: RawKey { ..quiz_key, total }, trial: none } {
    expect_stop_at_quiz("gave the rank total {total}, and not 18")
  }
}

// Each is a p-value, and how the message shows it.
fn each_wrong_p_value() -> (F64, Text) {
  each(
    (-0.0001, "-0.0001"),
    (1 + F64.epsilon(), "1.0000000000000002"),
    (F64.infinity(), "Infinity"),
    (F64.nan(), "NaN"),
  )
}

test "a key whose p-value isn't from 0 to 1 stops the report there" with scenarios {
  (p, shown) = each_wrong_p_value()
  key = RawKey { total: 18, p, is_significant: false }
  with Generator = ScriptedGenerator { key, trial: none } {
    expect_stop_at_quiz("gave the p-value {shown}, which isn't from 0 to 1")
  }
}

test "a trial whose p-value isn't from 0 to 1 stops the report there" with scenarios {
  (p, shown) = each_wrong_p_value()
  with Generator = ScriptedGenerator { key: quiz_key, trial: p } {
    expect_stop_at_quiz("gave the p-value {shown}, which isn't from 0 to 1")
  }
}
