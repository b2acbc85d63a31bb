// These tests run the real main on a simulated machine, and are about its input and output. Those
// in command/ run it in the same way, with a file for each other subject.
import server/scenarios { CommandResult, run_command, start_command }
import ./helpers { header }

pub const quiz = header + "Quiz,6 3 5 6 7,9 6 7 6 6 7,less,0.05\n"

pub fn with_tool(scene: fn()) {
  scenarios.run(main, autostart: false, files: [("quiz.csv", quiz)], scene)
}

test "exercises come from a file or from standard input" with scenarios {
  expected = """
    Quiz (sizes 5 and 6, less, alpha 0.05): CHANGED by ties
      old key            rank total 18  significant      p = 0.0142
      shared ranks only  rank total 22  not significant  p = 0.0609
      exact count only   rank total 18  significant      p = 7/462 = 0.0152
      new answer         rank total 22  not significant  p = 50/462 = 0.1082

    Changed: 1 of 1 exercise
      Quiz

    """
  with_tool(() => {
    expect run_command("quiz.csv") == CommandResult { stdout: expected }
    expect run_command("", input: quiz) == CommandResult { stdout: expected }
  })
}

test "a missing file or a wrong option exits with 2" with scenarios {
  file = each("x", "missing.csv")
  with_tool(() => {
    expect run_command(file)
      == CommandResult { exit_code: 2, stderr: "recheck: \"{file}\": no such file or folder\n" }
    expect run_command("--what").exit_code == 2
    expect run_command("--help").stdout.contains("usage")
  })
}

test "a name can't control the terminal" with scenarios {
  with_tool(() => {
    expect run_command(
      each("", "--worked"),
      input: header + "\"a\u{1b}[2J\nb\",1,2,less,0.05",
    ).stdout.starts_with("a\u{fffd}[2J\u{fffd}b (")
  })
}

test "lost output exits with 3" with scenarios {
  with_tool(() => {
    process = start_command(each("quiz.csv", "--worked quiz.csv"))
    process.close_output()
    expect process.wait_for_exit(1m) == 3
  })
}
