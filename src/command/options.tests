// --changed, how the options combine, and the help.
import server/scenarios { CommandResult, run_command }
import ../helpers { header }
import ../main { with_tool }

const four_exercises = header + """
  Seedlings,12.1 13.4 11.8 12.9 13.0,14.2 15.1 13.8 14.9 13.2,less,0.05
  Reaction times,0.31 0.28 0.35,0.41 0.39 0.44,two-sided,0.05
  Hours of sleep,6 7 9 6 9 4,5 5 5,greater,0.05
  Taste,5 4 5 7,7 5 9 7,two-sided,0.05

  """

const seedlings = header + "Seedlings,12.1 13.4 11.8 12.9 13.0,14.2 15.1 13.8 14.9 13.2,less,0.05\n"

const changed_report: Str = embed "expected/changed_report.txt"

test "--changed leaves out a conclusion that stands, but still counts it" with scenarios {
  with_tool(() => {
    expect run_command("--changed", input: four_exercises)
      == CommandResult { stdout: changed_report }
    expect run_command("--changed", input: seedlings)
      == CommandResult { stdout: "Changed: 0 of 1 exercise\n" }
  })
}

const changed_keys: Str = embed "expected/changed_keys.txt"

test "with --worked and --changed, only the changed exercises get keys" with scenarios {
  with_tool(() => {
    expect run_command("--changed --worked", input: four_exercises)
      == CommandResult { stdout: changed_keys }
    expect run_command("--worked --changed", input: seedlings) == CommandResult {}
  })
}

const changed_key_as_written: Str = embed "expected/changed_key_as_written.txt"

test "--as-written works with --changed, and the options may come in any order" with scenarios {
  input = seedlings + "Reaction times,0.30 0.28 0.35,0.40 0.39 0.50,two-sided,0.05\n"
  options = each(
    "--changed --as-written --worked",
    "--as-written --worked --changed",
    "--worked --changed --as-written",
  )
  with_tool(() => {
    expect run_command(options, input: input) == CommandResult { stdout: changed_key_as_written }
  })
}

test "--as-written without --worked is refused before any exercise is read" with scenarios {
  options = each("--as-written", "--changed --as-written", "--as-written missing.csv")
  input = header + each("Heights,13.0 11.80,13 12.5,less,0.05\n", "Typo,1 x,2,less,0.05\n")
  with_tool(() => {
    expect run_command(options, input: input) == CommandResult {
      exit_code: 2,
      stderr: "recheck: --as-written needs --worked (see --help)\n",
    }
  })
}

test "the help describes each option" with scenarios {
  with_tool(() => {
    help = run_command("--help").stdout
    expect help.lines().any(line => line.contains("--worked") and line.contains("a worked key"))
    expect help.lines().any(line => line.contains("--changed") and line.contains("leave out"))
    expect help.lines().any(line => line.contains("--as-written") and line.contains("was typed"))
  })
}
