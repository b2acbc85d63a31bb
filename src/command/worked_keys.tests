// What --worked prints, with and without --as-written.
import server/scenarios { CommandResult, run_command, write_file }
import ../helpers { header }
import ../main { with_tool }

const two_worked_keys: Str = embed "expected/two_worked_keys.txt"

test "--worked puts a blank line between keys, and has no summary" with scenarios {
  week = header + """
    Both sides,0.31 0.28 0.35,0.41 0.39 0.44,two-sided,0.1
    One side,5 4,1 1 1 1 1 2,two-sided,0.05

    """
  with_tool(() => {
    write_file("week.csv", week)
    expect run_command("--worked week.csv") == CommandResult { stdout: two_worked_keys }
    expect run_command("--worked", input: header) == CommandResult {}
  })
}

test "values are shown as they were typed only with --as-written" with scenarios {
  input = header + "Heights,13.0 11.80,13 12.5,less,0.05\n"
  as_written = """
    Heights (less, alpha 0.05)
      value  first  second  places  rank
      11.80  1      0       1       1
      12.5   0      1       2       2
      13.0   1      1       3 to 4  3.5

    """
  plain = """
    Heights (less, alpha 0.05)
      value  first  second  places  rank
      11.8   1      0       1       1
      12.5   0      1       2       2
      13     1      1       3 to 4  3.5

    """
  rest = """
      Rank total: 1 + 3.5 = 4.5
      Groups: 6, with average total 5
      total  groups  counted   significant
      3      1       yes       no
      4.5    2       observed  no
      5.5    2       no        no
      7      1       no        no
      Significant totals: none
      Smallest possible p: 1/6 = 0.1667
      Answer: not significant, p = 3/6 = 0.5000

    """
  with_tool(() => {
    expect run_command("--worked --as-written", input: input)
      == CommandResult { stdout: as_written + rest }
    expect run_command("--worked", input: input) == CommandResult { stdout: plain + rest }
  })
}

const several_spellings: Str = embed "expected/several_spellings.txt"

test "--as-written shows the same spellings however a sample is ordered" with scenarios {
  input = header
    + "Mixed,13 13.0 1E3 1000,7 +7 13.00,greater,0.1\n"
    + "Reversed,1000 1E3 13.0 13,13.00 +7 7,greater,0.1\n"
  with_tool(() => {
    expect run_command("--worked --as-written", input: input)
      == CommandResult { stdout: several_spellings }
  })
}
