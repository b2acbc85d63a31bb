// Which files are refused, and what the teacher is told.
import server/scenarios { CommandResult, run_command }
import ../helpers { columns, header }
import ../main { quiz, with_tool }

test "a mistake anywhere in the file stops the run before any answer or key" with scenarios {
  with_tool(() => {
    expect run_command(each("", "--worked"), input: quiz + "Typo,1 x,2,less,0.05\n")
      == CommandResult {
        exit_code: 1,
        stderr: "recheck: line 3: \"x\" in the first sample isn't a number\n",
      }
  })
}

test "only the first mistake is reported, and a blank line counts toward its line" with scenarios {
  input = header + "A,1 2 3,4 5 6,two-sided,0.05\n\nB,1 2,3 4,less,5%\nC,1 x,2,less,0.05\n"
  with_tool(() => {
    expect run_command("--changed", input: input) == CommandResult {
      exit_code: 1,
      stderr: "recheck: line 4: alpha must be a number above 0 and below 1\n",
    }
  })
}

test "a missing column is named" with scenarios {
  with_tool(() => {
    expect run_command("", input: "name,first,second,alpha\nA,1 2,3 4,0.05\n")
      == CommandResult { exit_code: 1, stderr: "recheck: there's no column named alternative\n" }
  })
}

test "ditto marks are refused with their row's line, under every option" with scenarios {
  (input, line) = each(
    (
      "name,source,first,second,alternative,alpha\nA,Week 1,1 2 3,4 5 6,less,0.05\n"
        + "B,\",1 2 3,4 5 6,less,0.05\nC,\",7 8 9,4 5 6,less,0.05\n",
      3,
    ),
    (
      "{columns},source\nA,1 2 3,4 5 6,less,0.05,Week 1\n"
        + "B,1 2 3,4 5 6,less,0.05,\"\nC,1 2 3,4 5 6,two-sided,0.05,\"\n",
      3,
    ),
    (
      "{columns}\r\nPots,1 2 3,4 5 6,less,0.05\r\n\r\n"
        + "\" ,1 2 3,4 5 6,two-sided,0.05\r\n\",1 2 3,4 5 6,greater,0.05\r\n",
      4,
    ),
    (
      "{columns},book,page,note\n"
        + "B,1 2 3,4 5 6,less,0.05,\",\",\"\n\",\",7 8 9,less,0.05,Rice,40,\"\n",
      2,
    ),
  )
  options = each("", "--changed", "--worked", "--worked --changed", "--worked --as-written")
  with_tool(() => {
    expect run_command(options, input: input) == CommandResult {
      exit_code: 1,
      stderr: "recheck: line {line}: a lone quote may be a ditto mark, so write the cell out\n",
    }
  })
}

test "other quoted cells are read, even over several lines" with scenarios {
  input = "{columns},source\n"
    + "A,\"\n1 2 3\",4 5 6,less,0.05,\"Week 1, page 2\nWeek 2, page 7\"\n"
    + "B,1 2 3,4 5 6,two-sided,0.05,\"\"\"\"\n"
    + "D,1 2,3,less,0.5,\", and so on\"\n"
  plain = header + "A,1 2 3,4 5 6,less,0.05\nB,1 2 3,4 5 6,two-sided,0.05\nD,1 2,3,less,0.5\n"
  with_tool(() => {
    expected = run_command("", input: plain).stdout
    expect expected.ends_with("Changed: 1 of 3 exercises\n  B\n")
    expect run_command("", input: input) == CommandResult { stdout: expected }
  })
}
