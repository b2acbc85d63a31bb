// What the report says.
import server/scenarios { CommandResult, run_command, write_file }
import ../helpers { header }
import ../main { with_tool }

test "a file with no exercises gets just the summary" with scenarios {
  with_tool(() => {
    expect run_command("", input: header) == CommandResult { stdout: "Changed: 0 of 0 exercises\n" }
  })
}

const repeated_names: Str = embed "expected/repeated_names.txt"

test "each row of a spreadsheet is reported in order, even if names repeat" with scenarios {
  sheet = "\u{feff}alpha,note, name,alternative,second,first\r\n,,,,,\r\n"
    + "0.05,easy,\"Cats, dogs\", two-sided ,4 5 6,1 2 3\r\n"
    + "0.05,easy,\"Same\", less ,5.0 5 5 5,5 5 5 5\r\n"
    + "0.05,easy,\"Cats, dogs\", two-sided ,7 1 4 4,9 8 8\r\n\r\n"
  with_tool(() => {
    write_file("sheet.csv", sheet)
    expect run_command("sheet.csv") == CommandResult { stdout: repeated_names }
  })
}

test "a heading's sizes show that a space between thousands separates values" with scenarios {
  input = header
    + "Rents,1 200 1 350 1 400,980 950 900,greater,0.05\n"
    + "Rents again,1200 1350 1400,980 950 900,greater,0.05\n"
  expected = """
    Rents (sizes 6 and 3, greater, alpha 0.05): the conclusion stands
      old key     rank total 21  not significant  p = 0.9899
      new answer  rank total 21  not significant  p = 84/84 = 1.0000

    Rents again (sizes 3 and 3, greater, alpha 0.05): the conclusion stands
      old key     rank total 15  significant  p = 0.0248
      new answer  rank total 15  significant  p = 1/20 = 0.0500

    Changed: 0 of 2 exercises

    """
  with_tool(() => {
    expect run_command("", input: input) == CommandResult { stdout: expected }
  })
}

const more_places: Str = embed "expected/more_places.txt"

test "a p-value gets more places if four would show 0 or cross alpha" with scenarios {
  two_to_32 = List.filled_by(31, at => "{at + 2}").join(" ")
  input = header
    + "Close,3 2 3 6 3 5,6 5 6 4,less,0.05\n"
    + "Far apart,1 2 3 4 5 6 7 8 9 10,11 12 13 14 15 16 17 18 19 20,less,0.05\n"
    + "At alpha,1,{two_to_32},less,0.03125\n"
  with_tool(() => {
    expect run_command("", input: input) == CommandResult { stdout: more_places }
  })
}

test "a trial's p-value just above alpha isn't shown as alpha" with scenarios {
  expected = """
    Close (sizes 6 and 4, less, alpha 0.05): CHANGED by ties
      old key            rank total 24    significant      p = 0.0275
      shared ranks only  rank total 25.5  not significant  p = 0.05004
      exact count only   rank total 24    significant      p = 7/210 = 0.0333
      new answer         rank total 25.5  not significant  p = 15/210 = 0.0714

    Changed: 1 of 1 exercise
      Close

    """
  with_tool(() => {
    expect run_command("", input: header + "Close,3 2 3 6 3 5,6 5 6 4,less,0.05\n")
      == CommandResult { stdout: expected }
  })
}

const alpha_as_written: Str = embed "expected/alpha_as_written.txt"

test "a trial is judged by alpha as it's written, and the old key isn't" with scenarios {
  input = header
    + "C,1 2,2 1,two-sided,0.99999999999999999\n"
    + "Just under,1 2,2 1,less,0.49999999999999999\n"
    + "At alpha,1 2,2 1,less,0.5\n"
  with_tool(() => {
    expect run_command("", input: input) == CommandResult { stdout: alpha_as_written }

    // The generator reads this alpha as 0.5.
    key = run_command("", input: header + "a,1 4,2 3,less,0.49999999999999999").stdout.lines()[1]
    expect key == "  old key     rank total 5  significant      p = 0.5000"
  })
}

const tiny_p_values: Str = embed "expected/tiny_p_values.txt"

test "a trial's p-value below 1e-12 is shown as that, if it's significant" with scenarios {
  input = header
    + "Fifty,1,{"2 ".repeat(50)},two-sided,0.05\n"
    + "Fifty-one,1,{"2 ".repeat(51)},two-sided,0.05\n"
    + "Strict,{"1 ".repeat(10)},{"2 ".repeat(100)},two-sided,1e-13\n"
    + "Stricter,{"1 ".repeat(28)},{"2 ".repeat(28)},two-sided,1e-14\n"
  with_tool(() => {
    expect run_command("", input: input) == CommandResult { stdout: tiny_p_values }
  })
}
