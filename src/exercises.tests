import ./exercise_file
import ./helpers { number, numbers }

test "a spreadsheet's file is read, with its columns in any order" {
  text = "\u{feff}alpha,note, name,alternative,second,first\r\n,,,,,\r\n"
    + "0.05,easy,\"Cats, dogs\", two-sided ,3,1  -2.5\r\n"
  expect exercise_file.read(text) == [
    Exercise {
      row: Row {
        name: "Cats, dogs",
        first: "1  -2.5",
        second: "3",
        alternative: "two-sided",
        alpha: "0.05",
      },
      first: numbers("1 -2.5"),
      second: numbers("3"),
      alternative: :two_sided,
      alpha: number("0.05"),
    },
  ]
}
