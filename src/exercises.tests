import ./helpers { number, numbers }

const header = "name,first,second,alternative,alpha\n"

fn mistake_in(text: [u8]) -> Text {
  _ = read(text) catch e { return e.message }
  "none"
}

test "a spreadsheet's file is read, with its columns in any order" {
  text = "\u{feff}alpha,note, name,alternative,second,first\r\n,,,,,\r\n"
    + "0.05,easy,\"Cats, dogs\", two-sided ,3,1  -2.5\r\n"
  expect read(text) == [
    Exercise {
      row: Row {
        name: "Cats, dogs",
        first: "1  -2.5",
        second: "3",
        alternative: "two-sided",
        alpha: "0.05",
      },
      first: numbers("1 -2.5"),
      second: numbers("3"),
      alternative: :two_sided,
      alpha: number("0.05"),
    },
  ]
}

const row = "a,1,2,less,0.05\n"

test "a blank row is ignored, whatever its length" {
  expect read(header + row + each("  \n", "\t", ",,\n", ",,,,,,,\n")) == read(header + row)
}

test "a blank row above the header is ignored" {
  expect read(each(",,,,\n", " \n") + header + row) == read(header + row)
}

test "other columns may share a name" {
  expect read("note,note,{header}x,y,{row}") == read(header + row)
}

test "a file may have no exercises, but needs its header" {
  expect read(header).is_empty()
  expect mistake_in("") == "there's no column named name"
  expect mistake_in("name,first,second,alpha\n") == "there's no column named alternative"
  expect mistake_in([0xff]) == "the file isn't UTF-8"
}

test "a mistake is reported with its line" {
  expect mistake_in(header + "a,1,2,less,0.05\n\n,1,2,less,0.05")
    == "line 4: the exercise has no name"
  expect mistake_in(header + "a, ,2,less,0.05") == "line 2: the first sample is empty"
  expect mistake_in(header + `a,1,"2,5",less,0.05`)
    == `line 2: "2,5" in the second sample isn't a number`
  expect mistake_in(header + "a,1,2,both,0.05")
    == "line 2: the alternative must be less, greater or two-sided"
  expect mistake_in(header + "a,1,2,less," + each("", "0", "1", "5", "-0.05", "5%"))
    == "line 2: alpha must be a number above 0 and below 1"
  expect mistake_in(header + `a,"1,2,less,0.05`) == "line 2: a quote isn't closed"
  expect mistake_in(header + "a,1,2,3,less,0.05").starts_with("line 2: ")
}

test "a damaged file is read or refused, and never crashes" (position: u16, new_byte: u8?) {
  var input = (header + "\"a, b\",1 -2.5e1,.3 4,two-sided,0.05\n").into_bytes()
  index = Int(position) % input.size
  if new_byte is some(byte) { input[index] = byte } else { input.truncate(index) }
  _ = mistake_in(input)
}
