// exercise_file.tests also tries ditto marks in generated files of many layouts.
import ./exercise_file { ditto, mistake_in, one_row, read }
import ./helpers { columns, header }

const ditto_mistake = "a lone quote may be a ditto mark, so write the cell out"

test "a quoted cell that begins with a comma or a line break, and has both, is refused" {
  cell = each("", " ", "\t \t") + each(",\n", "\n,", ",x\r\ny", "\r\nx,y", ",x\ry", "\rx,\"\"")
  expect mistake_in("note,{header}\n\"{cell}\",{one_row}") == "line 3: {ditto_mistake}"
  expect mistake_in("{header}\"{cell}\",1,2,less,0.05") == "line 2: {ditto_mistake}"
  expect mistake_in("\"{cell}\",{header}x,{one_row}") == "line 1: {ditto_mistake}"

  // It's found in a row of any length, but after an earlier row's mistake.
  expect mistake_in("{header}\"a\nb\",\"{cell}\"") == "line 2: {ditto_mistake}"
  expect mistake_in("{header}a,,2,less,0.05\n\"{cell}\"") == "line 2: the first sample is empty"
}

test "any other quoted cell is read" {
  cell = each("", " \t") + each(",", ",x,", "\n", "\r\nx\n", "x,\n", "x\n,", "\"\",\n", "\u{a0},\n")
  expect read("note,{header}\"{cell}\",{one_row}") == read(header + one_row)
}

test "ditto marks that join one row's end to the next one's start are refused" {
  top = "{columns},book,page,note\n"
  upper = `a,1,2,less,0.05,",","`
  expect mistake_in(top + upper + "\n" + `",",4,less,0.1,Rice,40,"`) == "line 2: {ditto_mistake}"

  // These cells can't be ditto marks, since the second line wouldn't be a whole row.
  expect read(top + upper + "\n" + each(`",",4,less,0.1,Rice,"`, `",",4,less,0.1,Rice,40,x"`))
    == read(header + one_row)
}

// Each bit of `marks` puts a ditto mark in place of one cell.
fn with_dittos(line: Str, marks: Int) -> Text {
  cells = line.split(',').list()
  List.filled_by(cells.size, at => if (marks >> at) % 2 == 1 { ditto } else { cells[at] }).join(",")
}

// Drawing seldom gives quotes that all pair up and still leave a row of the right length.
test "two rows are refused, whichever of their cells are ditto marks" {
  top = "{columns},book,page,note"
  upper_marks = each(0..256)
  upper = with_dittos("a,1,2,less,0.05,Moore,12,easy", upper_marks)
  files = List.filled_by(256, marks => {
    "{top}\n{upper}\n{with_dittos("b,3,4,less,0.1,Rice,40,hard", marks)}\n"
  })

  expect files.first_where(text => text.contains(ditto) and mistake_in(text) == "none") is none
}
