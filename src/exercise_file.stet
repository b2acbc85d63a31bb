// Reads the teacher's exercises from the same CSV file that her generator reads.
import csv
import ./ditto_marks { has_ditto_marks }
import ./exercises { Exercise, Row }

pub data Mistake { message: Text }

fn mistake_on(line: Int, problem: Str) -> Mistake { Mistake { message: "line {line}: {problem}" } }

// Returns every exercise, or fails with the first mistake in the file.
pub fn read(bytes: [u8]) -> List<Exercise> fails Mistake {
  var header: Header? = none, found = List<Exercise>()
  each_filled_row(bytes, (cells, line) => {
    if header is some(columns) {
      found.push(read_exercise(columns.row_of(cells, line), line))
    } else {
      header = Header.read(cells, line)
    }
  })

  if header is none { fail missing_column("name") }
  found
}

fn read_exercise(take row: Row, line: Int) -> Exercise {
  // This adds only the line to what `Exercise.of_row` decides.
  claim succeeds == (Exercise.of_row(row) succeeds)
  claim if succeeds { result.row == row }

  Exercise.of_row(row) catch problem { fail mistake_on(line, problem.message) }
}

// Passes on each row's cells and its first line, unless the row is blank.
fn each_filled_row(bytes: [u8], handle: fn([Text], Int) fails Mistake) {
  var reader = csv.line_reader(',')
  reader.max_row_bytes = bytes.size + 1  // A row may be of any length.
  for line in bytes.split_inclusive('\n') {
    match reader.add_line(line) {
      :row if has_ditto_marks(reader.row) => {
        fail mistake_on(reader.line, "a lone quote may be a ditto mark, so write the cell out")
      }
      // A spreadsheet saves a blank row as commas.
      :row => if not reader.row.all(cell => cell.is_blank()) { handle(reader.row, reader.line) }
      :need_input => {}
      :invalid(kind) => fail mistake_on(reader.error_line(), "{kind.message()}")
    }
  }

  if reader.end() is :invalid(kind) { fail mistake_on(reader.error_line(), "{kind.message()}") }
}

// Where each of a Row's cells is, among `width` columns.
data Header { width: Int, name: Int, first: Int, second: Int, alternative: Int, alpha: Int }

fn Header.read(headings: [Text], line: Int) -> Header {
  Header {
    width: headings.size,
    name: find_column("name", headings, line),
    first: find_column("first", headings, line),
    second: find_column("second", headings, line),
    alternative: find_column("alternative", headings, line),
    alpha: find_column("alpha", headings, line),
  }
}

fn find_column(column: Str, headings: [Text], line: Int) -> Int {
  if headings.count(heading => heading.trim() == column) > 1 {
    fail mistake_on(line, "two columns are named {column}")
  }

  headings.find_where(heading => heading.trim() == column) else fail missing_column(column)
}

fn missing_column(column: Str) -> Mistake {
  Mistake { message: "there's no column named {column}" }
}

fn Header.row_of(self, cells: [Text], line: Int) -> Row {
  // This may be the only sign that a sample was written with commas.
  if cells.size != @width {
    fail mistake_on(line, "a row has a different number of cells than the header")
  }

  Row {
    name: cells[@name].trim(),
    first: cells[@first].trim(),
    second: cells[@second].trim(),
    alternative: cells[@alternative].trim(),
    alpha: cells[@alpha].trim(),
  }
}
