import random
import ./exact { Alternative }
import ./helpers { Scores, columns, header, numbers, written }

pub const one_row = "a,1,2,less,0.05\n"
pub const ditto = `"`

pub fn mistake_in(text: [u8]) -> Text {
  _ = read(text) catch e { return e.message }
  "none"
}

test "a blank row is ignored, whatever its length" {
  blank = each("  \n", "\t", ",,\n", ",,,,,,,\n", "\"\n\"\n")
  expect read(header + one_row + blank) == read(header + one_row)
}

test "a blank row above the header is ignored" {
  expect read(each(",,,,\n", " \n") + header + one_row) == read(header + one_row)
}

test "other columns may share a name" {
  expect read("note,note,{header}x,y,{one_row}") == read(header + one_row)
}

test "a cell may span lines, and a row may be long" {
  expect read(header + "a,\"1\r\n2\n3\",4,less,0.05")[0].first == numbers("1 2 3")
  expect mistake_in(header + "a,\"1\n2\",3,less,0.05\nb,\"1\nx\",3,less,0.05")
    == `line 4: "x" in the first sample isn't a number`
  expect read("note,{header}{"x".repeat(2_000_000)},{one_row}") == read(header + one_row)
}

table Padding | text: Str {
  bare        | ""
  spaces      | "  "
  tab         | "\t"
}

type Width = Int where 1 <= it <= 12
data BlankRow { at: u8, width: Width, padding: Padding }

// All that may differ between two files of the same exercises.
data Layout {
  order_seed: u8,
  other_columns: List<Bool>,  // whether each is headed "note", or has no heading
  blank_rows: List<BlankRow>,
  padding: Padding,
  is_quoted: Bool,
  has_crlf: Bool,
  has_last_newline: Bool,
  has_byte_order_mark: Bool,
}

fn Layout.line(self, cells: [Text]) -> Text {
  quote = if @is_quoted { "\"" } else { "" }
  var padded = cells.map(cell => {
    if cell.trim() == ditto { cell } else { "{quote}{@padding.text}{cell}{@padding.text}{quote}" }
  })

  var rng = random.new(@order_seed)
  rng.shuffle(edit padded)
  padded.join(",")
}

// Ditto marks, typed in place of one column's cells in a run of rows.
data Dittos { column: u8, first_row: u8, row_count: RunLength, padding: Padding }
type RunLength = Int where 1 <= it <= 4

fn Layout.write(self, rows: [Row], dittos: [Dittos] = []) -> Text {
  var names: List<Text> = columns.split(',').map(name => "{name}")
  for is_named in @other_columns {
    names.push(if is_named { "note" } else { "" })
  }

  var lines: List<Text> = [@line(names)]
  for at, row in rows {
    var cells: List<Text> = [row.name, row.first, row.second, row.alternative, row.alpha]
    cells.grow_to(names.size, "7")
    for run in dittos {
      if 0 <= at - Int(run.first_row) % rows.size < run.row_count {
        cells[Int(run.column) % cells.size] = "{ditto}{run.padding.text}"
      }
    }

    lines.push(@line(cells))
  }

  for blank in @blank_rows {
    line = List.filled(blank.width, blank.padding.text).join(",")
    lines.insert(Int(blank.at) % (lines.size + 1), line)
  }

  if @has_last_newline { lines.push("") }
  start = if @has_byte_order_mark { "\u{feff}" } else { "" }
  start + lines.join(if @has_crlf { "\r\n" } else { "\n" })
}

data Drawn { first: Scores, second: Scores, alternative: Alternative }

fn rows_of(drawn: [Drawn]) -> List<Row> {
  List.filled_by(drawn.size, at => Row {
    name: "Exercise {at}",
    first: written(drawn[at].first),
    second: written(drawn[at].second),
    alternative: drawn[at].alternative.word,
    alpha: "0.05",
  })
}

test "every row is read as written, however the file is laid out" (drawn: [Drawn], layout: Layout) {
  rows = rows_of(drawn)
  expect read(layout.write(rows)).map(exercise => exercise.row) == rows
}

test "a file with ditto marks is refused, however it's laid out" (
  drawn: [Drawn],
  layout: Layout,
  dittos: [Dittos],
) {
  if drawn.is_empty() or dittos.is_empty() { return }
  expect read(layout.write(rows_of(drawn), dittos)) fails Mistake { .. }
}

test "a file may have no exercises, but needs its header" {
  expect read(header).is_empty()
  expect mistake_in("") == "there's no column named name"
  expect mistake_in("name,first,second,alpha\n") == "there's no column named alternative"
  expect mistake_in([0xff]) == "line 1: the data isn't valid UTF-8"
}

test "a mistake is reported with its line" {
  expect mistake_in(header + "a,1,2,less,0.05\n\n,1,2,less,0.05")
    == "line 4: the exercise has no name"
  expect mistake_in(header + "a, ,2,less,0.05") == "line 2: the first sample is empty"
  expect mistake_in(header + `a,1,"2,5",less,0.05`)
    == `line 2: "2,5" in the second sample isn't a number`
  expect mistake_in(header + "a,1,2,both,0.05")
    == "line 2: the alternative must be less, greater or two-sided"
  expect mistake_in(header + "a,1,2,less," + each("", "0", "1", "5", "-0.05", "5%"))
    == "line 2: alpha must be a number above 0 and below 1"
  expect mistake_in(header + `a,"1,2,less,0.05`) == "line 2: a quote isn't closed"
  expect mistake_in(header + each("a,1,2,3,less,0.05", "a,1,2,less,0.05,", "a,1,2,less"))
    == "line 2: a row has a different number of cells than the header"
  expect mistake_in(",,\nalpha ," + header) == "line 2: two columns are named alpha"
}

test "a name that isn't UTF-8 is reported with its line, after any earlier mistake" {
  latin_1 = concat(["Caf", [0xe9], ",1,2,less,0.05\n"])
  expect mistake_in(concat([header, one_row, latin_1])) == "line 3: the data isn't valid UTF-8"
  expect mistake_in(concat([header, "a,x,2,less,0.05\n", latin_1]))
    == `line 2: "x" in the first sample isn't a number`
}

type Slip = not_utf8 | stray_quote | extra_cell | not_a_number | no_alternative | large_alpha

// A ~ stands for a byte that isn't UTF-8.
fn Slip.spoil(self, edit row: Row) {
  match self {
    :not_utf8 => row.name += "~"
    :stray_quote => row.name += `"x`
    :extra_cell => row.first += `","1`
    :not_a_number => row.second += " x"
    :no_alternative => row.alternative = ""
    :large_alpha => row.alpha = "5"
  }
}

test "the first mistake of any kind is the one whose line is given" (
  drawn: [Drawn],
  layout: Layout,
  slips: [(u8, Slip)],
) {
  if drawn.is_empty() { return }
  var rows = rows_of(drawn)
  for (at, slip) in slips { slip.spoil(edit rows[Int(at) % rows.size]) }
  first = slips.map(((at, _)) => Int(at) % rows.size).min() else return

  text = layout.write(rows)
  index = text.lines().find_where(line => line.contains("Exercise {first}")) else panic("no row")
  expect mistake_in(text.bytes.replace("~", [0xe9])).starts_with("line {index + 1}: ")
}

test "a damaged file is read or refused, and never crashes" (position: u16, new_byte: u8?) {
  var input = (header + "\"a, b\",1 -2.5e1,.3 4,two-sided,0.05\n").into_bytes()
  index = Int(position) % input.size
  if new_byte is some(byte) { input[index] = byte } else { input.truncate(index) }
  _ = mistake_in(input)
}
