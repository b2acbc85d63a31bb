// Finds ditto marks (") that were typed in place of cells. CSV reads two of them as the quotes
// around one cell, which joins their rows, so an exercise would vanish with no warning.

// Takes the cells of one row, as CSV read them.
pub fn has_ditto_marks(cells: [Text]) -> Bool {
  cells.any(cell => is_between_marks_on_two_lines(cell)) or is_joined_end_to_start(cells)
}

// Such a cell begins with whatever ended the first mark's own cell. Here it's
// ",0.05\nC,7 8 9,4 5 6,":
//
//     B,1 2 3,4 5 6,",0.05
//     C,7 8 9,4 5 6,",0.05
fn is_between_marks_on_two_lines(cell: Str) -> Bool {
  starts_with_separator(cell) and cell.has(',') and has_line_break(cell)
}

// If one line ends with a mark and the next begins with one, the cell between them is only a line
// break, which the rule above allows. The joined row is then too long for the header, unless more
// marks pair up within a line and hide the extra commas. These two rows of eight cells are read as
// one row of eight:
//
//     B,1 2 3,4 5 6,less,0.05,",","
//     ",",7 8 9,less,0.05,Rice,40,"
//
// Its last three cells are ",", the line break, and ",7 8 9,less,0.05,Rice,40,". Two rows of eight
// have 14 commas, and one row needs only 7 to separate its cells. So the other 7, a whole row's
// worth, are hidden in cells that begin and end with a comma.
fn is_joined_end_to_start(cells: [Text]) -> Bool {
  hiding_cells = cells.filter(cell => is_between_marks_on_one_line(cell))
  commas_per_row = cells.size - 1
  cells.any(cell => cell.is_blank() and has_line_break(cell))
    and not hiding_cells.is_empty()
    and hiding_cells.sum(cell => cell.count(",")) >= commas_per_row
}

// Such a cell runs from the comma after one mark to the comma before the other.
fn is_between_marks_on_one_line(cell: Str) -> Bool {
  cell.trim().starts_with(",") and cell.trim().ends_with(",")
}

const spaces = ascii_set(" \t")

fn starts_with_separator(cell: Str) -> Bool {
  cell.trim_start_chars(spaces).get(0) is some(',' | '\n' | '\r')
}

fn has_line_break(cell: Str) -> Bool { cell.has('\n') or cell.has('\r') }
