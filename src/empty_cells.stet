// Tells a spreadsheet's row with empty coordinates from an indented point.
//
// By itself, "\t\t\t9,8,7" is an indented point. But where all the other points are separated by
// tabs, it's a row with a color and no coordinates. That's only known at the end of the file.
import ./columns { Row, first_fields }

// A point is plain unless its line is split at tabs or has an empty cell.
pub type Watch {
  has_tabbed_row: Bool = false,
  has_plain_point: Bool = false,
  first_with_empty_cell: Int? = none,
}

pub fn Watch.new() -> Watch { Watch {} }

// A header counts too, and so does a broken line.
pub fn Watch.see_row(edit self, row: Row) {
  if row.separator == :tab { @has_tabbed_row = true }
}

pub fn Watch.see_point(edit self, row: Row, line_number: Int) {
  if row.separator == :tab or @has_plain_point { return }

  if not has_empty_cell(row.line) {
    @has_plain_point = true
  } else if @first_with_empty_cell is none {
    @first_with_empty_cell = line_number
  }
}

// Once the whole file has been seen, this is the first line that was wrongly read as a point.
pub fn Watch.misread_line(self) -> Int? {
  if @has_tabbed_row and not @has_plain_point { @first_with_empty_cell } else { none }
}

// Whether tabs would split the line into three columns or more, with one of those three empty.
fn has_empty_cell(line: [u8]) -> Bool {
  cells = first_fields(line, :tab)
  cells.size == 3 and cells.any(cell => cell.trim().is_empty())
}
