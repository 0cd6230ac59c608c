// Reads a point file, which has east, north and up on each line.
import vectors
import ./columns { Row, first_fields }
import ./coordinates { Point, Unit }
import ./header

// The largest coordinate, in micrometres. It's 100,000 km, which covers every map grid. Much beyond
// it, an F64 can no longer hold a position to the micrometre.
const max_coordinate = 1e14

pub type Problem = not_a_point | commas_inside | out_of_range | wrong_header(header.Mismatch)

fn Problem.message(self) -> Text {
  match self {
    :not_a_point => "expected three numbers: east, north and up"
    :commas_inside =>
      "a number seems to have a comma in it: write 1234.5, and not 1234,5 or 1,234.5"
    :out_of_range => "a coordinate must be a finite number within 100,000 km of the origin"
    :wrong_header(mismatch) => mismatch.message()
  }
}

pub data BadLine { number: Int, problem: Problem }

pub fn BadLine.message(self) -> Text { "line {@number}: {@problem.message()}" }

// The points are in the file's order and in its unit. `count` is how many its header promises.
pub type Scan {
  pub readonly unit: Unit,
  pub readonly points: List<Point> = [],
  pub readonly count: u64 = 0,
  lines_read: Int = 0,
  has_header: Bool = false,

  // What `finish` goes by. A point is plain unless its line is split at tabs or has an empty cell.
  has_tabbed_line: Bool = false,
  has_plain_point: Bool = false,
  first_with_empty_cell: Int? = none,
}

pub fn Scan.new(unit: Unit) -> Scan { Scan { unit } }

pub fn Scan.add_line(edit self, line: [u8]) {
  @lines_read += 1
  content = line.trim()
  if content.is_empty() or content.starts_with("#") or content.starts_with("//") { return }

  row = Row.new(line)
  if row.separator == :tab { @has_tabbed_line = true }
  if @points.is_empty() and not @has_header and header.is_header(row) {
    @count = header.judge(row, @unit) catch mismatch {
      fail BadLine { number: @lines_read, problem: :wrong_header(mismatch) }
    }

    @has_header = true
    return
  }

  point = parse_point(row.fields) else fail BadLine { number: @lines_read, problem: :not_a_point }
  if has_commas_inside(content) {
    fail BadLine { number: @lines_read, problem: :commas_inside }
  }

  if not point.is_finite() or point.max_abs_component() * @unit.micrometres > max_coordinate {
    fail BadLine { number: @lines_read, problem: :out_of_range }
  }

  @points.push(point)
  if row.separator == :tab or @has_plain_point { return }

  if not has_empty_cell(line) {
    @has_plain_point = true
  } else if @first_with_empty_cell is none {
    @first_with_empty_cell = @lines_read
  }
}

// By itself, "\t\t\t9,8,7" is an indented point. But where all the other points are separated by
// tabs, it's a row with a color and no coordinates. That's only known at the end of the file.
pub fn Scan.finish(self) {
  if @has_tabbed_line and not @has_plain_point and @first_with_empty_cell is some(number) {
    fail BadLine { number, problem: :not_a_point }
  }
}

pub fn Scan.is_short(self) -> Bool { u64(@points.size) < @count }

// Whether tabs would split the line into three columns or more, with one of those three empty.
fn has_empty_cell(line: [u8]) -> Bool {
  cells = first_fields(line, :tab)
  cells.size == 3 and cells.any(cell => cell.trim().is_empty())
}

fn parse_point(fields: [[u8]]) -> Point? {
  [east, north, up] = fields else return none
  vectors.vec3(try east.trim().to_float(), try north.trim().to_float(), try up.trim().to_float())
}

// Whether the line's first three words are numbers, and some hold a comma, as in "1,5, 2,5, 3,5".
// Splitting that at its commas gives three numbers too, but the wrong ones.
fn has_commas_inside(line: [u8]) -> Bool {
  if not line.has(',') { return false }

  words = line.words().map(word => word.trim_chars(",")).filter(word => not word.is_empty())
  words.size >= 3
    and words[..3].any(word => word.has(','))
    and words[..3].all(is_number_in_any_style)
}

// It may have a decimal comma, or commas between its thousands.
fn is_number_in_any_style(word: [u8]) -> Bool {
  if word.replace(",", ".").to_float() is not none { return true }

  groups = word.cut('.').0.split(',').list()
  groups.size > 1
    and groups[1..].all(group => group.size == 3)
    and word.replace(",", "").to_float() is not none
}
