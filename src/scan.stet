// Reads a point file, which has east, north and up on each line.
import vectors
import ./columns { Row }
import ./coordinates { Point, Unit }
import ./empty_cells
import ./header

// The largest coordinate, in micrometres. It's 100,000 km, which covers every map grid. Much beyond
// it, an F64 can no longer hold a position to the micrometre.
const max_coordinate = 1e14

pub type Problem = not_a_point | commas_inside | out_of_range | wrong_header(header.Mismatch)

fn Problem.message(self) -> Text {
  match self {
    :not_a_point => "expected three numbers: east, north and up"
    :commas_inside =>
      "a number seems to have a comma in it: write 1234.5, and not 1234,5 or 1,234.5"
    :out_of_range => "a coordinate must be a finite number within 100,000 km of the origin"
    :wrong_header(mismatch) => mismatch.message()
  }
}

pub data BadLine { number: Int, problem: Problem }

pub fn BadLine.message(self) -> Text { "line {@number}: {@problem.message()}" }

// The points are in the file's order and in its unit. `count` is how many its header promises.
pub type Scan {
  pub readonly unit: Unit,
  pub readonly points: List<Point> = [],
  pub readonly count: u64 = 0,
  lines_read: Int = 0,
  has_header: Bool = false,
  watch: empty_cells.Watch,
}

pub fn Scan.new(unit: Unit) -> Scan { Scan { unit, watch: empty_cells.Watch.new() } }

pub fn Scan.add_line(edit self, line: [u8]) {
  @lines_read += 1
  if is_blank_or_comment(line) { return }

  @add_row(Row.new(line)) catch problem { fail BadLine { number: @lines_read, problem } }
}

fn Scan.add_row(edit self, row: Row) {
  @watch.see_row(row)
  if @points.is_empty() and not @has_header and header.is_header(row) {
    @count = header.judge(row, @unit) catch mismatch { fail Problem.wrong_header(mismatch) }
    @has_header = true
  } else {
    @points.push(read_point(row, @unit))
    @watch.see_point(row, @lines_read)
  }
}

pub fn Scan.finish(self) {
  if @watch.misread_line() is some(number) { fail BadLine { number, problem: :not_a_point } }
}

pub fn Scan.is_short(self) -> Bool { u64(@points.size) < @count }

fn is_blank_or_comment(line: [u8]) -> Bool {
  content = line.trim()
  content.is_empty() or content.starts_with("#") or content.starts_with("//")
}

fn read_point(row: Row, unit: Unit) -> Point {
  point = parse_point(row.fields) else fail Problem.not_a_point
  if has_commas_inside(row.line) { fail Problem.commas_inside }
  if not point.is_finite() or point.max_abs_component() * unit.micrometres > max_coordinate {
    fail Problem.out_of_range
  }

  point
}

fn parse_point(fields: [[u8]]) -> Point? {
  [east, north, up] = fields else return none
  vectors.vec3(try east.trim().to_float(), try north.trim().to_float(), try up.trim().to_float())
}

// Whether the line's first three words are numbers, and some hold a comma, as in "1,5, 2,5, 3,5".
// Splitting that at its commas gives three numbers too, but the wrong ones.
fn has_commas_inside(line: [u8]) -> Bool {
  if not line.has(',') { return false }

  words = line.words().map(word => word.trim_chars(",")).filter(word => not word.is_empty())
  words.size >= 3
    and words[..3].any(word => word.has(','))
    and words[..3].all(is_number_in_any_style)
}

// It may have a decimal comma, or commas between its thousands.
fn is_number_in_any_style(word: [u8]) -> Bool {
  if word.replace(",", ".").to_float() is not none { return true }

  groups = word.cut('.').0.split(',').list()
  groups.size > 1
    and groups[1..].all(group => group.size == 3)
    and word.replace(",", "").to_float() is not none
}
