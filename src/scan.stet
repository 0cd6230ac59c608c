// Reads a point file, which has east, north and up on each line.
import vectors
import ./header

pub type Point = vectors.Vec3<F64>

pub table Unit | micrometres: F64 {
  m            | 1_000_000.0
  cm           | 10_000.0
  mm           | 1_000.0
  ft           | 304_800.0
}

// The largest coordinate, in micrometres. It's 100,000 km, which covers every map grid. Much beyond
// it, an F64 can no longer hold a position to the micrometre.
const max_coordinate = 1e14

pub table Problem | message: Str {
  not_a_point     | "expected three numbers: east, north and up"
  commas_inside   | "a number seems to have a comma in it: write 1234.5, and not 1234,5 or 1,234.5"
  out_of_range    | "a coordinate must be a finite number within 100,000 km of the origin"
  wrong_order     | "the header's columns must be east, north and up, in that order"
}

pub data BadLine { number: Int, problem: Problem }

pub fn BadLine.message(self) -> Text { "line {@number}: {@problem.message}" }

// The points are in the file's order and in its unit. `count` is how many its header promises.
pub type Scan {
  pub readonly unit: Unit,
  pub readonly points: List<Point> = [],
  pub readonly count: u64 = 0,
  lines_read: Int = 0,
  has_header: Bool = false,
}

pub fn Scan.new(unit: Unit) -> Scan { Scan { unit } }

pub fn Scan.add_line(edit self, line: [u8]) {
  @lines_read += 1
  content = line.trim()
  if content.is_empty() or content.starts_with("#") or content.starts_with("//") { return }

  fields = split_fields(content)
  if @points.is_empty() and not @has_header and is_header(fields) {
    if not header.is_in_order(line) { fail BadLine { number: @lines_read, problem: :wrong_order } }
    @has_header = true
    @count = parse_count(fields) else 0
    return
  }

  point = parse_point(fields) else fail BadLine { number: @lines_read, problem: :not_a_point }
  if has_commas_inside(content) {
    fail BadLine { number: @lines_read, problem: :commas_inside }
  }

  if not point.is_finite() or point.max_abs_component() * @unit.micrometres > max_coordinate {
    fail BadLine { number: @lines_read, problem: :out_of_range }
  }

  @points.push(point)
}

pub fn Scan.is_short(self) -> Bool { u64(@points.size) < @count }

const separators = ascii_set(" \t,;")

// Returns the first three columns. Further ones, such as intensity and color, are ignored.
//
// A line has just one kind of separator, which is the one after its first word. So "1,5 2,5 3,5",
// with its decimal commas, is refused and isn't read as 1, 5 and 2.
fn split_fields(line: [u8]) -> List<[u8]> {
  after_first_word = line[line.find_in(separators) else line.size..].trim_start()
  var fields = match after_first_word.first() {
    some(';') => line.split(';').list()
    some(',') => line.split(',').list()
    else => line.words().list()
  }

  fields.truncate(3)
  fields
}

// A header names the columns, or gives the count of points, as in a .pts file.
fn is_header(fields: [[u8]]) -> Bool {
  if parse_count(fields) is not none { return true }
  if fields is [east, ..] and east.trim().to_inf_or_nan() is not none { return false }
  not fields.any(field => field.words().any(starts_like_a_number))
}

fn parse_count(fields: [[u8]]) -> u64? {
  [count] = fields else return none
  count.to_u64()
}

fn starts_like_a_number(word: [u8]) -> Bool { word.first() is some('0'..='9' | '+' | '-' | '.') }

fn parse_point(fields: [[u8]]) -> Point? {
  [east, north, up] = fields else return none
  vectors.vec3(try east.trim().to_float(), try north.trim().to_float(), try up.trim().to_float())
}

// Whether the line's first three words are numbers, and some hold a comma, as in "1,5, 2,5, 3,5".
// Splitting that at its commas gives three numbers too, but the wrong ones.
fn has_commas_inside(line: [u8]) -> Bool {
  if not line.has(',') { return false }

  words = line.words().map(word => word.trim_chars(",")).filter(word => not word.is_empty())
  words.size >= 3
    and words[..3].any(word => word.has(','))
    and words[..3].all(is_number_in_any_style)
}

// It may have a decimal comma, or commas between its thousands.
fn is_number_in_any_style(word: [u8]) -> Bool {
  if word.replace(",", ".").to_float() is not none { return true }

  groups = word.cut('.').0.split(',').list()
  groups.size > 1
    and groups[1..].all(group => group.size == 3)
    and word.replace(",", "").to_float() is not none
}
