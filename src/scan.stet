// Reads a point file, which has east, north and up on each line.
import vectors
import ./columns { Row, split_row }
import ./coordinates { Point, Unit }
import ./empty_cells
import ./header

// The largest coordinate, in micrometres. It's 100,000 km, which covers every map grid. Much beyond
// it, an F64 can no longer hold a position to the micrometre.
const max_coordinate = 1e14

pub type Problem = not_a_point | commas_inside | out_of_range | wrong_header(header.Mismatch)

fn Problem.message(self) -> Text {
  match self {
    :not_a_point => "expected three numbers: east, north and up"
    :commas_inside =>
      "a number seems to have a comma in it: write 1234.5, and not 1234,5 or 1,234.5"
    :out_of_range => "a coordinate must be a finite number within 100,000 km of the origin"
    :wrong_header(mismatch) => mismatch.message()
  }
}

pub data BadLine { number: Int, problem: Problem }

pub fn BadLine.message(self) -> Text { "line {@number}: {@problem.message()}" }

// The file has fewer points than its header's count. `last_line` is there if it ends in a bad line.
pub data CutShort { count: u64, found: Int, last_line: BadLine? }

pub fn CutShort.message(self) -> Text {
  last_line = @last_line.map(bad => "{bad.message()}; ") else ""
  (count, found) = ("{@count}".with_commas(), @found.with_noun("point", "points"))
  "{last_line}the file seems cut short: its header's count is {count}, but it has {found}"
}

// The points are in the file's order and in its unit. `count` is how many its header promises.
pub type Scan {
  pub readonly unit: Unit,
  pub readonly points: List<Point> = [],
  pub readonly count: u64 = 0,
}

fn Scan.is_short(self) -> Bool { u64(@points.size) < @count }

// Takes a file a line at a time.
pub type Reader {
  scan: Scan,
  watch: empty_cells.Watch,
  lines_read: Int = 0,
  has_header: Bool = false,

  // A cut usually breaks a line, so in a file that's short so far, a bad line waits for the next.
  broken: BadLine? = none,
}

pub fn Reader.new(unit: Unit) -> Reader {
  Reader { scan: Scan { unit }, watch: empty_cells.Watch.new() }
}

pub fn Reader.add_line(edit self, line: [u8]) {
  if @broken is some(bad) { fail bad }

  @lines_read += 1
  row = split_row(line) else return
  @add_row(row) catch problem {
    bad = BadLine { number: @lines_read, problem }
    if not @scan.is_short() { fail bad }
    @broken = bad
  }
}

// It's inline for speed, since it runs for every line.
inline fn Reader.add_row(edit self, row: Row) {
  @watch.see_row(row)
  if @scan.points.is_empty() and not @has_header and header.is_header(row) {
    @scan.count = header.judge(row, @scan.unit) catch e { fail Problem.wrong_header(e) }
    @has_header = true
  } else {
    @scan.points.push(read_point(row, @scan.unit))
    @watch.see_point(row, @lines_read)
  }
}

pub fn Reader.finish(take self) -> Scan {
  claim if succeeds { result.points.size >= result.count }

  if @watch.misread_line() is some(number) { fail BadLine { number, problem: :not_a_point } }
  if @scan.is_short() {
    fail CutShort { count: @scan.count, found: @scan.points.size, last_line: @broken }
  }

  take @scan
}

fn read_point(row: Row, unit: Unit) -> Point {
  point = parse_point(row.fields) else fail Problem.not_a_point
  if has_commas_inside(row.line) { fail Problem.commas_inside }
  if not point.is_finite() or point.max_abs_component() * unit.micrometres > max_coordinate {
    fail Problem.out_of_range
  }

  point
}

fn parse_point(fields: [[u8]]) -> Point? {
  [east, north, up] = fields else return none
  vectors.vec3(try east.trim().to_float(), try north.trim().to_float(), try up.trim().to_float())
}

// Whether the line's first three words are numbers, and some hold a comma, as in "1,5, 2,5, 3,5".
// Splitting that at its commas gives three numbers too, but the wrong ones.
fn has_commas_inside(line: [u8]) -> Bool {
  if not line.has(',') { return false }

  words = line.words().map(word => word.trim_chars(",")).filter(word => not word.is_empty())
  words.size >= 3
    and words[..3].any(word => word.has(','))
    and words[..3].all(is_number_in_any_style)
}

// It may have a decimal comma, or commas between its thousands.
fn is_number_in_any_style(word: [u8]) -> Bool {
  if word.replace(",", ".").to_float() is not none { return true }

  groups = word.cut('.').0.split(',').list()
  groups.size > 1
    and groups[1..].all(group => group.size == 3)
    and word.replace(",", "").to_float() is not none
}
