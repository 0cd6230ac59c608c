// The boxes that crop a scan. They're in the file's coordinates and unit.
import extra/space
import ./coordinates { Point }

// Both ends are included, and an end that's none has no limit.
pub data Range { low: F64? = none, high: F64? = none }

pub data Region { east: Range, north: Range, up: Range }

// Its text is such as "-3:4.5,:,0.2:".
pub Region is FromText {
  misfit = "must be three ranges, east, north and up, each from low to high, such as -3:4.5,:,0.2:"

  fn read(text: Str) -> Region? {
    [east, north, up] = text.split(',').list() else return none
    Region { east: try read_range(east), north: try read_range(north), up: try read_range(up) }
  }
}

pub Region is Shown {
  fn text(self) -> Text { "{range_text(@east)},{range_text(@north)},{range_text(@up)}" }
}

fn read_range(text: Str) -> Range? {
  (low, some(high)) = text.cut(':') else return none
  var range = Range {}
  if not low.is_empty() { range.low = try low.to_float() }
  if not high.is_empty() { range.high = try high.to_float() }
  if range is Range { low: some(from), high: some(to) } and from > to { return none }
  range
}

// The ends have all their digits, so that they're read back exactly.
fn range_text(range: Range) -> Text {
  "{range.low.map(end => "{end}") else ""}:{range.high.map(end => "{end}") else ""}"
}

// Returns the smallest box that holds the points. If there are none, it has no limits.
pub fn Region.around(points: [Point]) -> Region {
  if points.is_empty() {
    return Region { east: Range {}, north: Range {}, up: Range {} }
  }

  space.Bounds { low, high } = space.Bounds.from_points(points)
  Region {
    east: Range { low: low.x, high: high.x },
    north: Range { low: low.y, high: high.y },
    up: Range { low: low.z, high: high.z },
  }
}

pub spec fn Region.includes(self, point: Point) -> Bool {
  is_between(point.x, @east) and is_between(point.y, @north) and is_between(point.z, @up)
}

spec fn is_between(coordinate: F64, range: Range) -> Bool {
  (if range.low is some(low) { low <= coordinate })
    and (if range.high is some(high) { coordinate <= high })
}

pub fn Region.holds(self, point: Point) -> Bool {
  claim result == @includes(point)

  @east.holds(point.x) and @north.holds(point.y) and @up.holds(point.z)
}

fn Range.holds(self, coordinate: F64) -> Bool {
  (@low.map(low => low <= coordinate) else true)
    and (@high.map(high => coordinate <= high) else true)
}
