// Where things go on the page. Page positions are in pixels, with y downward.
import vectors { vec2 }
import ./contours { Line, Position }

pub const margin = 50.0
const header_height = 120.0
const footer_height = 130.0
const largest_map = vec2(1000.0, 900.0)

// The headings and the key need this much, however narrow the map is.
const least_width = 800.0

// `scale` is in pixels per micrometre, and `top_left` is the map's corner in the flattened frame.
pub data Sheet {
  size: Position,
  map_at: Position,
  map_size: Position,
  scale: F64,
  top_left: Position,
}

pub fn Sheet.around(rim: [Line]) -> Sheet {
  require rim.size > 0

  var low = rim[0][0], high = rim[0][0]
  for line in rim {
    for position in line { (low, high) = (low.min(position), high.max(position)) }
  }

  extent = high - low
  scale = min(largest_map.x / extent.x, largest_map.y / extent.y)
  map_size = extent * scale
  width = max(map_size.x, least_width).round() + 2.0 * margin
  Sheet {
    size: vec2(width, map_size.y.round() + header_height + footer_height),
    map_at: vec2((width - map_size.x) / 2.0, header_height),
    map_size,
    scale,
    top_left: vec2(low.x, high.y),
  }
}

pub fn Sheet.place(self, position: Position) -> Position {
  @map_at + vec2(position.x - @top_left.x, @top_left.y - position.y) * @scale
}

// Whether a label at this page position would be clear of the map's edges.
pub fn Sheet.is_well_inside(self, at: Position) -> Bool {
  room = (at - @map_at).min(@map_at + @map_size - at)
  min(room.x, room.y) >= 16.0
}

// A clockwise path that's a little outside the map, and clear of everything else on the page.
pub fn Sheet.border_path(self) -> Text {
  (near, far) = (@map_at - vec2(8.0, 8.0), @map_at + @map_size + vec2(8.0, 8.0))
  (left, top, right, bottom) = (pixels(near.x), pixels(near.y), pixels(far.x), pixels(far.y))
  "M{left},{top} {right},{top} {right},{bottom} {left},{bottom}Z"
}

// The top of the scale bar and the key.
pub fn Sheet.footer_y(self) -> F64 { @size.y - 70.0 }

// Returns the lines as an SVG path's data.
pub fn Sheet.path(self, lines: [Line]) -> Text {
  var path = ""
  for line in lines {
    is_closed = line.first() == line.last()
    for i, position in line[..if is_closed { line.size - 1 } else { line.size }] {
      at = @place(position)
      path.add("{if i == 0 { "M" } else { " " }}{pixels(at.x)},{pixels(at.y)}")
    }

    if is_closed { path.add("Z") }
  }

  path
}

pub fn pixels(length: F64) -> Text { "{length.round_to(2)}" }

// Returns the largest number that's 1, 2 or 5 times a power of ten, and isn't over `limit`. For a
// limit below 1, it's 1.
pub fn round_number_within(limit: F64) -> Int {
  var power = 1
  while F64(power) * 10.0 <= limit { power *= 10 }
  [5 * power, 2 * power].first_where(number => F64(number) <= limit) else power
}

expect [0.3, 1.0, 4.9, 5.0, 99.0, 100.0, 2e14].map(round_number_within)
  == [1, 1, 2, 5, 50, 100, 200_000_000_000_000]

test "a map is upright, centred, and has one scale both ways" {
  triangle: Line = [vec2(-10.0, 0.0), vec2(10.0, 0.0), vec2(10.0, 90.0), vec2(-10.0, 0.0)]
  sheet = Sheet.around([triangle])
  expect sheet.size == vec2(900.0, 1150.0)
  expect sheet.path([triangle, copy triangle[1..3]])
    == "M350,1020 550,1020 550,120ZM550,1020 550,120"
}
