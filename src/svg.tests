import random
import vectors { vec2, vec3 }
import ./every_spot { triangulate_all }
import ./grid { Spot }
import ./plane { Plane }
import ./printed_map { after, attribute, read_map }

fn draw(surface: Surface, relief: Relief) -> Text {
  plane = Plane { centre: vec3(0.0, 10.0, 0.0), normal: vec3(0.0, -1.0, 0.0) }
  var map = List<u8>()
  write(
    "face.xyz",
    Selection.new(surface.mesh.spots.size, false),
    Face { plane, evidence: :given_bearing },
    surface,
    relief,
    bytes => map.extend(bytes),
  )

  map.into_text() else panic("a map is text")
}

fn draw_at(surface: Surface, interval: Interval) -> Text {
  draw(surface, Relief.of(surface, interval))
}

// A wavy rock that's 20 mm square and about 2 mm deep, with a spot every millimetre or so.
fn scattered(seed: Int) -> List<Spot> {
  var rng = random.new(seed)
  List.filled_by(400, _ => {
    (x, y) = (rng.below(20_000), rng.below(20_000))
    depth = 1_000.0 * (F64(x) / 4_000.0).sin() * (F64(y) / 6_000.0).cos()
    Spot { x, y, depth: grid.nearest(depth) }
  })
}

// Spots that no triangle uses are moved far in front of the rock or behind it.
fn with_dust(spots: [Spot], max_gap: Int) -> Surface {
  triangles = triangulate_all(spots, max_gap).mesh.triangles
  var dusty = copy spots
  for i, edit spot in dusty {
    if not triangles.any(triangle => triangle.has_corner(i)) {
      spot.depth = (i % 2 * 2 - 1) * 9_000
    }
  }

  triangulate_all(dusty, max_gap)
}

// From islands, through one branching hole, to many small holes and then a few.
type Gap = Int where 1_000 <= it <= 3_000

test "at any interval, holes add no more to a map than three drawings of their rims" (
  seed: u32,
  gap: Gap,
) {
  (spots, interval) = (scattered(seed), each(700, 100, 20))
  map = draw_at(with_dust(spots, gap), interval)
  rim = attribute(after(map.replace("'", "\""), `id="rim"`), "d")
  expect map.size <= draw_at(triangulate_all(spots), interval).size + 3 * rim.size
}

test "rock has the tint of its depth, and holes are blank" (seed: u32, gap: Gap) {
  surface = with_dust(scattered(seed), gap)
  relief = Relief.of(surface, each(700, 100))
  map = read_map(draw(surface, relief))
  sheet = Sheet.around(rim_lines(surface.mesh.spots, surface.rim))

  // Each triangle is looked at in its middle, whether or not the gap limit left it out.
  for triangle in triangulate_all(surface.mesh.spots).mesh.triangles {
    corners = [triangle.a, triangle.b, triangle.c].map(corner => surface.mesh.spots[corner])
    [a, b, c] = corners.map(spot => sheet.place(vec2(F64(spot.x), F64(spot.y)))) else panic("three")
    depth = F64(corners.sum(spot => spot.depth)) / 3.0

    // The file's hundredths of a pixel can't settle a sliver, or a place that's on a contour.
    is_sliver = (b - a).cross(c - a).abs() < 0.2 * ((b - a).length() + (c - a).length())
    if is_sliver or relief.levels.any(level => depth.is_near(F64(level), 1.0)) { continue }

    bottom = relief.levels.last_where(level => F64(level) < depth) else relief.low
    expect map.color_at((a + b + c) / 3.0)
      == if surface.mesh.triangles.has(triangle) { relief.band_color(bottom) } else { "white" }
  }
}
