import random
import ./delaunay { Surface }
import ./every_spot { triangulate_all }
import ./holes { Patches }
import ./levels
import ./outlines { Outliner }

data Outlined { level: Micrometres, lines: List<Line>, outline: List<Line> }

fn traced(surface: Surface, levels: [Micrometres]) -> List<Outlined> {
  traced_with(Outliner.new(surface.mesh.spots, surface.rim, [], levels), surface.mesh, levels)
}

fn traced_with(take outliner: Outliner, mesh: Mesh, levels: [Micrometres]) -> List<Outlined> {
  var found = List<Outlined>()
  trace(mesh, levels, contour => {
    outline = outliner.outline(contour)
    found.push(Outlined { level: contour.level, lines: contour.lines, outline })
  })

  found
}

fn area_inside(lines: [Line]) -> F64 {
  var area = 0.0
  for line in lines {
    for i in 1..line.size { area += line[i - 1].cross(line[i]) / 2.0 }
  }

  area
}

fn square(depths: [Int; 4]) -> List<Spot> {
  corners = [(-8, -8), (8, -8), (8, 8), (-8, 8)]
  List.filled_by(4, i => Spot { x: corners[i].0, y: corners[i].1, depth: depths[i] })
}

test "a bulge is ringed counterclockwise, and a hollow clockwise" {
  sign = each(1, -1)
  surface = triangulate_all(square([0; 4]) + [Spot { x: 0, y: 0, depth: 8 * sign }])
  contour = traced(surface, [6 * sign])[0]
  expect contour.lines.size == 1 and contour.lines[0].size == 5
  expect area_inside(contour.lines) == 16.0 * F64(sign)
  expect area_inside(contour.outline) == if sign == 1 { 16.0 } else { 240.0 }
}

test "a slope has one open line, from rim to rim" {
  contour = traced(triangulate_all(square([0, 8, 8, 0])), [4])[0]
  expect contour.lines == [[vec2(0.0, 8.0), vec2(0.0, 0.0), vec2(0.0, -8.0)]]
}

test "a flat face, or a summit that only touches a level, has no line" {
  surface = triangulate_all(square([0; 4]) + [Spot { x: 0, y: 0, depth: each(0, 8) }])
  expect traced(surface, [0, 8]).all(contour => contour.lines.is_empty())
}

// With so few depths, many corners, sides and whole triangles are exactly at a level.
type Small = Int where -4 <= it <= 4

// Whether some triangle holds the position, and has that depth there.
fn has_depth(surface: Surface, at: Position, depth: Int) -> Bool {
  surface.mesh.triangles.any(triangle => {
    var total = 0.0, weighted = 0.0
    for side in 0..3 {
      Triangle { a, b, c } = triangle.from_side(side)
      spots = surface.mesh.spots
      weight = (on_plane(spots[b]) - at).cross(on_plane(spots[c]) - at)
      if weight < -1e-9 { return false }
      total += weight
      weighted += weight * F64(spots[a].depth)
    }

    (weighted / total).is_near(F64(depth), 1e-9)
  })
}

// How far from the tip the side to `other` reaches the level.
fn toward_level(tip: Spot, other: Spot, level: Int) -> Position {
  (on_plane(other) - on_plane(tip)) * (F64(level - tip.depth) / F64(other.depth - tip.depth))
}

// The area and the contour's length in one triangle, from its similar corner triangles.
fn model(corners: [Spot], level: Int) -> (F64, F64) {
  [low, middle, high] = corners.sorted_by(spot => spot.depth) else panic("there are three")
  whole = (on_plane(middle) - on_plane(low)).cross(on_plane(high) - on_plane(low)).abs() / 2.0
  if level <= low.depth { return (whole, 0.0) }
  if level > high.depth { return (0.0, 0.0) }

  (tip, base) = if level > middle.depth { (high, low) } else { (low, high) }
  (u, v) = (toward_level(tip, middle, level), toward_level(tip, base, level))
  cut = u.cross(v).abs() / 2.0
  (if level > middle.depth { cut } else { whole - cut }, (u - v).length())
}

fn expect_true_contours(surface: Surface, interval: levels.Interval) {
  spots = surface.mesh.spots
  for contour in traced(surface, levels.between(-4, 4, interval)) {
    var length = 0.0
    for line in contour.lines {
      for i in 1..line.size {
        expect has_depth(surface, line[i - 1].mix(line[i], 0.3), contour.level)
        length += (line[i] - line[i - 1]).length()
      }
    }

    parts =
      surface.mesh.triangles.map(t => model([spots[t.a], spots[t.b], spots[t.c]], contour.level))
    expect length.is_near(parts.sum(part => part.1), 1e-9)
    expect area_inside(contour.outline).is_near(parts.sum(part => part.0), 1e-9)
    expect contour.outline.all(line => line.first() == line.last())
  }
}

test "contours run where the rock is at their depth, and all the way" (
  places: List<(Small, Small, Small)>,
) {
  surface = triangulate_all(places.map(((x, y, depth)) => Spot { x, y, depth }))
  expect_true_contours(surface, each(1, 3))
}

test "contours are true on a mesh with holes, islands and triangles that touch at a corner" {
  var rng = random.new(each(0..20))
  spots =
    List.filled_by(70, _ => Spot { x: rng.below(12), y: rng.below(12), depth: rng.between(-4, 4) })
  expect_true_contours(triangulate_all(spots, each(2, 3)), 1)
}

test "patches change no contour, and its outline takes in just what's above it on them too" {
  var rng = random.new(each(0..20))
  spots =
    List.filled_by(70, _ => Spot { x: rng.below(12), y: rng.below(12), depth: rng.between(-4, 4) })
  surface = triangulate_all(spots, each(2, 3))
  (patched, depths) = (Patches.over(surface), levels.between(-4, 4, 1))
  outliner = Outliner.new(patched.spots, patched.rim, patched.triangles, depths)
  for contour in traced_with(outliner, surface.mesh, depths) {
    unpatched = traced(surface, depths)[contour.level + 4]
    on_patches = patched.triangles.sum(t => {
      model([t.a, t.b, t.c].map(corner => patched.spots[corner]), contour.level).0
    })

    expect contour.lines == unpatched.lines
    expect area_inside(contour.outline).is_near(area_inside(unpatched.outline) + on_patches, 1e-9)
    expect contour.outline.all(line => line.first() == line.last())
  }
}
