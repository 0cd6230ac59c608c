import random
import ./every_spot { triangulate_all }

// On so small a lattice, many spots coincide, or share a line or a circle.
type Small = Int where -4 <= it <= 4

// The model works in plain Ints on the lattice, and uses none of the program's geometry.
fn cross(a: Spot, b: Spot, c: Spot) -> Int { (b.x - a.x) * (c.y - a.y) - (b.y - a.y) * (c.x - a.x) }

fn sides(triangle: Triangle) -> List<Edge> {
  Triangle { a, b, c } = triangle
  [Edge { from: a, to: b }, Edge { from: b, to: c }, Edge { from: c, to: a }]
}

fn unshared_sides(triangles: [Triangle]) -> List<Edge> {
  all_sides = triangles.flat_map(sides)
  all_sides.filter(side => not all_sides.has(Edge { from: side.to, to: side.from }))
}

fn has_side_clear_of(spots: [Spot], triangle: Triangle, other: Triangle) -> Bool {
  sides(triangle).any(side => {
    [other.a, other.b, other.c].all(i => cross(spots[side.from], spots[side.to], spots[i]) <= 0)
  })
}

// Compares squared distances from the circumcentre, with everything scaled to stay whole.
fn circle_holds(a: Spot, b: Spot, c: Spot, p: Spot) -> Bool {
  (bx, by, cx, cy) = (b.x - a.x, b.y - a.y, c.x - a.x, c.y - a.y)
  scale = 2 * cross(a, b, c)
  x = cy * (bx * bx + by * by) - by * (cx * cx + cy * cy)
  y = bx * (cx * cx + cy * cy) - cx * (bx * bx + by * by)
  ((p.x - a.x) * scale - x).pow(2) + ((p.y - a.y) * scale - y).pow(2) < x * x + y * y
}

fn expect_delaunay(spots: [Spot], surface: Surface) {
  triangles = surface.mesh.triangles
  for i, triangle in triangles {
    (a, b, c) = (spots[triangle.a], spots[triangle.b], spots[triangle.c])
    expect cross(a, b, c) > 0
    expect not spots.any(spot => circle_holds(a, b, c, spot))
    for other in triangles[..i] {
      expect has_side_clear_of(spots, triangle, other) or has_side_clear_of(spots, other, triangle)
    }
  }

  // The rim is the unshared sides, and has no spot outside it, so the triangles leave no gap.
  expect surface.rim == unshared_sides(triangles)
  expect surface.rim.all(
    edge => spots.all(spot => cross(spots[edge.from], spots[edge.to], spot) >= 0)
  )

  has_area = spots.any(b => spots.any(c => cross(spots[0], b, c) != 0))
  for i, spot in spots {
    outermost = spots.find_where(other => {
      other.x == spot.x
        and other.y == spot.y
        and spots.all(rival => rival.x != spot.x or rival.y != spot.y or rival.depth <= other.depth)
    })

    expect triangles.any(triangle => triangle.has_corner(i)) == (has_area and outermost == i)
  }
}

fn scaled(spots: [Spot], scale: Int) -> List<Spot> {
  spots.map(spot => Spot { ..spot, x: spot.x * scale, y: spot.y * scale })
}

test "lattice spots get a Delaunay triangulation, at any scale" (
  places: List<(Small, Small, Small)>,
) {
  spots = places.map(((x, y, depth)) => Spot { x, y, depth })
  expect_delaunay(spots, triangulate_all(scaled(spots, each(1, 300_000_000, 80_000_000_000_000))))
}

test "a hundred scattered spots get a Delaunay triangulation" {
  var rng = random.new(each(0..10))
  spots = List.filled_by(100, _ => Spot { x: rng.below(1_000), y: rng.below(1_000) })
  expect_delaunay(spots, triangulate_all(spots))
}

test "a regular grid has two triangles in each cell" {
  (columns, rows) = each((60, 60), (2, 500), (500, 2))
  surface =
    triangulate_all(List.filled_by(columns * rows, i => Spot { x: i % columns, y: i / columns }))
  expect surface.mesh.triangles.size == 2 * (columns - 1) * (rows - 1)
  expect surface.rim.size == 2 * (columns - 1) + 2 * (rows - 1)
}

test "the Hilbert curve steps from each cell to a neighbor" {
  cells = List.filled_by(64, i => (i % 8, i / 8)).sorted_by(((x, y)) => hilbert_index(x, y))
  for i in 1..64 {
    expect (cells[i].0 - cells[i - 1].0).abs() + (cells[i].1 - cells[i - 1].1).abs() == 1
  }
}

test "a gap limit leaves out just the long triangles, and the rim follows" (
  places: List<(Small, Small)>,
) {
  spots = places.map(((x, y)) => Spot { x, y })
  gap = each(2, 3, 5)
  surface = triangulate_all(spots, gap)
  expect surface.mesh.triangles == triangulate_all(spots).mesh.triangles.filter(triangle => {
    sides(triangle).all(side => {
      (spots[side.to].x - spots[side.from].x).pow(2)
          + (spots[side.to].y - spots[side.from].y).pow(2)
        <= gap * gap
    })
  })

  expect surface.rim == unshared_sides(surface.mesh.triangles)
  expect surface.left_out
    == triangulate_all(spots).mesh.triangles.filter(t => not surface.mesh.triangles.has(t))
}

// On a lattice, the order of insertion settles many ties, so a far spot mustn't change that either.
test "spots that aren't chosen have no effect" (places: List<(Small, Small, Small, Bool)>) {
  spots = places.map(((x, y, depth, _)) => Spot { x, y, depth }) + [Spot { x: 1 << 48, y: 0 }]
  chosen = List.filled_by(places.size, i => Int(i)).filter(i => places[i].3)
  gap = each(none, 3)

  (among, alone) =
    (triangulate(spots, chosen, gap), triangulate_all(chosen.map(i => spots[i]), gap))
  expect among.mesh.triangles
    == alone.mesh.triangles.map(t => Triangle { a: chosen[t.a], b: chosen[t.b], c: chosen[t.c] })
  expect among.rim == alone.rim.map(edge => Edge { from: chosen[edge.from], to: chosen[edge.to] })
}
