// Triangles in the flattened frame. A draft starts as one huge triangle, the scaffold, and changes
// only by splits and flips, which cut up the same ground in another way. So no two triangles ever
// overlap, whichever splits and flips the caller chooses.
part proofs/mesh

import ./grid { Micrometres, Spot, longest_side_squared, turn }

// The corners run counterclockwise. They're indexes of spots, or -3 to -1 for the scaffold's.
pub data Triangle { a: Int, b: Int, c: Int }

// Returns the same triangle, renamed so that the given side (0 is ab, 1 is bc, 2 is ca) is ab.
pub fn Triangle.from_side(self, side: Int) -> Triangle {
  match side {
    0 => self
    1 => Triangle { a: @b, b: @c, c: @a }
    else => Triangle { a: @c, b: @a, c: @b }
  }
}

pub fn Triangle.has_corner(self, corner: Int) -> Bool {
  corner == @a or corner == @b or corner == @c
}

pub fn Triangle.is_on_scaffold(self) -> Bool { @a < 0 or @b < 0 or @c < 0 }

// This is thousands of times as far out as any spot that a point file can give.
const far = 1 << 61

fn position(spots: [Spot], corner: Int) -> Spot {
  match corner {
    -3 => Spot { x: -far, y: -far }
    -2 => Spot { x: far, y: -far }
    -1 => Spot { x: 0, y: far }
    else => spots[corner]
  }
}

fn turn_of(spots: [Spot], a: Int, b: Int, c: Int) -> i128 {
  turn(position(spots, a), position(spots, b), position(spots, c))
}

pub type Draft { pub readonly spots: List<Spot>, pub readonly triangles: List<Triangle> }
  claim every triangle in @triangles { is_sound(@spots, triangle) }
  claim every place: Place {
    if place.per > 0 { layers(@spots, @triangles, place) <= 1 }
  }

// Whether every corner is one of these spots, or the scaffold's.
pub spec fn uses_only(triangles: [Triangle], chosen: [Int]) -> Bool {
  every t in triangles {
    (t.a < 0 or chosen.has(t.a)) and (t.b < 0 or chosen.has(t.b)) and (t.c < 0 or chosen.has(t.c))
  }
}

pub fn Draft.new(take spots: List<Spot>) -> Draft {
  claim result.spots == old spots

  Draft { spots, triangles: [Triangle { a: -3, b: -2, c: -1 }] }
}

pub fn Draft.position(self, corner: Int) -> Spot { position(@spots, corner) }

// Cuts abc into pab, which takes its place, and pbc and pca, which go at the end. If p is on a
// side, one of them has no area until that side is flipped.
pub fn Draft.split(edit self, at: Int, p: Int) {
  require 0 <= at < @triangles.size and 0 <= p < @spots.size
  require not @triangles[at].has_corner(p)
  require turn_of(@spots, p, @triangles[at].a, @triangles[at].b) >= 0
  require turn_of(@spots, p, @triangles[at].b, @triangles[at].c) >= 0
  require turn_of(@spots, p, @triangles[at].c, @triangles[at].a) >= 0

  Triangle { a, b, c } = @triangles[at]
  spec before = @triangles
  @triangles[at] = Triangle { a: p, b: a, c: b }
  @triangles.push(Triangle { a: p, b, c })
  @triangles.push(Triangle { a: p, b: c, c: a })
  prove every place: Place {
    layers(@spots, @triangles, place) == layers(@spots, before, place)
  }
}

// Turns abc and its neighbor cbd into abd and adc. `side` is the neighbor's side cb.
pub fn Draft.flip(edit self, at: Int, neighbor: Int, side: Int) {
  require 0 <= at < @triangles.size and 0 <= neighbor < @triangles.size

  Triangle { a, b, c } = @triangles[at]
  other = @triangles[neighbor].from_side(side)
  d = other.c
  if other.a != c or other.b != b { panic("flipped triangles share a side") }
  if turn_of(@spots, a, b, d) <= 0 or turn_of(@spots, a, d, c) <= 0 {
    panic("flipped triangles make a convex shape")
  }

  spec before = @triangles
  @triangles[at] = Triangle { a, b, c: d }
  @triangles[neighbor] = Triangle { a, b: d, c }
  prove every place: Place {
    layers(@spots, @triangles, place) == layers(@spots, before, place)
  }
}

// Finished triangles, whose corners are all spots. Some spots may be left unused.
pub type Mesh { pub readonly spots: List<Spot>, pub readonly triangles: List<Triangle> }
  // Every triangle has three different corners, and each is one of the spots.
  claim every t in @triangles { t.a != t.b and t.b != t.c and t.c != t.a }
  claim every t in @triangles {
    0 <= t.a < @spots.size and 0 <= t.b < @spots.size and 0 <= t.c < @spots.size
  }

  // Every triangle has some area, and its corners run counterclockwise.
  claim every t in @triangles { area(@spots[t.a], @spots[t.b], @spots[t.c]) > 0 }

  // No two triangles overlap.
  claim every place: Place {
    every i, first in @triangles {
      every j, second in @triangles {
        if is_inside(@spots, first, place) and is_inside(@spots, second, place) { i == j }
      }
    }
  }

// Twice the area, which is negative if the corners run clockwise.
spec fn area(a: Spot, b: Spot, c: Spot) -> Int {
  (b.x - a.x) * (c.y - a.y) - (b.y - a.y) * (c.x - a.x)
}

// The position (x / per, y / per). Its numbers have no limit, so any overlap, however thin, has
// one.
spec data Place { x: Int, y: Int, per: Int }

// This is positive if the place is to the left of the line from a to b.
spec fn side_of(a: Spot, b: Spot, place: Place) -> Int {
  opaque
  (b.x - a.x) * (place.y - a.y * place.per) - (b.y - a.y) * (place.x - a.x * place.per)
}

// Whether the place is strictly inside the triangle, whichever way round its corners run.
spec fn is_inside(spots: [Spot], triangle: Triangle, place: Place) -> Bool {
  (a, b, c) =
    (corner_at(spots, triangle.a), corner_at(spots, triangle.b), corner_at(spots, triangle.c))
  (ab, bc, ca) = (side_of(a, b, place), side_of(b, c, place), side_of(c, a, place))
  place.per > 0 and ((ab > 0 and bc > 0 and ca > 0) or (ab < 0 and bc < 0 and ca < 0))
}

pub fn Mesh.vertex_count(self) -> Int {
  var is_used = List.filled(@spots.size, false)
  for triangle in @triangles {
    for corner in [triangle.a, triangle.b, triangle.c] { is_used[corner] = true }
  }

  is_used.count(used => used)
}

// Whether no vertex is outside this range of depths, and some vertex is at each end of it.
pub spec fn Mesh.has_depth_range(self, low: Int, high: Int) -> Bool {
  (every t in @triangles { is_within_depths(@spots, t, low, high) })
    and (any t in @triangles { has_corner_at_depth(@spots, t, low) })
    and (any t in @triangles { has_corner_at_depth(@spots, t, high) })
}

spec fn is_within_depths(spots: [Spot], t: Triangle, low: Int, high: Int) -> Bool {
  low <= spots[t.a].depth <= high
    and low <= spots[t.b].depth <= high
    and low <= spots[t.c].depth <= high
}

spec fn has_corner_at_depth(spots: [Spot], t: Triangle, depth: Int) -> Bool {
  spots[t.a].depth == depth or spots[t.b].depth == depth or spots[t.c].depth == depth
}

// Returns the least and the greatest depth of any vertex.
pub fn Mesh.depth_range(self) -> (Micrometres, Micrometres) {
  require @triangles.size > 0
  claim @has_depth_range(result.0, result.1)

  var low = @spots[@triangles[0].a].depth, high = low
  for triangle in @triangles {
    for corner in [triangle.a, triangle.b, triangle.c] {
      (low, high) = (min(low, @spots[corner].depth), max(high, @spots[corner].depth))
    }
  }

  (low, high)
}

// Takes the scaffold away, along with any triangles that have a side longer than `max_gap`.
pub fn Draft.finish(take self, max_gap: Int?) -> Mesh {
  claim result.spots == old @spots
  claim every t in result.triangles { (old @triangles).has(t) }

  triangles = @triangles.filter(triangle => belongs_in_mesh(@spots, triangle, max_gap))
  if triangles.any(t => turn(@spots[t.a], @spots[t.b], @spots[t.c]) == 0) {
    panic("a side that a split lands on is always flipped")
  }

  prove every place: Place {
    every i, first in triangles {
      every j, second in triangles {
        if is_inside(@spots, first, place) and is_inside(@spots, second, place) { i == j }
      }
    }
  } by {
    if place.per > 0 {
      fewer_layers(
        @spots,
        @triangles,
        triangle => belongs_in_mesh(@spots, triangle, max_gap),
        place,
      )
      one_layer(@spots, triangles, i, j, place)
    }
  }

  Mesh { spots: take @spots, triangles }
}

// Whether the triangle is off the scaffold, and within the gap limit.
pub fn belongs_in_mesh(spots: [Spot], triangle: Triangle, max_gap: Int?) -> Bool {
  if triangle.is_on_scaffold() { return false }

  gap = max_gap else return true
  longest_side_squared(spots[triangle.a], spots[triangle.b], spots[triangle.c]) <= i128(gap) * gap
}

test "a split and a flip cut up a triangle" {
  var draft = Draft.new([Spot { x: 0, y: 0 }, Spot { x: 0, y: -9 }, Spot { x: 1, y: -5 }])
  draft.split(0, 0)
  draft.split(0, 1)
  draft.split(4, 2)
  expect draft.triangles.size == 7
  expect draft.finish(each(none, 9)).triangles == [Triangle { a: 2, b: 0, c: 1 }]
  expect draft.finish(8).triangles.is_empty()

  draft.flip(6, 0, 0)
  expect draft.triangles[6] == Triangle { a: 2, b: 0, c: -3 }
  expect draft.triangles[0] == Triangle { a: 2, b: -3, c: 1 }
}
