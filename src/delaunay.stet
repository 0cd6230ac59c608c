// Builds the Delaunay triangulation, whose triangles are as plump as the spots allow. It adds one
// spot at a time, and flips sides until no triangle's circle has a spot inside it.
import splitmix
import ./grid { Spot, is_in_circle, turn }
import ./mesh { Draft, Mesh, Triangle, belongs_in_mesh, uses_only }

// A side that has a triangle only on its left.
pub data Edge { from: Int, to: Int }

// The rim goes around the triangles, and around any holes among them. `left_out` has the triangles
// that were too long for the gap limit.
pub data Surface { mesh: Mesh, rim: List<Edge>, left_out: List<Triangle> }

// `chosen` has the indexes of the spots to use, and the others have no effect on the triangles.
// Of several spots with the same x and y, only the outermost is used. Triangles with a side
// longer than `max_gap` micrometres are left out, since they span sky or rock that wasn't scanned.
pub fn triangulate(take spots: List<Spot>, chosen: [Int], max_gap: Int? = none) -> Surface {
  claim result.mesh.spots == old spots
  claim uses_only(result.mesh.triangles, chosen)

  order = insertion_order(spots, chosen)
  var builder = Builder { draft: Draft.new(spots), twins: [no_twin, no_twin, no_twin] }
  var recent = 0
  for spot in order {
    recent = builder.locate(spot, recent)
    builder.insert(spot, recent)
  }

  in_mesh =
    builder.draft.triangles.map(triangle => belongs_in_mesh(builder.draft.spots, triangle, max_gap))
  (rim, left_out) = (builder.rim(in_mesh), builder.left_out(in_mesh))
  Surface { mesh: builder.draft.finish(max_gap), rim, left_out }
}

// The sides of triangle t are numbered 3t, 3t + 1 and 3t + 2. A side's twin is the same line, as a
// side of the neighboring triangle.
type Builder { draft: Draft, twins: List<Int>, to_check: List<Int> = [] }

const no_twin = -1

// Walks from the triangle `start` to one that holds the spot. In a Delaunay triangulation, such a
// walk never goes in a circle.
fn Builder.locate(self, spot: Int, start: Int) -> Int {
  p = @draft.spots[spot]
  var at = start
  loop {
    (a, b, c) = @corners(@draft.triangles[at])
    exit = side_toward(p, a, b, c) else return at
    twin = @twins[3 * at + exit]
    if twin == no_twin { panic("every spot is inside the scaffold") }
    at = twin / 3
  }
}

// Returns a side of abc that p lies beyond.
fn side_toward(p: Spot, a: Spot, b: Spot, c: Spot) -> Int? {
  if turn(a, b, p) < 0 { return 0 }
  if turn(b, c, p) < 0 { return 1 }
  if turn(c, a, p) < 0 { return 2 }
  none
}

fn Builder.corners(self, triangle: Triangle) -> (Spot, Spot, Spot) {
  (@draft.position(triangle.a), @draft.position(triangle.b), @draft.position(triangle.c))
}

fn Builder.insert(edit self, spot: Int, at: Int) {
  claim every chosen: List<Int> {
    if uses_only(old @draft.triangles, chosen) and chosen.has(spot) {
      uses_only(@draft.triangles, chosen)
    }
  }

  p = @draft.spots[spot]
  (a, b, c) = @corners(@draft.triangles[at])
  if p.is_over(a) or p.is_over(b) or p.is_over(c) { return }

  parts = [at, @draft.triangles.size, @draft.triangles.size + 1]
  outer = [@twins[3 * at], @twins[3 * at + 1], @twins[3 * at + 2]]
  @draft.split(at, spot)
  @twins.grow_by(6, no_twin)
  for i, part in parts {
    @join(3 * part + 1, outer[i])
    @join(3 * part + 2, 3 * parts[(i + 1) % 3])
    @to_check.push(part)
  }

  while @to_check.pop() is some(part) { @flip_if_needed(part) }
}

// The new spot is this triangle's corner a, so only the opposite side can need a flip.
fn Builder.flip_if_needed(edit self, at: Int) {
  claim every chosen: List<Int> {
    if uses_only(old @draft.triangles, chosen) { uses_only(@draft.triangles, chosen) }
  }

  twin = @twins[3 * at + 1]
  if twin == no_twin { return }

  (neighbor, side) = (twin / 3, twin % 3)
  (c, b, d) = @corners(@draft.triangles[neighbor].from_side(side))
  if not is_in_circle(c, b, d, @draft.position(@draft.triangles[at].a)) { return }

  beyond_bd = @twins[3 * neighbor + (side + 1) % 3]
  beyond_dc = @twins[3 * neighbor + (side + 2) % 3]
  beyond_ca = @twins[3 * at + 2]
  @draft.flip(at, neighbor, side)
  @join(3 * at + 1, beyond_bd)
  @join(3 * at + 2, 3 * neighbor)
  @join(3 * neighbor + 1, beyond_dc)
  @join(3 * neighbor + 2, beyond_ca)
  @to_check.push(at)
  @to_check.push(neighbor)
}

fn Builder.join(edit self, side: Int, twin: Int) {
  @twins[side] = twin
  if twin != no_twin { @twins[twin] = side }
}

fn Builder.rim(self, in_mesh: [Bool]) -> List<Edge> {
  var rim = List<Edge>()
  for side, twin in @twins {
    if in_mesh[side / 3] and not in_mesh[twin / 3] {
      triangle = @draft.triangles[side / 3].from_side(side % 3)
      rim.push(Edge { from: triangle.a, to: triangle.b })
    }
  }

  rim
}

fn Builder.left_out(self, in_mesh: [Bool]) -> List<Triangle> {
  var triangles = List<Triangle>()
  for at, triangle in @draft.triangles {
    if not in_mesh[at] and not triangle.is_on_scaffold() { triangles.push(triangle) }
  }

  triangles
}

// Spots go in by rounds, each a random sample that's larger than the last, which keeps flips few
// even on a scanner's regular grid. A round follows a Hilbert curve, which keeps walks short.
// Spots with the same x and y have the same rank, so the outermost stays first.
fn insertion_order(spots: [Spot], chosen: [Int]) -> List<Int> {
  claim every i in result { chosen.has(i) }

  var reach = 0
  for i in chosen { reach = max(reach, max(spots[i].x.abs(), spots[i].y.abs())) }
  cell = 2 * reach / (1 << curve_bits) + 1

  var ranks = List.filled(spots.size, 0)
  for i in chosen {
    along = hilbert_index((spots[i].x + reach) / cell, (spots[i].y + reach) / cell)
    ranks[i] = along - rounds_early(spots[i]) * (1 << (2 * curve_bits))
  }

  var order = copy chosen
  order.sort_by_int(i => -spots[i].depth)
  order.sort_by_int(i => ranks[i])
  order
}

const curve_bits = 28

// Each round is about an eighth the size of the next.
fn rounds_early(spot: Spot) -> Int {
  Int(splitmix.mix(splitmix.mix(u64.wrap(spot.x)) ^ u64.wrap(spot.y)).trailing_zeros()) / 3
}

fn hilbert_index(column: Int, row: Int) -> Int {
  var x = column, y = row, index = 0
  for bit in reverse 0..curve_bits {
    (right, up) = ((x >> bit) & 1, (y >> bit) & 1)
    index = 4 * index + ((3 * right) ^ up)
    if up == 0 {
      (x, y) = if right == 1 { (~y, ~x) } else { (y, x) }
    }
  }

  index
}
