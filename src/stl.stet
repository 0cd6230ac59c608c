// Writes the triangles as a binary STL file, whose numbers are 32-bit floats.
import vectors { Vec3, vec3 }
import ./coordinates { Point, Unit }
import ./frame { Frame }
import ./grid { Spot, longest_side_squared, turn }
import ./mesh { Mesh, Triangle }
import ./mesh_file { is_within_tolerance, tolerance_mm }
import ./scan { Scan }

pub type Corner = Vec3<F32>

const heading_bytes = 80

// A triangle whose normal has less than this part toward the open air is edge-on.
const negligible = 1e-9

// This is the side from which the corners run counterclockwise, or zero if they're on one line.
fn front_of(corners: [Corner; 3]) -> Point {
  (a, b, c) = (corners[0].to_f64(), corners[1].to_f64(), corners[2].to_f64())
  (b - a).cross(c - a).normalize_or_zero()
}

// Why 32-bit floats can't hold a mesh.
pub type Damage = moved_point(Int) | spoiled_triangle(Triangle)

// The scan's points are counted from 1, as in an OBJ.
pub fn Damage.message(self) -> Text {
  harm = match self {
    :moved_point(i) => "move point {i + 1} by more than {tolerance_mm} mm"
    :spoiled_triangle(t) =>
      "flatten or turn over the triangle on points {t.a + 1}, {t.b + 1} and {t.c + 1}"
  }

  "STL's 32-bit numbers would {harm}. Save it as OBJ, or move the scan nearer to the origin"
}

// Returns a corner for each vertex. Those that no triangle uses won't be written, so they aren't
// judged.
pub fn round(vertices: [Point], mesh: Mesh, frame: Frame, scanned: Scan) -> List<Corner> {
  require vertices.size == mesh.spots.size and vertices.size == scanned.points.size
  claim if succeeds { identical(result, vertices.map(vertex => vertex.to_f32())) }
  claim if succeeds {
    every t in mesh.triangles { moved_corner(t, result, scanned) is none }
  }

  claim if succeeds {
    every t in mesh.triangles { not is_spoiled(t, result, mesh.spots, frame.outward()) }
  }

  corners = vertices.map(vertex => vertex.to_f32())
  for t in mesh.triangles {
    if moved_corner(t, corners, scanned) is some(i) { fail Damage.moved_point(i) }
  }

  outward = frame.outward()
  for t in mesh.triangles {
    if is_spoiled(t, corners, mesh.spots, outward) { fail Damage.spoiled_triangle(t) }
  }

  corners
}

fn moved_corner(t: Triangle, corners: [Corner], scanned: Scan) -> Int? {
  for i in [t.a, t.b, t.c] {
    if not is_within_tolerance(corners[i].to_f64(), scanned.points[i], scanned.unit) { return i }
  }

  none
}

fn is_spoiled(t: Triangle, corners: [Corner], spots: [Spot], outward: Point) -> Bool {
  (a, b, c) = (corners[t.a], corners[t.b], corners[t.c])
  if a == b or b == c or c == a { return true }

  front_of([a, b, c]).dot(outward) <= negligible
    and not is_sliver(spots[t.a], spots[t.b], spots[t.c])
}

// In micrometres. Even an OBJ's rounding can flatten or turn over a triangle that's this narrow,
// and the straight edge of a gridded scan has many.
const sliver_width = 2.0

fn is_sliver(a: Spot, b: Spot, c: Spot) -> Bool {
  F64(turn(a, b, c)) <= sliver_width * F64(longest_side_squared(a, b, c)).sqrt()
}

// Rounding may have turned a sliver over. Or it may have flattened it, and then only its spots
// still tell which side is the open air.
fn normal_of(corners: [Corner; 3], spots: [Spot; 3], frame: Frame, outward: Point) -> Point {
  front = front_of(corners)
  openness = front.dot(outward)
  if openness.abs() > negligible { return front * openness.sign() }

  [a, b, c] = spots
  across = Point.of(side(a, b).cross(side(a, c)).xy(), F64(turn(a, b, c)))
  frame.turn_back_direction(across.normalize() else panic("every triangle has some area"))
}

fn side(from: Spot, to: Spot) -> Point {
  vec3(F64(to.x - from.x), F64(to.y - from.y), F64(to.depth - from.depth))
}

// There's a corner for each of the mesh's spots.
pub fn write<E>(corners: [Corner], mesh: Mesh, frame: Frame, unit: Unit, add: fn([u8]) fails E) {
  add("relief mesh, unit {unit.name}".pad_end(heading_bytes))
  add(u32(mesh.triangles.size).le_bytes())

  outward = frame.outward()
  var record = List<u8>()
  for t in mesh.triangles {
    [a, b, c] = [corners[t.a], corners[t.b], corners[t.c]]
    spots = [mesh.spots[t.a], mesh.spots[t.b], mesh.spots[t.c]]
    record.clear()
    for vector in [normal_of([a, b, c], spots, frame, outward).to_f32(), a, b, c] {
      for part in [vector.x, vector.y, vector.z] { record.put_le32(part.bits()) }
    }

    record.put_le16(0)
    add(record)
  }
}
