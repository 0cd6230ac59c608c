// Writes the triangles as a binary STL file, whose numbers are 32-bit floats.
import vectors { Vec3, vec3 }
import ./frame { Frame }
import ./grid { Spot, turn }
import ./mesh { Mesh }
import ./scan { Point, Unit }

pub type Corner = Vec3<F32>

const heading_bytes = 80

// A triangle whose normal has less than this part toward the open air is edge-on.
const negligible = 1e-9

// This is the side from which the corners run counterclockwise, or zero if they're on one line.
fn front_of(corners: [Corner; 3]) -> Point {
  (a, b, c) = (corners[0].to_f64(), corners[1].to_f64(), corners[2].to_f64())
  (b - a).cross(c - a).normalize_or_zero()
}

// Rounding may have turned a sliver over. Or it may have flattened it, and then only its spots
// still tell which side is the open air.
fn normal_of(corners: [Corner; 3], spots: [Spot; 3], frame: Frame, outward: Point) -> Point {
  front = front_of(corners)
  openness = front.dot(outward)
  if openness.abs() > negligible { return front * openness.sign() }

  [a, b, c] = spots
  across = Point.of(side(a, b).cross(side(a, c)).xy(), F64(turn(a, b, c)))
  frame.turn_back_direction(across.normalize() else panic("every triangle has some area"))
}

fn side(from: Spot, to: Spot) -> Point {
  vec3(F64(to.x - from.x), F64(to.y - from.y), F64(to.depth - from.depth))
}

// There's a corner for each of the mesh's spots.
pub fn write<E>(corners: [Corner], mesh: Mesh, frame: Frame, unit: Unit, add: fn([u8]) fails E) {
  add("relief mesh, unit {unit.name}".pad_end(heading_bytes))
  add(u32(mesh.triangles.size).le_bytes())

  outward = frame.turn_back_direction(vec3(0.0, 0.0, 1.0))
  var record = List<u8>()
  for t in mesh.triangles {
    [a, b, c] = [corners[t.a], corners[t.b], corners[t.c]]
    spots = [mesh.spots[t.a], mesh.spots[t.b], mesh.spots[t.c]]
    record.clear()
    for vector in [normal_of([a, b, c], spots, frame, outward).to_f32(), a, b, c] {
      for part in [vector.x, vector.y, vector.z] { record.put_le32(part.bits()) }
    }

    record.put_le16(0)
    add(record)
  }
}
