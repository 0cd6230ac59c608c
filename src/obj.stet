// Writes the triangles as a Wavefront OBJ file, turned back into the scan's own coordinates.
import ./frame { Frame }
import ./grid { Spot }
import ./mesh { Triangle }
import ./scan { Point, Scan, Unit }

pub const tolerance_mm = 0.01

// Even in metres, this many decimal places give micrometres.
const places = 6

pub fn is_within_tolerance(vertex: Point, scanned: Point, unit: Unit) -> Bool {
  (vertex - scanned).length() * unit.micrometres <= tolerance_mm * 1_000.0
}

// Returns a vertex for each scanned point, rounded as it will be written.
pub fn turn_back(frame: Frame, spots: [Spot], scanned: Scan) -> List<Point> {
  require spots.size == scanned.points.size
  claim result.size == scanned.points.size
  claim every i, vertex in result { is_within_tolerance(vertex, scanned.points[i], scanned.unit) }

  var vertices = List<Point>()
  for i, spot in spots {
    vertex = frame.turn_back(spot).map(part => part.round_to(places))
    if not is_within_tolerance(vertex, scanned.points[i], scanned.unit) {
      panic("rounding moves a point by far less than the tolerance")
    }

    vertices.push(vertex)
  }

  vertices
}

pub fn write<E>(vertices: [Point], triangles: [Triangle], unit: Unit, add: fn([u8]) fails E) {
  add("# Vertex n is the scan's point n, within {tolerance_mm} mm. The unit is {unit.name}.\n")
  for vertex in vertices {
    add("v {vertex.x.to_fixed(places)} {vertex.y.to_fixed(places)} {vertex.z.to_fixed(places)}\n")
  }

  // OBJ counts from 1.
  for triangle in triangles {
    add("f {triangle.a + 1} {triangle.b + 1} {triangle.c + 1}\n")
  }
}
