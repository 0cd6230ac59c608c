// What the OBJ and STL files share: vertices that are turned back into the scan's own coordinates,
// and the tolerance that they're held to.
import ./coordinates { Point, Unit }
import ./frame { Frame }
import ./grid { Spot }
import ./scan { Scan }

pub type MeshFormat = obj | stl

pub const tolerance_mm = 0.01

// Even in metres, this many decimal places give micrometres.
pub const places = 6

pub fn is_within_tolerance(vertex: Point, scanned: Point, unit: Unit) -> Bool {
  (vertex - scanned).length() * unit.micrometres <= tolerance_mm * 1_000.0
}

// Returns a vertex for each scanned point, rounded as it will be written.
pub fn turn_back(frame: Frame, spots: [Spot], scanned: Scan) -> List<Point> {
  require spots.size == scanned.points.size
  claim result.size == scanned.points.size
  claim every i, vertex in result { is_within_tolerance(vertex, scanned.points[i], scanned.unit) }

  var vertices = List<Point>()
  for i, spot in spots {
    vertex = frame.turn_back(spot).map(part => part.round_to(places))
    if not is_within_tolerance(vertex, scanned.points[i], scanned.unit) {
      panic("rounding moves a point by far less than the tolerance")
    }

    vertices.push(vertex)
  }

  vertices
}
