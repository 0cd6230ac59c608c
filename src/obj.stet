// Writes the triangles as a Wavefront OBJ file.
import ./coordinates { Point, Unit }
import ./mesh { Triangle }
import ./mesh_file { places, tolerance_mm }

pub fn write<E>(vertices: [Point], triangles: [Triangle], unit: Unit, add: fn([u8]) fails E) {
  add("# Vertex n is the scan's point n, within {tolerance_mm} mm. The unit is {unit.name}.\n")
  for vertex in vertices {
    add("v {vertex.x.to_fixed(places)} {vertex.y.to_fixed(places)} {vertex.z.to_fixed(places)}\n")
  }

  // OBJ counts from 1.
  for triangle in triangles {
    add("f {triangle.a + 1} {triangle.b + 1} {triangle.c + 1}\n")
  }
}
