import random
import extra/space/shapes
import ./every_spot { triangulate_all }
import ./frame { Frame }
import ./mesh_file { turn_back }
import ./plane
import ./saved_obj { SavedObj, read_obj }
import ./scan { scan_of }

// The distances are measured on the file's text, as someone who checks it would.
test "each scanned point lies on its triangles as they're written" (seed: u32, unit: Unit) {
  var rng = random.new(seed), text = ""
  offset = each(0.0, 9.9e13 / unit.micrometres)
  for _ in 0..12 {
    along = rng.normal() * 20.0
    text.add("{offset + along} {along / 3.0 + rng.normal() - offset} {rng.normal() * 20.0}\n")
  }

  scanned = scan_of(text, unit)
  frame = Frame.new(plane.fit(scanned.points, unit), unit)
  mesh = triangulate_all(scanned.points.map(point => frame.flatten(point))).mesh
  var file = List<u8>()
  write(turn_back(frame, mesh.spots, scanned), mesh.triangles, unit, piece => file.extend(piece))

  SavedObj { vertices, faces } = read_obj(file.utf8() else panic("an OBJ is text"))
  for face in faces {
    [a, b, c] = [face[0] - 1, face[1] - 1, face[2] - 1]
    for corner in [a, b, c] {
      point = scanned.points[corner]
      nearest = shapes.closest_point_on_triangle(point, vertices[a], vertices[b], vertices[c])
      expect (nearest - point).length() * unit.micrometres <= 10.0
    }
  }

  expect vertices.size == 12 and faces.size >= 10
}
