import ./every_spot { triangulate_all }
import ./mesh { Triangle }
import ./plane { Plane }
import ./saved_stl { read_facets }

// A wall through the origin that faces south, so a spot's x is east and its y is up.
const south: Point = vec3(0.0, -1.0, 0.0)

fn south_wall() -> Frame {
  Frame.new(Plane { centre: Point.zero(), normal: south }, :mm)
}

// One triangle, 4 mm long, whose third corner is 1 µm above its first side and 1 µm out.
fn sliver() -> Mesh {
  triangulate_all([
    Spot { x: 0, y: 0 },
    Spot { x: 4_000, y: 0 },
    Spot { x: 2_000, y: 1, depth: 1 },
  ]).mesh
}

fn write_sliver(third: Corner, unit: Unit = :mm) -> List<u8> {
  var file = List<u8>()
  corners: List<Corner> = [Corner.zero(), vec3(4.0, 0.0, 0.0), third]
  write(corners, sliver(), south_wall(), unit, piece => file.extend(piece))
  file
}

test "the file has a heading, a count, and fifty bytes for each triangle" (unit: Unit) {
  file = write_sliver(vec3(2.0, 0.0, 1.0), unit)
  expect file[..80] == "relief mesh, unit {unit.name}{" ".repeat(80)}".bytes[..80]
  expect file.size == 134 and file[80..84] == [1, 0, 0, 0] and file[132..] == [0, 0]
  expect file[88..92] == [0x00, 0x00, 0x80, 0xbf]  // The normal's north is -1.

  corners: List<Point> = [Point.zero(), vec3(4.0, 0.0, 0.0), vec3(2.0, 0.0, 1.0)]
  Triangle { a, b, c } = sliver().triangles[0]
  expect read_facets(file)[0].corners == [corners[a], corners[b], corners[c]]
}

test "a sliver that was turned over still has its normal on the open-air side" {
  facet = read_facets(write_sliver(vec3(2.0, -0.002, -0.001)))[0]
  facet.expect_true_normal(south)
}

test "a sliver that was flattened, to a line or edge-on, has the normal that it had before" {
  normal = read_facets(write_sliver(vec3(2.0, each(0.0, -0.001), 0.0)))[0].normal
  expect (normal - vec3(0.0, -1.0, -1.0) / 2.0.sqrt()).length() < 1e-6
}
