import ./every_spot { triangulate_all }
import ./mesh { Triangle }
import ./mesh_file
import ./plane { Plane }
import ./saved_stl { read_facets }
import ./scan { scan_of }

// A wall through the origin that faces south, so a spot's x is east and its y is up.
const south: Point = vec3(0.0, -1.0, 0.0)

fn south_wall() -> Frame {
  Frame.new(Plane { centre: Point.zero(), normal: south }, :mm)
}

// One triangle, 4 mm long, whose third corner is 1 µm above its first side and 1 µm out.
fn sliver() -> Mesh {
  triangulate_all([
    Spot { x: 0, y: 0 },
    Spot { x: 4_000, y: 0 },
    Spot { x: 2_000, y: 1, depth: 1 },
  ]).mesh
}

fn write_sliver(third: Corner, unit: Unit = :mm) -> List<u8> {
  var file = List<u8>()
  corners: List<Corner> = [Corner.zero(), vec3(4.0, 0.0, 0.0), third]
  write(corners, sliver(), south_wall(), unit, piece => file.extend(piece))
  file
}

test "the file has a heading, a count, and fifty bytes for each triangle" (unit: Unit) {
  file = write_sliver(vec3(2.0, 0.0, 1.0), unit)
  expect file[..80] == "relief mesh, unit {unit.name}{" ".repeat(80)}".bytes[..80]
  expect file.size == 134 and file[80..84] == [1, 0, 0, 0] and file[132..] == [0, 0]
  expect file[88..92] == [0x00, 0x00, 0x80, 0xbf]  // The normal's north is -1.

  corners: List<Point> = [Point.zero(), vec3(4.0, 0.0, 0.0), vec3(2.0, 0.0, 1.0)]
  Triangle { a, b, c } = sliver().triangles[0]
  expect read_facets(file)[0].corners == [corners[a], corners[b], corners[c]]
}

test "a sliver that was turned over still has its normal on the open-air side" {
  facet = read_facets(write_sliver(vec3(2.0, -0.002, -0.001)))[0]
  facet.expect_true_normal(south)
}

test "a sliver that was flattened, to a line or edge-on, has the normal that it had before" {
  normal = read_facets(write_sliver(vec3(2.0, each(0.0, -0.001), 0.0)))[0].normal
  expect (normal - vec3(0.0, -1.0, -1.0) / 2.0.sqrt()).length() < 1e-6
}

// Rounds the mesh of these points on the south wall, which are in millimetres.
fn round_scan(lines: Str, max_gap: Int? = none) -> List<Corner> {
  scanned = scan_of(lines, :mm)
  frame = south_wall()
  mesh = triangulate_all(scanned.points.map(point => frame.flatten(point)), max_gap).mesh
  round(mesh_file.turn_back(frame, mesh.spots, scanned), mesh, frame, scanned)
}

// From 262,144 mm, floats are 1/32 mm apart.
test "a corner may move by 0.01 mm and no more, over all three axes" {
  start = "300000 0 300000\n301000 0 300000\n"
  expect round_scan("{start}300000.009 0 301000")[2] == vec3(300_000.0, 0.0, 301_000.0)
  expect round_scan("{start}300000.007 0 301000.007").size == 3
  expect round_scan("{start}300000.011 0 301000") fails Damage.moved_point(2)
  expect round_scan("{start}300000.008 0 301000.008") fails Damage.moved_point(2)
}

test "a point that no triangle uses isn't judged" {
  points = "0 0 0\n1000 0 0\n0 0 1000\n300000.015 0 0"
  expect round_scan(points) fails Damage.moved_point(3)
  expect round_scan(points, max_gap: 2_000_000).size == 4
}

// From 65,536 mm, floats are 1/128 mm apart. These triangles are 3 µm wide, and then 2.
test "a triangle that would be flattened is refused, unless it's a sliver" {
  base = "0 0 100000\n1000 0 100000\n500 {each(0, 1)}"
  expect round_scan("{base} 100000.003") fails Damage.spoiled_triangle(_)
  expect round_scan("{base} 100000.002").size == 3
}

// The first side's ends round apart, which lifts it above the third corner.
test "a triangle that would be turned over is refused, unless it's a sliver" {
  base = "0 0 99999.997\n1000 0 100000.004\n"
  expect round_scan("{base}400 0 100000.003") fails Damage.spoiled_triangle(_)
  expect round_scan("{base}400 0 100000.001").size == 3
}

test "not even a sliver may have two corners in one place" {
  expect round_scan("0 0 100000\n1000 0 100000\n0 0 100000.001") fails Damage.spoiled_triangle(_)
}
