import vectors { vec3 }

fn box(text: Str) -> Region { Region.read(text) else panic("it's a box") }

test "a box is three ranges, whose ends may be empty" {
  expect Region.read("-3:4.5,:,0.2:")
    == Region { east: Range { low: -3.0, high: 4.5 }, north: Range {}, up: Range { low: 0.2 } }
  expect "{box("+1e2:100.0,:-.5,:")}" == "100:100,:-0.5,:"
}

test "a box is refused if any of its three ranges is malformed" {
  bad = each(
    "",
    "1",
    "::",
    "1:2:3",
    ":,:",
    "2:1",
    "-1:-2",
    "a:",
    ":1m",
    "-:",
    " :",
    "1: 2",
    "0x1:",
    "nan:",
    ":nan",
    "-inf:",
    ":inf",
    ":1e999",
  )
  expect Region.read(each("{bad},:,:", ":,{bad},:", ":,:,{bad}")) is none
}

expect ["", ":", ":,:", ":;:;:"].all(text => Region.read(text) is none)

test "a box includes its ends, and nothing beyond them" {
  region = box("-3:4.5,7:7,0.2:")
  expect region.holds(vec3(each(-3.0, 0.0, 4.5), 7.0, each(0.2, 1e8)))
  expect not region.holds(
    each(
      vec3(-3.000000001, 7.0, 1.0),
      vec3(4.500000001, 7.0, 1.0),
      vec3(0.0, 6.999999999, 1.0),
      vec3(0.0, 7.000000001, 1.0),
      vec3(0.0, 7.0, 0.199999999),
    )
  )
}

test "the box around some points, once printed and read back, holds them all and is tight" (
  drawn: List<(F64, F64, F64)>,
) {
  points = drawn.map(((x, y, z)) => vec3(x, y, z)).filter(point => point.is_finite())
  region = box("{Region.around(points)}")
  expect points.all(point => region.holds(point))
  for axis, range in [region.east, region.north, region.up] {
    coordinates = points.map(point => point.component(axis))
    expect range == Range { low: coordinates.min(), high: coordinates.max() }
  }
}
