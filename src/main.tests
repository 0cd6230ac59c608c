// These tests run the real main on a simulated machine, and so do those in scenes/, which has a
// file for each topic. This one has what they all share, and the tests of the run as a whole.
import server/scenarios { CommandResult, read_file, read_file_bytes, run_command, write_file }
import ./printed_map { number }
import ./saved_obj { SavedObj, read_obj }

// A 2 m square that faces south, 10 m north of the scanner. Its middle bulges by 250 mm.
pub const pyramid = "-1 10 0\n1 10 0\n1 10 2\n-1 10 2\n0 9.75 1\n"

// The same square, with a bulge of 500 mm.
pub const wall = "-1 10 0\n1 10 0\n1 10 2\n-1 10 2\n0 9.5 1\n"

// The wall on a map grid.
pub const wall_on_grid = """
  432099 5100210 900
  432101 5100210 900
  432101 5100210 902
  432099 5100210 902
  432100 5100209.5 901

  """

// A wall that's 1 m wide and 9 m high, so its page is as narrow as any. It overhangs to the
// north-west, which makes the other headings long too.
pub const tall_wall = "10 -10 0\n10.7 -9.3 0\n9 -7.6 9\n8.3 -8.3 9\n"

pub const origin_warning = "warning: open air is taken to be the origin's side. If the scanner didn't stand there, give --facing\n"

pub fn with_scan(points: Str, scene: fn()) {
  scenarios.run(main, autostart: false, files: [("face.xyz", points)], scene)
}

pub fn refusal(exit_code: u8, message: Str) -> CommandResult {
  CommandResult { exit_code, stderr: "relief: {message}\n" }
}

pub fn too_many_levels(count: Str) -> CommandResult {
  refusal(
    2,
    "the map would have {count} levels, and the limit is 1,000. The interval is in millimetres",
  )
}

pub fn obj_at(name: Str) -> SavedObj { read_obj(read_file(name) else panic("it was saved")) }

// Expects the refusal wherever the outputs would go, with no map printed and no file touched.
pub fn expect_refusal(points: Str, interval: Str, expected: CommandResult) {
  outputs =
    each("", "--mesh new.obj", "-o new.svg --mesh old", "-o old --mesh new.obj", "--mesh new.stl")
  with_scan(points, () => {
    write_file("old", "from an earlier run")
    expect run_command("face.xyz {interval} {outputs}") == expected
    expect read_file("new.obj") is none and read_file("new.svg") is none
    expect read_file_bytes("new.stl") is none
    expect read_file("old") == "from an earlier run" and read_file("face.xyz") == points
  })
}

test "the summary gives the plane, the mesh and the depths" with scenarios {
  with_scan(pyramid, () => {
    expect run_command("face.xyz 100").stderr
      == "plane: strike 090.0°, dip 90.0° S; it faces 180.0° (S)\n{origin_warning}"
        + "mesh: 4 triangles on 5 of the 5 points\ndepth: -50 to +200 mm, with 3 levels\n"
  })
}

test "the summary says how far a roof overhangs" with scenarios {
  with_scan("-1;10;0\n1;10;0\n1;9;1\n-1;9;1\n", () => {
    ran = run_command("face.xyz 100 --facing 180 -o map.svg")
    expect ran.exit_code == 0 and ran.stdout == ""
    expect ran.stderr.contains("dip 45.0° N; it faces 180.0° (S) and overhangs by 45.0°\n")
  })
}

test "points that have no plane are refused" with scenarios {
  (points, message) = each(
    ("", "a plane needs at least three points"),
    ("0 0 0\n1 1 1\n2 2 2\n", "the points are all on one line, so no plane fits them best"),
  )
  with_scan(points, () => { expect run_command("face.xyz 100") == refusal(1, message) })
}

test "the interval is a positive number of millimetres, to three places" with scenarios {
  with_scan(pyramid, () => {
    expect run_command("face.xyz 12.5").stderr.contains("with 21 levels")
    expect run_command("face.xyz {each("", "0", "-5", "0.0001", "ten", "nan")}").exit_code == 2
  })
}

test "a map of 1,001 levels is refused" with scenarios {
  expect_refusal(wall, "0.5", too_many_levels("1,001"))
}

test "a map with more levels than memory could hold is refused" with scenarios {
  range = "-10000 30000 0\n10000 30000 0\n10000 30000 20000\n-10000 30000 20000\n0 25000 10000\n"
  expect_refusal(range, "0.001", too_many_levels("5,000,000,001"))
}

test "a map of exactly 1,000 levels is drawn" with scenarios {
  with_scan("-1 10 0\n1 10 0\n1 10 2\n-1 10 2\n-1 10 1\n1 10 1\n0 9.49985 1\n", () => {
    ran = run_command("face.xyz 0.5 -o map.svg")
    expect ran.exit_code == 0 and ran.stderr.ends_with("with 1,000 levels\n")
    expect (read_file("map.svg") else "").count(`class="level"`) == 1_000
  })
}

test "--max-gap leaves out a stray point, and may leave nothing" with scenarios {
  with_scan("{pyramid}9 10 1\n", () => {
    expect run_command("face.xyz 100").stderr.contains("5 triangles on 6 of the 6 points")
    expect run_command("face.xyz 100 --max-gap 2100").stderr
      .contains("4 triangles on 5 of the 6 points")
    expect run_command("face.xyz 100 --max-gap 1900")
      == refusal(1, "the points make no triangle whose sides are within --max-gap")
  })
}

test "points that --max-gap leaves no triangle, above and below, aren't vertices" with scenarios {
  with_scan("{wall}0 9.9 9\n0 9.9 -7\n", () => {
    ran = run_command("face.xyz 100 --facing 180 --max-gap 2500 -o map.svg")
    expect ran.exit_code == 0 and ran.stdout == ""
    expect ran.stderr.contains("4 triangles on 5 of the 7 points")
  })
}

// So few positions give many scans that are flat, on one line, or have no single best plane.
type Coordinate = Int where -2 <= it <= 2

test "any scan, of any size, gives a map or a plain refusal" (
  points: List<(Coordinate, Coordinate, Coordinate)>,
) with scenarios {
  (size, interval) = each(("e-6", "0.001"), ("", "500"), ("e7", "5000000000"))
  lines = points.map(((x, y, z)) => "{x}{size} {y}{size} {z}{size}\n")
  with_scan(lines.join(""), () => {
    ran = run_command("face.xyz {interval} --mesh face.obj")
    if ran.exit_code == 0 {
      expect ran.stdout.ends_with("</svg>\n")
      expect not ran.stdout.contains("NaN") and not ran.stdout.contains("inf")
    } else {
      expect ran
        == if points.size < 3 {
          refusal(1, "a plane needs at least three points")
        } else {
          refusal(1, "the points are all on one line, so no plane fits them best")
        }
    }
  })
}

// Here the pyramid is in feet, so its tip is 0.2 ft, or 60.96 mm, out from the plane.
test "the same rock gives the same map in every unit, and its mesh keeps the unit" with scenarios {
  (unit, per_foot) = each(("m", 0.3048), ("cm", 30.48), ("mm", 304.8), ("ft", 1.0))
  lines = pyramid.lines().map(line => {
    line.words().map(word => (number(word) * per_foot).to_fixed(6)).join(" ")
  })

  with_scan(lines.join("\n"), () => {
    ran = run_command("face.xyz 25 --units {unit} --max-gap 610 --mesh face.obj")
    expect ran.stderr.ends_with("depth: -15.24 to +60.96 mm, with 3 levels\n")
    mesh = (read_file("face.obj") else "").lines()
    expect mesh[0].ends_with("The unit is {unit}.")
    expect mesh[1..6].join("\n") == lines.map(line => "v {line}").join("\n")

    // Its sides are 609.6 mm long, and --max-gap is in millimetres whatever the unit.
    expect run_command("face.xyz 25 --units {unit} --max-gap 609").exit_code == 1

    write_file("face.xyz", pyramid)
    expect run_command("face.xyz 25 --units ft").stdout == ran.stdout
  })
}
