// How the command saves the mesh as STL.
import vectors { vec3 }
import server/scenarios {
  check_all_or_nothing, read_file, read_file_bytes, run_command, write_file,
}
import ../coordinates { Unit }
import ../made_up_rock { Facing, Lean, Rock }
import ../main { obj_at, refusal, wall, wall_on_grid, with_scan }
import ../plane
import ../printed_map { number }
import ../saved_obj { SavedObj }
import ../saved_stl { Facet, read_facets }

fn saved_bytes(name: Str) -> List<u8> { read_file_bytes(name) else panic("it was saved") }

fn saved_facets(name: Str) -> List<Facet> { read_facets(saved_bytes(name)) }

test "a name that ends in .stl gets an STL, with its normals on the open-air side" with scenarios {
  (options, name, sign) = each(("", "wall.stl", 1.0), ("--facing 0", "BACK.Stl", -1.0))
  with_scan(wall, () => {
    ran = run_command("face.xyz 100 {options} --mesh {name} -o map.svg")
    expect ran.exit_code == 0 and ran.stdout == ""
    expect ran.stderr.contains("\nmesh: 4 triangles on 5 of the 5 points, saved as STL\ndepth: ")
    expect saved_bytes(name).size == 284
    expect saved_bytes(name).starts_with("relief mesh, unit m{" ".repeat(61)}")

    for (east, up) in [(0.0, 0.447), (0.0, -0.447), (0.447, 0.0), (-0.447, 0.0)] {
      expected = vec3(east, -0.894, up) * sign
      expect saved_facets(name).any(facet => (facet.normal - expected).length() < 0.001)
    }
  })
}

test "an STL keeps the scan's unit, and has no cropped point" with scenarios {
  with_scan("-100 1000 0\n100 1000 0\n0 700 -10\n100 1000 200\n-100 1000 200\n0 950 100\n", () => {
    ran = run_command("face.xyz 100 --units cm --keep :,:,0: --mesh wall.stl -o map.svg")
    expect ran.exit_code == 0 and ran.stderr.contains("5 of the 6 points, saved as STL\n")
    expect saved_bytes("wall.stl").size == 284
    expect saved_bytes("wall.stl").starts_with("relief mesh, unit cm{" ".repeat(60)}")

    corners = saved_facets("wall.stl").flat_map(facet => facet.corners)
    expect corners.has(vec3(0.0, 950.0, 100.0)) and corners.all(corner => corner.z >= 0.0)
  })
}

test "a name that doesn't end in .stl gets an OBJ, and the usual summary" with scenarios {
  name = each("wall.stl.obj", "stl", "wallstl", "wall.stlx", "wall.stl.")
  with_scan(wall, () => {
    ran = run_command("face.xyz 100 --mesh {name}")
    expect ran == run_command("face.xyz 100") and not ran.stderr.contains("STL")
    expect run_command("face.xyz 100 --mesh face.obj") == ran
    expect read_file(name) == read_file("face.obj")
  })
}

test "the help mentions STL" with scenarios {
  with_scan("", () => { expect run_command("--help").stdout.contains("STL") })
}

// With no --max-gap, the grid's straight edges have slivers.
test "an STL has the OBJ's triangles in the OBJ's order, and the map is the same" (
  seed: u32,
  facing: Facing,
  lean: Lean,
  unit: Unit,
) with scenarios {
  is_cleaned = each(false, true)
  cleaning = if is_cleaned { "--cut :,:,0:0.9 --thin 0.5" } else { "" }
  options = "100 --units {unit.name} --facing {facing} {cleaning}"
  file = Rock.new(seed, facing, lean, 1_000.0).scan(false)

  // Cropping tilts the plane, so the way to the open air comes from the points that remain.
  points = file.lines().map(line => line.words().map(number)).map(p => vec3(p[0], p[1], p[2]))
  normal = plane.fit(points.filter(p => not is_cleaned or p.z < 0.0 or p.z > 0.9), unit).normal
  bearing = F64(facing).to_radians()
  outward = normal * normal.dot(vec3(bearing.sin(), bearing.cos(), 0.0)).sign()

  with_scan(file, () => {
    as_obj = run_command("face.xyz {options} --mesh face.obj")
    as_stl = run_command("face.xyz {options} --mesh face.stl")
    expect as_stl.exit_code == 0 and as_stl.stdout == as_obj.stdout
    expect as_stl.stderr == as_obj.stderr.replace(" points\n", " points, saved as STL\n")

    SavedObj { vertices, faces } = obj_at("face.obj")
    rounded = faces.map(face => face.map(corner => vertices[corner - 1].to_f32().to_f64()))
    expect saved_facets("face.stl").map(facet => facet.corners) == rounded
    for facet in saved_facets("face.stl") { facet.expect_true_normal(outward) }
  })
}

test "an STL that can't be saved fails the run, with no map" with scenarios {
  with_scan(wall, () => {
    expect run_command("face.xyz 100 --mesh missing/wall.stl")
      == refusal(3, "can't write the mesh: \"missing/wall.stl\": no such file or folder")
    expect run_command("face.xyz 100 --mesh wall.stl -o wall.stl")
      == refusal(2, "--out and --mesh are the same file")
    expect read_file_bytes("wall.stl") is none
  })
}

test "an STL is saved before the map, and whole or not at all" with scenarios {
  with_scan(wall, () => {
    expect run_command("face.xyz 100 --mesh first.stl -o no/map.svg").exit_code == 3
    expect saved_facets("first.stl").size == 4

    write_file("old.stl", "from an earlier run")
    check_all_or_nothing("face.xyz 100 --mesh old.stl")
  })
}

test "a mesh that STL would damage is refused, with no file touched, but an OBJ can hold it"
    with scenarios {
  (points, harm) = each(
    (wall_on_grid.replace("5100209.5", "5100209.6"), "move point 5 by more than 0.01 mm"),
    (
      "0 10 100\n1 10 100\n0.5 10 100.000003\n",
      "flatten or turn over the triangle on points 3, 1 and 2",
    ),
  )
  advice = "Save it as OBJ, or move the scan nearer to the origin"
  with_scan(points, () => {
    write_file("old.stl", "from an earlier run")
    expect run_command("face.xyz 100 {each("--mesh old.stl", "--mesh new.stl -o map.svg")}")
      == refusal(3, "can't write the mesh: STL's 32-bit numbers would {harm}. {advice}")
    expect read_file("old.stl") == "from an earlier run"
    expect read_file_bytes("new.stl") is none and read_file("map.svg") is none
    expect run_command("face.xyz 100 --mesh face.obj").exit_code == 0
  })
}

test "an STL of a wall on a map grid isn't created, even with --facing" with scenarios {
  corners = "499999 5000010 0\n500001 5000010 0\n500001 5000010 2\n499999 5000010 2\n"
  with_scan("{corners}500000 5000009.7 1\n", () => {
    ran = run_command("face.xyz 100 --facing 180 --mesh rock.stl")
    expect ran.exit_code == 3 and ran.stdout == "" and ran.stderr.contains("STL's 32-bit numbers")
    expect read_file_bytes("rock.stl") is none
  })
}

test "distance alone refuses no STL, and nor does a far point that's left out" with scenarios {
  (points, options) = each((wall_on_grid, ""), ("{wall}0 5100209.6 1\n", "--strays 3000"))
  with_scan(points, () => {
    expect run_command("face.xyz 100 {options} --mesh wall.stl").exit_code == 0
    expect saved_facets("wall.stl").size == 4
  })
}
