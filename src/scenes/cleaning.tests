// How the command crops a scan, drops its strays and thins it.
import random
import vectors { vec3 }
import server/scenarios { CommandResult, run_command, write_file }
import ../main {
  expect_refusal, obj_at, origin_warning, refusal, tall_wall, too_many_levels, wall, wall_on_grid,
  with_scan,
}
import ../printed_map { after, all_after, attribute, before, content, group, number, read_map }
import ../saved_obj { SavedObj }

// The wall stands on this.
const ground = "-1 7 -0.1\n1 7 -0.1\n0 8 -0.1\n"

test "a keep box crops the ground, which still meets the header's count" with scenarios {
  with_scan("8\n{ground}{wall}", () => {
    expect run_command("face.xyz 100 --keep -1:1,:,0: -o map.svg") == CommandResult {
      exit_code: 0,
      stderr: "plane: strike 090.0°, dip 90.0° S; it faces 180.0° (S)\n{origin_warning}"
        + "clean: 3 cropped, 0 stray, 0 thinned\n"
        + "mesh: 4 triangles on 5 of the 8 points\ndepth: -100 to +400 mm, with 6 levels\n",
    }
  })
}

test "a point stays if it's in any keep box and no cut box, in the file's unit" with scenarios {
  points = "-100 1000 0\n100 1000 0\n100 1000 200\n-100 1000 200\n0 950 100\n"
  boxes = each(
    "--keep :0,:,: --cut 50:50,:900,: --keep 0:100,:,:",
    "--cut :,:900,: --cut 500:,:,: --cut 50:50,:,:",
  )
  with_scan("{points}50 900 50\n500 1100 100\n", () => {
    ran = run_command("face.xyz 100 --units cm {boxes} -o map.svg")
    expect ran.exit_code == 0 and ran.stderr.contains("clean: 2 cropped, 0 stray, 0 thinned\n")
    expect ran.stderr.contains("depth: -100 to +400 mm")
  })
}

test "a wrong box is refused, and its option is named" with scenarios {
  (option, box) = (each("--keep", "--cut"), each(":,:,2:1", ":,:", "-inf:,:,:", ":nan,:,:", "''"))
  with_scan(wall, () => {
    ran = run_command("face.xyz 100 {option} {box}")
    expect ran.exit_code == 2 and ran.stdout == "" and ran.stderr.contains("relief: {option} ")
  })
}

test "a count and damaged lines are judged on the whole file, whatever is cropped" with scenarios {
  (points, message) = each(
    ("9\n{ground}{wall}", "the file seems cut short: its header's count is 9, but it has 8 points"),
    (
      "{wall}0 8 -1e9\n",
      "line 6: a coordinate must be a finite number within 100,000 km of the origin",
    ),
  )
  expect_refusal(points, "100 --keep :,:,0:", refusal(1, message))
}

test "the map says how many points were kept, just when cleaning was asked for" with scenarios {
  with_scan("{ground.repeat(400)}{wall.repeat(201)}", () => {
    expect run_command("face.xyz 100 --keep :,:,0:").stdout
      .contains(">Cleaned: 1,005 of 2,205 points kept<")

    idle = run_command("face.xyz 100 {each("--keep :,:,:", "--cut 9:,:,:")}")
    expect idle.stdout.contains(">Cleaned: 2,205 of 2,205 points kept<")
    expect idle.stderr.contains("\nclean: 0 cropped, 0 stray, 0 thinned\nmesh: ")

    plain = run_command("face.xyz 100")
    expect not plain.stdout.contains("Cleaned") and not plain.stderr.contains("clean")
  })
}

// The captions of the scale bar and the key are the lowest things on the page. Type of 13 pixels
// reaches no more than 13 above its baseline, and 4 below it.
test "the note about cleaning is on the page and below all else, on a map of any shape"
    with scenarios {
  with_scan(each(wall, tall_wall, "-90 10 0\n90 10 0\n0 10 0.1\n"), () => {
    map = run_command("face.xyz 100 --keep :,:,:").stdout.replace("'", "\"")
    note = after(map, `id="cleaned"`)
    baseline = number(attribute(note, "y"))
    expect content(note).starts_with("Cleaned: ") and attribute(note, "x") == "50"
    expect baseline + 4.0 < number(attribute(map, "height"))
    expect baseline - 13.0 > read_map(map).corners().1.y

    footer = group(map, each("scale-bar", "key"))
    top = number(after(before(after(footer, "translate("), ")"), " "))
    offsets = all_after(footer, " y=\"").map(rest => number(before(rest, "\"")))
    expect offsets.size >= 3 and offsets.all(offset => top + offset + 4.0 < baseline - 13.0)
  })
}

fn too_little_left(reason: Str, left: Str, box: Str) -> CommandResult {
  refusal(1, "{reason}. Cleaning left {left}. The whole file is within --keep {box}")
}

const too_few = "a plane needs at least three points"

test "if cleaning leaves too little, the refusal says how much, and where the points are"
    with scenarios {
  (options, reason, left) = each(
    ("--keep -1:1,9:11,0:2", too_few, 0),
    ("--cut :,:,901:", too_few, 2),
    (
      "--cut :,:5100209.5,: --max-gap 2500",
      "the points make no triangle whose sides are within --max-gap",
      4,
    ),
  )
  box = "432099:432101,5100209.5:5100210,900:902"
  expect_refusal(wall_on_grid, "100 {options}", too_little_left(reason, "{left} of 5 points", box))
}

test "a refusal says where the points are if those left are on one line, or there were none"
    with scenarios {
  on_line = "the points are all on one line, so no plane fits them best"
  (points, expected) = each(
    ("{wall}0 10 0\n", too_little_left(on_line, "3 of 6 points", "-1:1,9.5:10,0:2")),
    ("", too_little_left(too_few, "0 of 0 points", ":,:,:")),
  )
  expect_refusal(points, "100 --keep :,:,:0", expected)
}

test "the box that a refusal gives keeps the whole file when it's passed to --keep" with scenarios {
  with_scan("-1e-7 10.123456789012345 -0\n1 10 1e-300\n0.3 9.87654321987 2.000000001\n", () => {
    box = after(run_command("face.xyz 100 --cut :,:,:").stderr, "--keep ")
    expect run_command("face.xyz 100 --keep {box.trim()}").stderr.contains("clean: 0 cropped")
  })
}

test "missed returns are strays, however many there are, and each is counted" with scenarios {
  with_scan("0 0 0\n0 0 0\n{wall_on_grid}{"0 0 0\n".repeat(4)}", () => {
    ran = run_command("face.xyz 100 --strays 3000 --facing 180 --mesh mesh.obj -o map.svg")
    expect ran == CommandResult {
      exit_code: 0,
      stderr: "plane: strike 090.0°, dip 90.0° S; it faces 180.0° (S)\n"
        + "clean: 0 cropped, 6 stray, 0 thinned\n"
        + "mesh: 4 triangles on 5 of the 11 points\ndepth: -100 to +400 mm, with 6 levels\n",
    }
  })
}

// Its diagonals are exactly 500 mm, though not as floats, and each corner needs its opposite.
const slab = "0.1 10 0.7\n0.4 10 0.7\n0.4 10 1.1\n0.1 10 1.1\n0.25 9.95 0.9\n"

test "a neighbour may be exactly the distance of --strays away, but not cropped" with scenarios {
  with_scan(slab, () => {
    ran = run_command("face.xyz 10 --strays 500 -o map.svg")
    expect ran.exit_code == 0 and ran.stderr.contains("0 stray") and ran.stderr.contains("+40 mm")

    box = "0.1:0.4,9.95:10,0.7:1.1"
    expect run_command("face.xyz 10 --strays 499.999")
      == too_little_left(too_few, "1 of 5 points", box)
    expect run_command("face.xyz 10 --strays 500 --cut :,:9.95,:")
      == too_little_left(too_few, "0 of 5 points", box)
  })
}

test "the distance of --strays is in millimetres, whatever the file's unit" with scenarios {
  with_scan(slab, () => {
    expect run_command("face.xyz 10 --units ft --strays 152.4").exit_code == 0
    expect run_command("face.xyz 10 --units ft --strays 152.399").exit_code == 1
  })
}

// With the far point, the origin would be within the rock's relief, so the side would be a guess.
test "the open side comes from the points that remain after cleaning" with scenarios {
  with_scan("{wall}0 90 1\n", () => {
    ran = run_command("face.xyz 100 {each("--strays 3000", "--cut :,11:,:")}")
    expect ran.stderr.contains("faces 180.0° (S)\n{origin_warning}")
  })
}

// Each quarter of this wall has four points in one square, and one in the next square out.
const rough_wall = """
  -0.6 9.7 0.1\n-0.7 10 0.2\n-0.8 9.92 0.4\n-0.9 9.98 0.3\n-1.5 9.65 0.5
  -0.6 9.7 1.9\n-0.7 10 1.8\n-0.8 9.92 1.6\n-0.9 9.98 1.7\n-1.5 9.65 1.5
  0.6 9.7 0.1\n0.7 10 0.2\n0.8 9.92 0.4\n0.9 9.98 0.3\n1.5 9.65 0.5
  0.6 9.7 1.9\n0.7 10 1.8\n0.8 9.92 1.6\n0.9 9.98 1.7\n1.5 9.65 1.5

  """

test "thinning keeps each square's middle point, and doesn't fit the plane again" with scenarios {
  with_scan(rough_wall, () => {
    ran = run_command("face.xyz 100 --thin 1000 -o map.svg --mesh face.obj")
    expect ran.exit_code == 0 and ran.stderr.contains("clean: 0 cropped, 0 stray, 12 thinned\n")
    expect ran.stderr.ends_with("8 of the 20 points\ndepth: -70 to +200 mm, with 3 levels\n")
    expect obj_at("face.obj").corners() == [3, 5, 8, 10, 13, 15, 18, 20]
  })
}

// The mean is the fifth point. The square above it and to its right has points 5, 6, 8 and 9.
test "--thin's squares have a corner at the mean, and own their left and bottom edges as mapped"
    with scenarios {
  (facing, kept) = each((180, [1, 3, 7, 8]), (0, [2, 3, 7, 9]))
  lines = List.filled_by(9, i => "{100.3 + F64(i % 3)} 10 {7.7 + F64(i / 3)}\n")
  with_scan(lines.join(""), () => {
    expect run_command("face.xyz 100 --thin 2000 --facing {facing} --mesh face.obj").exit_code == 0
    expect obj_at("face.obj").corners() == kept
  })
}

test "the limit on levels and --max-gap both apply after thinning" with scenarios {
  with_scan(rough_wall, () => {
    expect run_command("face.xyz 0.3") == too_many_levels("1,167")
    expect run_command("face.xyz 0.3 --thin 1000").stderr.ends_with("with 900 levels\n")

    expect run_command("face.xyz 100 --max-gap 900").exit_code == 0
    reason = "the points make no triangle whose sides are within --max-gap"
    expect run_command("face.xyz 100 --max-gap 900 --thin 1000")
      == too_little_left(reason, "8 of 20 points", "-1.5:1.5,9.65:10,0.1:1.9")
  })
}

test "thinning may leave no triangle, or be given no plane" with scenarios {
  (points, expected) = each(
    (
      "0 10 0\n1 10 1\n9 10 8\n8 10 9\n",
      too_little_left("the points make no triangle", "2 of 4 points", "0:9,10:10,0:9"),
    ),
    ("1 2 3\n", too_little_left(too_few, "1 of 1 point", "1:1,2:2,3:3")),
  )
  expect_refusal(points, "100 --thin 9000", expected)
}

test "--strays and --thin refuse the numbers that --max-gap does" with scenarios {
  option = each("--strays", "--thin")
  distance = each("0", "-5", "0.0001", "ten", "nan", "9223372036854776")
  with_scan(wall, () => {
    message = run_command("face.xyz 100 --max-gap {distance}").stderr.replace("--max-gap", option)
    expect run_command("face.xyz 100 {option} {distance}")
      == CommandResult { exit_code: 2, stderr: message }
  })
}

// The wall's points are all more than a metre apart.
test "--strays and --thin take any distance from the least to the greatest" with scenarios {
  (distance, strays_exit_code) = each(("0.001", 1), ("1e3", 1), ("9223372036854775.807", 0))
  with_scan(wall, () => {
    expect run_command("face.xyz 100 --strays {distance}").exit_code == strays_exit_code
    expect run_command("face.xyz 100 --thin {distance}").exit_code == 0
  })
}

// A rough wall in whole centimetres, with copies, missed returns, dust and a point at the limit.
fn raw_points(seed: Int) -> List<[Int; 3]> {
  var rng = random.new(seed)
  var points = List.filled_by(90, _ => {
    [rng.between(-5, 5), 1_000 + rng.below(3), rng.between(-4, 4)]
  })

  points.append(List.filled_by(6, _ => [rng.between(-9, 9), 990 + rng.below(9), rng.below(9)]))
  points.append(List.filled(6, [0, 0, 0]))
  points.push([10_000_000_000, -10_000_000_000, 10_000_000_000])
  rng.shuffle(edit points)
  points
}

fn file_of(points: [[Int; 3]]) -> Text { points.map(p => "{p[0]} {p[1]} {p[2]}\n").join("") }

test "cropped and stray points have no effect on the map, but are counted, and listed in the mesh" (
  seed: u32,
) with scenarios {
  points = raw_points(seed)
  uncropped = List.filled_by(points.size, i => Int(i)).filter(i => {
    [east, _, up] = points[i]
    (east <= 3 or up >= 0) and not (-1 <= east <= 0 and up == 1)
  })

  places = Set.of(uncropped.map(i => points[i])).keys()
  left = uncropped.filter(i => {
    near = places.count(
      place => [0, 1, 2].sum(axis => F64(place[axis] - points[i][axis]).powi(2)) <= 9.0
    )
    near - 1 >= 4
  })

  options = "5 --units cm --mesh face.obj {each("", "--thin 25", "--thin 15 --max-gap 30")}"
  with_scan(file_of(left.map(i => points[i])), () => {
    plain = run_command("face.xyz {options}")
    plain_faces = obj_at("face.obj").faces
    write_file("face.xyz", file_of(points))
    cleaned =
      run_command("face.xyz {options} --keep :3,:,: --keep :,:,0: --cut -1:0,:,1:1 --strays 30")
    expect plain.exit_code == 0 and cleaned.exit_code == 0

    drawings = [plain.stdout, cleaned.stdout].map(
      map => map.lines().filter(line => not line.contains("Cleaned")).join("\n")
    )
    expect drawings[0] == drawings[1]

    SavedObj { vertices, faces } = obj_at("face.obj")
    expect faces == plain_faces.map(face => face.map(corner => left[corner - 1] + 1))
    expect vertices.size == points.size
    for i, vertex in vertices {
      [east, north, up] = points[i]
      expect (vertex - vec3(F64(east), F64(north), F64(up))).length() <= 0.001
    }

    kept = number(before(after(cleaned.stdout, "Cleaned: "), " of 103 points"))
    (cropped, stray) = (points.size - uncropped.size, uncropped.size - left.size)
    expect cleaned.stderr.contains(
      "clean: {cropped} cropped, {stray} stray, {F64(left.size) - kept} thinned\n"
    )
  })
}
