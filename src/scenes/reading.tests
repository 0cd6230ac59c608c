// How the command reads a point file: its columns, line endings, header and count.
import server/scenarios { CommandResult, read_file, run_command, write_file }
import ../main { expect_refusal, pyramid, refusal, wall, with_scan }

test "a bad line and a missing file are reported" with scenarios {
  with_scan("1 2 3\n4 5\n", () => {
    expect run_command("face.xyz 100")
      == refusal(1, "line 2: expected three numbers: east, north and up")
    expect run_command("x 100") == refusal(2, "\"x\": no such file or folder")
  })
}

fn not_a_point(line: Int) -> CommandResult {
  refusal(1, "line {line}: expected three numbers: east, north and up")
}

test "an empty coordinate between tabs isn't filled from a further column" with scenarios {
  (points, line) = each(
    ("x\ty\tz\tintensity\n-1\t10\t0\t7\n1\t10\t0\t7\n1\t10\t2\t7\n-1\t10\t2\t7\n0\t\t1\t7\n", 6),
    (
      "-1\t10\t0\t9\t8\t7\n1\t10\t0\t9\t8\t7\n\t\t\t9\t8\t7\n"
        + "1\t10\t2\t9\t8\t7\n-1\t10\t2\t9\t8\t7\n0\t9.5\t1\t9\t8\t7\n",
      3,
    ),
    ("-1\t10\t0\t9,8,7\n\t\t\t9,8,7\n1\t10\t0\t9,8,7\n1\t10\t2\t9,8,7\n", 2),
  )
  expect_refusal(points, "100 --facing 180", not_a_point(line))
}

test "a number between tabs isn't split at the spaces between its thousands" with scenarios {
  (points, options, line) = each(
    (
      "-900\t800\t0\n900\t800\t0\n900\t800\t2 000\n-900\t800\t2 000\n0\t700\t1 000\n",
      "20 --units mm",
      4,
    ),
    (
      "2 600 099\t1 200 210\t900\n2 600 101\t1 200 210\t900\n2 600 101\t1 200 210\t902\n"
        + "2 600 099\t1 200 210\t902\n2 600 100\t1 200 209.5\t901\n",
      "100",
      2,
    ),
  )
  expect_refusal("x\ty\tz\n{points}", "{options} --facing 180", not_a_point(line))
}

// Expects the map and the summary of the plain wall.
fn expect_wall(points: Str, options: Str = "") {
  with_scan(wall, () => {
    plain = run_command("face.xyz 100 {options}")
    write_file("face.xyz", points)
    expect plain.exit_code == 0 and run_command("face.xyz 100 {options}") == plain
  })
}

test "between tabs, a number may be padded, and further columns may hold anything" with scenarios {
  expect_wall(
    "x\ty\tz\tnote\tintensity\n -1\t 10 \t 0\t\t7\n  1\t 10 \t 0\tbolt 2\t7\n\t\t\t\t\n"
      + "  1\t 10 \t 2\t\t\n -1\t 10 \t 2\twet, loose\t7\n  0\t 9.5\t 1\t\t7\n"
  )
}

test "three tabs before a color are empty coordinates in a tab-separated file" with scenarios {
  expect_refusal("\t\t\t9,8,7\n{wall.replace(" ", "\t")}", "100", not_a_point(1))
}

test "three tabs before a point only indent it in a comma-separated file" with scenarios {
  expect_wall("-1,10,0\n1,10,0\n1,10,2\n-1,10,2\n\t\t\t0,9.5,1\n", "--facing 180")
}

test "a carriage return alone ends a line, in a whole file or in a part of one" with scenarios {
  expect_wall(
    each("-1 10 0\n1 10 0\r\n1 10 2\n-1 10 2\r# the bulge\r0 9.5 1\r", wall.replace("\n", "\r"))
  )
}

table Ending      | text: Str {
  line_feed       | "\n"
  carriage_return | "\r"
  both            | "\r\n"
}

table Entry    | text: Str {
  blank        | ""
  comment      | "# 1 2 3"
  count        | "7"
  header       | "x,y,z"
  point        | "0.5 9.75 1"
  tabbed_point | "-0.5\t9.9\t1.5\t7"
  damaged      | "1 2"
}

test "the kind of line ending changes neither the points nor a refusal" (
  drawn: List<(Entry, Ending)>,
  wall_ending: Ending,
) with scenarios {
  var lines = drawn.map(((entry, ending)) => (copy entry.text, ending))
  at = min(each(0, 1, 3), lines.size)
  for point in wall.lines() { lines.insert(at, (copy point, wall_ending)) }

  start = each("", "\u{feff}")
  plain = start + lines.map(((line, _)) => "{line}\n").join("")
  var mixed = copy start
  for (line, ending) in lines {
    // A blank line's line feed would make a pair with the carriage return before it.
    would_pair = mixed.ends_with("\r") and line.is_empty() and ending == :line_feed
    mixed.add("{line}{if would_pair { "\r\n" } else { ending.text }}")
  }

  with_scan(plain, () => {
    (expected, mesh) = (run_command("face.xyz 100 --mesh plain.obj"), read_file("plain.obj"))
    write_file("face.xyz", mixed)
    expect run_command("face.xyz 100 --mesh mixed.obj") == expected
    expect read_file("mixed.obj") == mesh
  })
}

test "a header with its columns in another order is refused by its line" with scenarios {
  points = each(
    "north,east,up\n10,-1,0\n10,1,0\n10,1,2\n10,-1,2\n9.5,0,1\n",
    "Point ID,X,Y,Z\n1,-1,10,0\n2,1,10,0\n3,1,10,2\n4,-1,10,2\n5,0,9.5,1\n",
    "y\tx\tz\tR,G,B\n{wall.replace(" ", "\t").replace("\n", "\t9,8,7\n")}",
  )
  (start, line) = each(("", 1), ("\u{feff}", 1), ("# station 3\n\n", 3))
  message = "line {line}: the header's columns must be east, north and up, in that order"
  expect_refusal("{start}{points}", "100", refusal(1, message))
}

test "a header in the right order may give units, and name a further column as up" with scenarios {
  points = "-1 10 0 1.5\n1 10 0 1.5\n1 10 2 3.5\n-1 10 2 3.5\n0 9.5 1 2.5\n"
  with_scan("X (m) Y (m) Z (m) Height\n{points}", () => {
    ran = run_command("face.xyz 100")
    expect ran.exit_code == 0 and ran.stderr.contains("faces 180.0°")
    write_file("face.xyz", points)
    expect run_command("face.xyz 100") == ran
  })
}

test "a header that names another unit than the one in use is refused" with scenarios {
  (options, in_use) = each(("", "m"), ("--units m", "m"), ("--units cm", "cm"))
  (start, line) = each(("", 1), ("# station 3\n", 2))
  units = "the header names the unit ft, but the unit in use is {in_use}"
  expect_refusal(
    "{start}X (ft),Y (ft),Z (ft)\n{wall.replace(" ", ",")}",
    "100 {options}",
    refusal(1, "line {line}: {units}. All three coordinates are read in the unit of --units"),
  )
}

test "a header may name the unit in use, and another for a further column" with scenarios {
  with_scan("X [FT] Y [FT] Z [FT] Error (mm)\n{wall.replace("\n", " 3\n")}", () => {
    ran = run_command("face.xyz 100 --units ft -o map.svg")
    expect ran.exit_code == 0 and ran.stderr.contains("to +121.92 mm")
  })
}

test "a file with fewer points than its count is refused" with scenarios {
  message = "the file seems cut short: its header's count is 6, but it has 5 points"
  expect_refusal("6\n{pyramid}", "100", refusal(1, message))
}

type Count = Int where 0 <= it <= 2_000

test "a file is mapped whole if it meets its count, and refused if it doesn't" (drawn: Count)
    with scenarios {
  count = each(drawn, 4, 5, 6, Int.max_value())
  points = "# station 3\n\n{pyramid}// the end\n"
  with_scan(points, () => {
    whole = run_command("face.xyz 100")
    write_file("face.xyz", "# a .pts file\n {count}\r\n{points}")
    short =
      "the file seems cut short: its header's count is {count.with_commas()}, but it has 5 points"
    expect run_command("face.xyz 100") == if count <= 5 { whole } else { refusal(1, short) }
  })
}

// Only a cut in the very last number can't be seen.
test "a file with a count is known to be cut short, wherever it was cut" with scenarios {
  file = "5\n{pyramid}"
  with_scan(file[..each(1..file.size - 1)], () => {
    ran = run_command("face.xyz 100")
    expect ran.exit_code == 1 and ran.stdout == ""
    expect ran.stderr.contains("the file seems cut short: its header's count is 5, but it has ")
  })
}

test "a count doesn't hide a bad line, which is put down to a cut only at the end" with scenarios {
  bad = "line 7: expected three numbers: east, north and up"
  (points, message) = each(
    (
      "9\n{pyramid}1 2",
      "{bad}; the file seems cut short: its header's count is 9, but it has 5 points",
    ),
    ("9\n{pyramid}1 2\n{pyramid}", bad),
    ("5\n{pyramid}1 2", bad),
  )
  expect_refusal(points, "100", refusal(1, message))
}
