// How the command admits that it assumed which side of the face is the open air.
import server/scenarios { read_file, run_command }
import ../made_up_rock { Facing, Lean, Rock }
import ../main { expect_refusal, origin_warning, refusal, wall, with_scan }
import ../printed_map { number }

test "a guess at the outside is admitted, and --facing settles it" with scenarios {
  with_scan("0 0 0\n1 0 0\n0 0 1\n", () => {
    expect run_command("face.xyz 100").stderr
      .contains("(S)\nwarning: which side is open air is a guess")

    expect run_command("face.xyz 100").stdout.contains("side guessed")

    settled = run_command("face.xyz 100 --facing 20")
    expect settled.stderr.contains("faces 000.0° (N)") and not settled.stderr.contains("warning")
    expect not settled.stdout.contains("side guessed")
    expect run_command("face.xyz 100 --facing 90")
      == refusal(2, "--facing points along the face, and not out of it")
    expect run_command("face.xyz 100 --facing {each("361", "-1", "nan")}").exit_code == 2
  })
}

test "the side of a wall on a map grid is guessed" with scenarios {
  corners = "499999 5000010 0\n500001 5000010 0\n500001 5000010 2\n499999 5000010 2\n"
  with_scan("{corners}500000 5000009.5 1\n", () => {
    ran = run_command("face.xyz 100 -o map.svg")
    expect ran.exit_code == 0 and ran.stdout == ""
    expect ran.stderr.contains("(S)\nwarning: which side is open air is a guess")
  })
}

test "a --facing that's within 5 degrees of the face's line is refused" with scenarios {
  message = "--facing points along the face, and not out of it"
  expect_refusal(wall, "100 --facing 94", refusal(2, message))
}

// This wall faces north, and the origin of its site grid is inside the hill.
test "a side that's taken from the origin is admitted, and --facing settles it" with scenarios {
  with_scan("999 1000 100\n1001 1000 100\n1001 1000 102\n999 1000 102\n1000 1000.5 101\n", () => {
    assumed = run_command("face.xyz 100 -o map.svg")
    expect assumed.exit_code == 0 and assumed.stdout == ""
    expect assumed.stderr.contains("faces 180.0° (S)\n{origin_warning}")
    expect (read_file("map.svg") else "").contains("open air (side taken from the origin). The")

    settled = run_command("face.xyz 100 --facing 0")
    expect settled.stderr.contains("faces 000.0° (N)\nmesh:")
    expect settled.stdout.contains("open air. The")
  })
}

// The scan is moved along its y axis, which puts the origin in the air, in the hill or far away.
test "the map and the summary both admit any side that --facing didn't settle" (
  facing: Facing,
  lean: Lean,
  is_level: Bool,
  is_facing_given: Bool,
) with scenarios {
  shift = each(0.0, 10.0, -1_400.0, 1_400.0, 20_000.0)
  rock = Rock.new(1, facing, if is_level { 90 } else { lean }, 1_000.0)
  lines = rock.scan(false).lines().map(line => {
    [east, north, up] = line.words().list() else panic("it's a point")
    "{east} {number(north) + shift} {up}\n"
  })

  with_scan(lines.join(""), () => {
    ran = run_command("face.xyz 100 {if is_facing_given { "--facing {facing}" } else { "" }}")
    expect ran.exit_code == 0

    // No bearing can say which side of level ground is open.
    admissions = if is_facing_given and not is_level { 0 } else { 1 }
    expect ran.stderr.count("warning: ") == admissions and ran.stdout.count("(side ") == admissions
    expect ran.stderr.contains(origin_warning) == ran.stdout.contains("taken from the origin")
  })
}
