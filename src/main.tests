// These tests run the real main on a simulated machine.
import server/scenarios { CommandResult, run_command }

// A 2 m square that faces south, 10 m north of the scanner. Its middle bulges by 250 mm.
const pyramid = "-1 10 0\n1 10 0\n1 10 2\n-1 10 2\n0 9.75 1\n"

fn with_scan(points: Str, scene: fn()) {
  scenarios.run(main, autostart: false, files: [("face.xyz", points)], scene)
}

fn refusal(exit_code: u8, message: Str) -> CommandResult {
  CommandResult { exit_code, stderr: "relief: {message}\n" }
}

test "the points are counted" with scenarios {
  with_scan(pyramid, () => {
    expect run_command("face.xyz") == CommandResult { stderr: "5 points\n" }
  })
}

test "a bad line and a missing file are reported" with scenarios {
  with_scan("1 2 3\n4 5\n", () => {
    expect run_command("face.xyz")
      == refusal(1, "line 2: expected three numbers: east, north and up")
    expect run_command("x") == refusal(2, "\"x\": no such file or folder")
  })
}
