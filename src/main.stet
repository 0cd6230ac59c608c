// The command line, and all reading and writing of files.
import cli
import io
import system
import ./scan { Scan }

// Draws depth contours of a rock face from its laser scan.
data Options {
  points: cli.File,       // a text file with east, north and up on each line
  units: scan.Unit = :m,  // the unit of the file's coordinates
}

Options is cli.Cli { points as "POINTS", units as "--units" }

// The ways that a run can fail. Each one holds the message for the user.
type Failure = bad_scan(Text) | cannot_start(Text)

fn read_scan(path: Path, unit: scan.Unit) -> Scan {
  var scanned = Scan.new(unit)
  io.reader(path).each_line(system.no_limit, line => scanned.add_line(line)) catch e {
    match e {
      scan.BadLine(bad) => fail Failure.bad_scan("line {bad.number}: {bad.problem.message}")
      io.Error(reason) => fail Failure.cannot_start("{reason}")
    }
  }

  scanned
}

fn run(options: Options) {
  scanned = read_scan(options.points.path(), options.units)
  io.print_error("{scanned.points.size.with_noun("point", "points")}")
}

fn report_error(exit_code: u8, message: Str) -> u8 {
  io.report(exit_code, "relief: {system.unquoted_line(message)}")
}

fn main() -> u8 {
  options = cli.read<Options>("relief") catch e { return cli.report(e) }
  run(options) catch failure {
    return match failure {
      :bad_scan(message) => report_error(1, message)
      :cannot_start(message) => report_error(2, message)
    }
  }

  0
}
