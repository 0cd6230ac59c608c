// The ways that a run can fail, and their exit codes.
import io
import system

// Each one holds the message for the user, unless printing it would damage the scan.
pub type Failure = bad_scan(Text) | cannot_start(Text) | write_failed(Text) | stderr_is_scan

// Prints the message, and returns the exit code.
pub fn Failure.report(self) -> u8 {
  match self {
    :bad_scan(message) => report_error(1, message)
    :cannot_start(message) => report_error(2, message)
    :write_failed(message) => report_error(3, message)
    :stderr_is_scan => 2
  }
}

fn report_error(exit_code: u8, message: Str) -> u8 {
  io.report(exit_code, "relief: {system.unquoted_line(message)}")
}
