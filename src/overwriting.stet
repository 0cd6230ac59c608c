// Keeps the scan, the map and the mesh from sharing a file, by any name, link or redirection.
import io
import system
import ./failure { Failure }

// Without `out`, the map goes to standard output.
pub data Paths { points: Path, out: Path?, mesh: Path? }

pub fn Paths.refuse_overwriting(self) {
  Paths { points, out, mesh } = self

  // This goes first, since any other refusal would be printed into the scan.
  if shared_kind(points, "/dev/stderr") == :file { fail Failure.stderr_is_scan }

  if is_same_file(out, points) {
    fail Failure.cannot_start("--out would overwrite the point file")
  }

  if is_same_file(mesh, points) {
    fail Failure.cannot_start("--mesh would overwrite the point file")
  }

  if out is none and shared_kind(points, "/dev/stdout") == :file {
    fail Failure.cannot_start("standard output is the point file")
  }

  if is_same_file(out, mesh) {
    fail Failure.cannot_start("--out and --mesh are the same file")
  }

  // A terminal or /dev/null can take both, since nothing reads them back.
  if out is none
      and mesh is some(path)
      and shared_kind(path, "/dev/stdout") is some(kind)
      and kind != :char_device {
    fail Failure.cannot_start("standard output and --mesh are the same file")
  }
}

// If a standard stream leads to the same place as the path, this is the kind of file that's there.
fn shared_kind(path: Path, stream: Path) -> system.FileKind? {
  {
    stat = try io.stat(path)
    if io.is_same_file(path, stream) { stat.kind } else { none }
  } catch e {
    fail Failure.cannot_start("{e}")
  }
}

// Names that don't exist yet are compared by their full paths. Nothing else is, since a pipe such
// as /dev/fd/63 has no full path.
fn is_same_file(first: Path?, second: Path?) -> Bool {
  (some(a), some(b)) = (first, second) else return false
  {
    io.is_same_file(a, b)
      or (io.stat(a) is none and io.stat(b) is none and io.is_within(a, b) and io.is_within(b, a))
  } catch e {
    fail Failure.cannot_start("{e}")
  }
}
