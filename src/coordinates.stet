// The scan's own coordinates, which are east, north and up, and the units that they may be in.
import vectors

pub type Point = vectors.Vec3<F64>

pub table Unit | micrometres: F64 {
  m            | 1_000_000.0
  cm           | 10_000.0
  mm           | 1_000.0
  ft           | 304_800.0
}
