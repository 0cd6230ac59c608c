// Turns points between the scanner's coordinates and the frame in which the fitted plane lies flat.
import vectors { vec3 }
import extra/space
import ./coordinates { Point, Unit }
import ./grid { Spot, nearest }
import ./orientation
import ./plane { Plane }

pub type Frame { to_scanner: space.Pose<F64>, to_flat: space.Pose<F64>, unit: Unit }

// The plane's normal has to point out of the rock. The x axis is level, so the map is upright.
pub fn Frame.new(plane: Plane, unit: Unit) -> Frame {
  right = if orientation.is_level(plane) {
    vec3(0.0, 1.0, 0.0).cross(plane.normal)  // This puts north at the top, from either side.
  } else {
    vec3(0.0, 0.0, 1.0).cross(plane.normal).normalize() else panic("the plane isn't level")
  }

  axes = space.Mat3 { x: right, y: plane.normal.cross(right), z: plane.normal }
  turn = space.Quat.from_mat3(axes) else panic("the axes are perpendicular and right-handed")
  to_scanner = space.Pose { turn, at: plane.centre }
  Frame { to_scanner, to_flat: to_scanner.inverse(), unit }
}

pub fn Frame.flatten(self, point: Point) -> Spot {
  flat = @to_flat.transform_point(point) * @unit.micrometres
  Spot { x: nearest(flat.x), y: nearest(flat.y), depth: nearest(flat.z) }
}

pub fn Frame.turn_back(self, spot: Spot) -> Point {
  flat = vec3(F64(spot.x), F64(spot.y), F64(spot.depth))
  @to_scanner.transform_point(flat / @unit.micrometres)
}

// Turns a direction in the flat frame into the scanner's. Its length stays the same.
pub fn Frame.turn_back_direction(self, direction: Point) -> Point {
  @to_scanner.turn.rotate(direction)
}

pub fn Frame.outward(self) -> Point { @turn_back_direction(vec3(0.0, 0.0, 1.0)) }
