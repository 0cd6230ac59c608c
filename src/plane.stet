// Fits the plane that has the least sum of squared perpendicular distances to the points. Unlike a
// fit of height against position, that works at any dip.
import vectors { vec3 }
import extra/space
import ./coordinates { Point, Unit }

type Matrix = space.Mat3<F64>

// `normal` has a length of 1.
pub data Plane { centre: Point, normal: Point }

pub type NoPlane = too_few_points | on_one_line

pub fn Plane.distance_to(self, point: Point) -> F64 { (point - @centre).dot(@normal) }

pub fn Plane.reversed(self) -> Plane { Plane { centre: @centre, normal: @normal * -1.0 } }

// The result's normal may point to either side.
pub fn fit(points: [Point], unit: Unit) -> Plane {
  if points.size < 3 { fail NoPlane.too_few_points }

  centre = centroid(points)
  (thinnest, middle, widest) = principal_axes(covariance(points, centre))

  // Points are on one line if their width is under a micrometre, or is lost in rounding.
  width = middle.variance.abs().sqrt()
  if width * unit.micrometres < 1.0 or width < 1e-6 * widest.variance.sqrt() {
    fail NoPlane.on_one_line
  }

  Plane { centre, normal: thinnest.direction }
}

// This adds up offsets from the first point, since sums of map grid coordinates would lose digits.
fn centroid(points: [Point]) -> Point {
  require points.size > 0

  var total = Point.zero()
  for point in points { total += point - points[0] }
  points[0] + total / F64(points.size)
}

fn covariance(points: [Point], centre: Point) -> Matrix {
  var total = Matrix.from_scale(Point.zero())
  for point in points {
    offset = point - centre
    total += Matrix { x: offset * offset.x, y: offset * offset.y, z: offset * offset.z }
  }

  total / F64(points.size)
}

data PrincipalAxis { variance: F64, direction: Point }

// Jacobi's method converges quadratically, and reaches full precision in about five sweeps.
const sweeps = 12

// Returns a symmetric matrix's eigenvalues and eigenvectors, from the least value to the greatest.
fn principal_axes(symmetric: Matrix) -> (PrincipalAxis, PrincipalAxis, PrincipalAxis) {
  var directions = [vec3(1.0, 0.0, 0.0), vec3(0.0, 1.0, 0.0), vec3(0.0, 0.0, 1.0)]
  for _ in 0..sweeps {
    for (i, j) in [(0, 1), (0, 2), (1, 2)] {
      (directions[i], directions[j]) = decorrelated(symmetric, directions[i], directions[j])
    }
  }

  var axes = directions.map(direction => PrincipalAxis {
    variance: direction.dot(symmetric.apply(direction)),
    direction,
  })

  axes.sort_by(axis => axis.variance)
  (axes[0], axes[1], axes[2])
}

// Turns two perpendicular directions in their plane, by the least angle that leaves no covariance
// between them.
fn decorrelated(symmetric: Matrix, u: Point, v: Point) -> (Point, Point) {
  between = u.dot(symmetric.apply(v))
  if between == 0.0 { return (u, v) }

  difference = u.dot(symmetric.apply(u)) - v.dot(symmetric.apply(v))
  angle = (2.0 * between / difference).atan() / 2.0
  (u * angle.cos() + v * angle.sin(), v * angle.cos() - u * angle.sin())
}
