import random

fn random_direction(edit rng: random.Rng) -> Point {
  vec3(rng.normal(), rng.normal(), rng.normal()).normalize() else panic("it isn't zero")
}

fn squared_distances(plane: Plane, points: [Point]) -> F64 {
  points.sum(point => plane.distance_to(point).powi(2))
}

test "points on a plane give that plane, even on a map grid" (seed: u32) {
  var rng = random.new(seed)
  normal = random_direction(edit rng)
  origin = each(Point.zero(), vec3(512_345.0, 5_432_100.0, 1_800.0))
  points = List.filled_by(20, _ => origin + random_direction(edit rng).cross(normal) * 30.0)

  plane = fit(points, :m)
  expect plane.normal.cross(normal).length() < 1e-9
  expect plane.normal.length().is_near(1.0, 1e-12)
  expect plane.distance_to(origin).abs() < 1e-8
}

test "no other plane is closer to a rough cloud" (seed: u32) {
  var rng = random.new(seed)
  points = List.filled_by(12, _ => vec3(rng.normal(), rng.normal(), rng.normal()))

  best = fit(points, :m)
  for _ in 0..30 {
    step = 0.1.powi(rng.below(4))
    normal = (best.normal + random_direction(edit rng) * step).normalize_or_zero()
    centre = best.centre + random_direction(edit rng) * (step * F64(rng.below(2)))
    expect squared_distances(best, points)
      <= squared_distances(Plane { centre, normal }, points) + 1e-12
  }
}

test "an upright square at 45 degrees, whose east and north vary equally" {
  square = [vec3(0.0, 0.0, 0.0), vec3(1.0, 1.0, 0.0), vec3(1.0, 1.0, 1.0), vec3(0.0, 0.0, 1.0)]
  expect fit(square, :m).normal.cross(vec3(1.0, -1.0, 0.0)).length() < 1e-12
}

test "too few points, or points on one line, have no plane" {
  expect fit(List.filled(each(0..3), Point.zero()), :m) fails :too_few_points

  step = each(Point.zero(), vec3(0.0, 0.0, 1.0), vec3(0.1, 0.2, 0.3), vec3(1e6, 3e6, -7e6))
  expect fit(List.filled_by(9, i => vec3(5.0, 6.0, 7.0) + step * F64(i)), :m) fails :on_one_line
}

// Width and length are measured from the middle.
test "a strip is a line if it's under a micrometre wide, or a millionth of its length" {
  unit = each(Unit.all)
  (length, least_width) = each((1e3, 1.0), (1e9, 1e3))
  for share in [0.9, 1.1] {
    strip = [(-1.0, -1.0), (1.0, -1.0), (1.0, 1.0), (-1.0, 1.0)].map(((x, z)) => {
      vec3(x * length, 0.0, z * least_width * share) / unit.micrometres
    })

    if share < 1.0 {
      expect fit(strip, unit) fails :on_one_line
    } else {
      expect fit(strip, unit).normal.y.abs() == 1.0
    }
  }
}
