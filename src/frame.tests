import random

test "someone who faces a south wall has east on their right, and bulges toward them" {
  frame = Frame.new(Plane { centre: vec3(0.0, 10.0, 1.0), normal: vec3(0.0, -1.0, 0.0) }, :m)
  expect frame.flatten(vec3(2.0, 9.75, 4.0)) == Spot { x: 2_000_000, y: 3_000_000, depth: 250_000 }
}

test "an overhang that faces east has north on the right, and is still upright" {
  frame = Frame.new(Plane { centre: Point.zero(), normal: vec3(0.8, 0.0, -0.6) }, :mm)
  expect frame.flatten(vec3(3.0, 1.0, 4.0)) == Spot { x: 1_000, y: 5_000, depth: 0 }
}

test "level ground has north at the top" {
  frame = Frame.new(Plane { centre: Point.zero(), normal: vec3(0.0, 0.0, 1.0) }, :ft)
  expect frame.flatten(vec3(1.0, 10.0, -1.0)) == Spot { x: 304_800, y: 3_048_000, depth: -304_800 }
}

fn random_point(edit rng: random.Rng, reach: F64) -> Point {
  vec3(rng.float() - 0.5, rng.float() - 0.5, rng.float() - 0.5) * (2.0 * reach)
}

test "a point comes back within 2 micrometres, out to the largest coordinates" (
  seed: u32,
  unit: Unit,
) {
  var rng = random.new(seed)
  reach = each(1e7, 1e14) / unit.micrometres
  normal = random_point(edit rng, 1.0).normalize_or_zero()
  frame = Frame.new(Plane { centre: random_point(edit rng, reach), normal }, unit)

  point = random_point(edit rng, reach)
  expect (frame.turn_back(frame.flatten(point)) - point).length() * unit.micrometres < 2.0
}
