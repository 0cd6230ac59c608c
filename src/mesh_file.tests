import vectors { vec3 }

test "the tolerance is 0.01 mm in any unit" {
  expect is_within_tolerance(vec3(0.0, 0.000009, 0.0), Point.zero(), :m)
  expect not is_within_tolerance(vec3(0.0, 0.000008, 0.000008), Point.zero(), :m)
  expect is_within_tolerance(vec3(0.009, 0.0, 0.0), Point.zero(), :mm)
  expect not is_within_tolerance(vec3(0.011, 0.0, 0.0), Point.zero(), :mm)
}
