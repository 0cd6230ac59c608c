import vectors { vec3 }

fn describe(normal: Point) -> Text {
  plane = Plane { centre: Point.zero(), normal: normal.normalize_or_zero() }
  attitude = Face { plane, evidence: :guess }.attitude()
  "{attitude.strike_and_dip()}; {attitude.outlook()}"
}

test "strike and dip follow the right-hand rule" {
  expect describe(vec3(1.0, 0.0, 1.0)) == "strike 000.0°, dip 45.0° E; faces 090.0° (E)"
  expect describe(vec3(0.0, 3.0.sqrt(), 1.0)) == "strike 270.0°, dip 60.0° N; faces 000.0° (N)"
  expect describe(vec3(-1.0, -1.0, 0.0)) == "strike 135.0°, dip 90.0° SW; faces 225.0° (SW)"
}

expect describe(vec3(0.0, -(3.0.sqrt()), -1.0))
  == "strike 270.0°, dip 60.0° N; faces 180.0° (S) and overhangs by 30.0°"

test "rounding gives neither a bearing of 360 nor an overhang of 0" {
  expect describe(vec3(1.0, 1e-5, -1e-5)) == "strike 000.0°, dip 90.0° E; faces 090.0° (E)"
}

expect describe(vec3(0.0, 0.0, 1.0)) == "no strike, dip 0.0°; faces up"
expect describe(vec3(0.0, 0.0, -1.0)) == "no strike, dip 0.0°; faces down"

// The normal of the upper side of a steep plane that dips south.
const upper = vec3(0.0, -0.96, 0.28)

// The rock has half a metre of relief. The answer mustn't depend on the fitted normal's sign.
fn outside(centre: Point, facing: Bearing? = none, normal: Point = upper) -> (Point, Evidence) {
  plane = Plane { centre, normal: normal * each(1.0, -1.0) }
  face = find_outside(plane, [centre + normal * 0.5, centre - normal * 0.5], :m, facing)
  (face.plane.normal, face.evidence)
}

test "the outside is where the scanner stands, even under an overhang" {
  expect outside(vec3(0.0, 20.0, 0.0)) == (upper, :scanner_at_origin)
  expect outside(vec3(0.0, -20.0, 0.0)) == (upper * -1.0, :scanner_at_origin)
}

test "an origin in the rock or on a map grid says nothing, so the upper side is guessed" {
  centre = each(Point.zero(), vec3(0.0, -0.4, 0.0), vec3(500_000.0, -5_000_000.0, 0.0))
  expect outside(centre) == (upper, :guess)
}

test "an upright plane is guessed to face south, or else east" {
  normal = each(vec3(0.0, -1.0, 0.0), vec3(-0.8, -0.6, 0.0), vec3(1.0, 0.0, 0.0))
  expect outside(Point.zero(), normal: normal) == (normal, :guess)
}

test "a rough bearing overrules the origin" {
  expect outside(vec3(0.0, 20.0, 0.0), each(0.0, 80.0, 280.0, 360.0))
    == (upper * -1.0, :given_bearing)
  expect outside(vec3(0.0, -20.0, 0.0), each(100.0, 180.0, 260.0)) == (upper, :given_bearing)
}

test "a bearing along the face is refused" {
  expect outside(Point.zero(), each(86.0, 90.0, 274.0)) fails BearingAlongFace {}
}

test "a bearing just over 5 degrees from the face's line is enough" {
  expect outside(Point.zero(), each(95.1, 264.9)) == (upper, :given_bearing)
  expect outside(Point.zero(), each(94.9, 265.1)) fails BearingAlongFace {}
}

test "the origin counts as the scanner out to 10 km, in any unit" {
  unit = each(Unit.all)
  (kilometres, evidence) = each((9.99, Evidence.scanner_at_origin), (10.01, Evidence.guess))
  centre = upper * (kilometres * 1e9 / unit.micrometres)
  expect find_outside(Plane { centre, normal: upper }, [centre], unit, none).evidence == evidence
}

test "an origin within a millimetre of a smooth wall says nothing, in any unit" {
  unit = each(Unit.all)
  (millimetres, evidence) = each((1.1, Evidence.scanner_at_origin), (0.9, Evidence.guess))
  centre = upper * (millimetres * 1e3 / unit.micrometres)
  expect find_outside(Plane { centre, normal: upper }, [centre], unit, none).evidence == evidence
}

test "a bearing is named for the nearest of eight compass points" {
  off = each(-22.0, 0.0, 22.0)
  expect List.filled_by(9, i => "{compass_point(F64(i) * 45.0 + off)}").join(" ")
    == "N NE E SE S SW W NW N"
}
