// Reads a binary STL file back, for tests.
import vectors { vec3 }
import ./coordinates { Point }

pub data Facet { normal: Point, corners: List<Point> }

pub fn read_facets(file: [u8]) -> List<Facet> {
  count = Int(file.le32(80) else panic("it has a count"))
  expect file.size == 84 + 50 * count
  List.filled_by(count, i => {
    record = file[84 + 50 * i..][..50]
    expect record.le16(48) == 0
    corners = List.filled_by(3, corner => vector_at(record, 12 + 12 * corner))
    Facet { normal: vector_at(record, 0), corners }
  })
}

fn vector_at(record: [u8], at: Int) -> Point {
  vec3(float_at(record, at), float_at(record, at + 4), float_at(record, at + 8))
}

fn float_at(record: [u8], at: Int) -> F64 {
  F32.from_bits(record.le32(at) else panic("the record is whole"))
}

// The normal has length 1, is on the open-air side, and is at right angles to every side.
pub fn Facet.expect_true_normal(self, outward: Point) {
  expect @normal.length().is_near(1.0, 1e-6) and @normal.dot(outward) > 0.0
  for i, corner in @corners {
    side = @corners[(i + 1) % 3] - corner
    expect @normal.dot(side).abs() <= 1e-6 * side.length()
  }
}
