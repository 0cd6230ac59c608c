// Positions in the flattened frame. They're whole micrometres, so every test of them is exact, and
// rounding can't make two tests disagree.
import big

// The bound leaves room for the product of two differences in an i128.
pub type Micrometres = Int where -(1 << 61) <= it <= 1 << 61

pub fn nearest(micrometres: F64) -> Micrometres {
  micrometres.round().to_int(-(1 << 61), 1 << 61) else panic("coordinates were checked when read")
}

// As someone who faces the rock sees it, x is to the right, y is up the face, and depth is toward
// them. So a bulge has a positive depth, and a hollow a negative one.
pub data Spot { x: Micrometres, y: Micrometres, depth: Micrometres = 0 }

pub fn Spot.is_over(self, other: Spot) -> Bool { @x == other.x and @y == other.y }

// Twice the area of a triangle, which is positive if its corners run counterclockwise.
pub fn turn(a: Spot, b: Spot, c: Spot) -> i128 {
  i128(b.x - a.x) * (c.y - a.y) - i128(b.y - a.y) * (c.x - a.x)
}

fn distance_squared(a: Spot, b: Spot) -> i128 {
  i128(b.x - a.x) * (b.x - a.x) + i128(b.y - a.y) * (b.y - a.y)
}

pub fn longest_side_squared(a: Spot, b: Spot, c: Spot) -> i128 {
  max(distance_squared(a, b), max(distance_squared(b, c), distance_squared(c, a)))
}

// Whether `d` is strictly inside the circle through `a`, `b` and `c`, which run counterclockwise.
pub fn is_in_circle(a: Spot, b: Spot, c: Spot, d: Spot) -> Bool {
  (da, db, dc) = (distance_squared(d, a), distance_squared(d, b), distance_squared(d, c))
  (ta, tb, tc) = (turn(d, b, c), turn(d, c, a), turn(d, a, b))

  // Within 2 km, which is nearly always, each factor is under 2^62.
  if max(da, max(db, dc)) < 1 << 62 {
    return i128(Int(da)) * Int(ta) + i128(Int(db)) * Int(tb) + i128(Int(dc)) * Int(tc) > 0
  }

  product(da, ta).add(product(db, tb)).add(product(dc, tc)).sign() > 0
}

fn product(a: i128, b: i128) -> big.Integer {
  big.Integer.from_i128(a).mul(big.Integer.from_i128(b))
}

test "the circle test is exact at any size" {
  unit = each(1, 1_000, 214_748_364, 214_748_365, 1 << 58)
  a = Spot { x: 5 * unit, y: 0 }
  b = Spot { x: 3 * unit, y: 4 * unit }
  c = Spot { x: -4 * unit, y: 3 * unit }
  expect is_in_circle(a, b, c, Spot { x: -5 * unit + 1, y: 0 })
  expect not is_in_circle(a, b, c, Spot { x: -5 * unit, y: 0 })
  expect not is_in_circle(a, b, c, Spot { x: -5 * unit, y: 1 })
}
