// Why no two triangles overlap.
//
// Drop a plumb line from any place. Count 1 for each side that passes under it from left to right,
// and -1 for each that passes from right to left. A counterclockwise triangle's sides add up to 1
// if the place is inside it, and never to less than 0. The scaffold's add up to at most 1. A split
// or a flip only adds and removes pairs of opposite sides, which cancel, so the total over all
// triangles stays at most 1. So no place is inside two.
part of mesh

spec fn corner_at(spots: [Spot], corner: Int) -> Spot {
  if 0 <= corner < spots.size { return spots[corner] }
  if corner == -3 { return Spot { x: -far, y: -far } }
  if corner == -2 { Spot { x: far, y: -far } } else { Spot { x: 0, y: far } }
}

spec fn is_sound(spots: [Spot], t: Triangle) -> Bool {
  t.a != t.b
    and t.b != t.c
    and t.c != t.a
    and -3 <= t.a < spots.size
    and -3 <= t.b < spots.size
    and -3 <= t.c < spots.size
    and area(corner_at(spots, t.a), corner_at(spots, t.b), corner_at(spots, t.c)) >= 0
}

// How far the spot is to the right of the plumb line.
spec fn offset(a: Spot, place: Place) -> Int {
  opaque
  a.x * place.per - place.x
}

spec fn passes_under(a: Spot, b: Spot, place: Place) -> Bool {
  offset(a, place) <= 0 and offset(b, place) > 0 and side_of(a, b, place) > 0
}

spec fn crossing(a: Spot, b: Spot, place: Place) -> Int {
  (if passes_under(a, b, place) { 1 } else { 0 }) - (if passes_under(b, a, place) { 1 } else { 0 })
}

spec fn winding(spots: [Spot], t: Triangle, place: Place) -> Int {
  (a, b, c) = (corner_at(spots, t.a), corner_at(spots, t.b), corner_at(spots, t.c))
  crossing(a, b, place) + crossing(b, c, place) + crossing(c, a, place)
}

spec fn layers(spots: [Spot], triangles: [Triangle], place: Place) -> Int {
  triangles.sum(triangle => winding(spots, triangle, place))
}

// The three sides' values are the place's weights for the opposite corners.
proof fn weights(a: Spot, b: Spot, c: Spot, place: Place) {
  claim side_of(a, b, place) + side_of(b, c, place) + side_of(c, a, place)
    == area(a, b, c) * place.per
  claim side_of(a, b, place) * offset(c, place)
      + side_of(b, c, place) * offset(a, place)
      + side_of(c, a, place) * offset(b, place)
    == 0
  claim if place.per > 0 and offset(a, place) == 0 and offset(b, place) == 0 {
    side_of(a, b, place) == 0
  }

  claim side_of(b, a, place) == -side_of(a, b, place)
  claim side_of(c, b, place) == -side_of(b, c, place)
  claim side_of(a, c, place) == -side_of(c, a, place)
}

proof fn product_sign(x: Int, y: Int) {
  claim (x * y > 0) == ((x > 0 and y > 0) or (x < 0 and y < 0))
  claim (x * y == 0) == (x == 0 or y == 0)
}

proof fn winds_once(spots: [Spot], t: Triangle, place: Place) {
  require is_sound(spots, t) and place.per > 0
  claim winding(spots, t, place) >= 0
  claim if is_inside(spots, t, place) { winding(spots, t, place) == 1 }

  (a, b, c) = (corner_at(spots, t.a), corner_at(spots, t.b), corner_at(spots, t.c))
  weights(a, b, c, place)
  product_sign(side_of(a, b, place), offset(c, place))
  product_sign(side_of(b, c, place), offset(a, place))  // Each side has the same step.
  product_sign(side_of(c, a, place), offset(b, place))
}

proof fn fewer_layers(
  spots: [Spot],
  triangles: [Triangle],
  keep: fn(Triangle) -> Bool,
  place: Place,
) {
  require place.per > 0 and every t in triangles { is_sound(spots, t) }
  claim layers(spots, triangles.filter(keep), place) <= layers(spots, triangles, place)

  prove every t in triangles { winding(spots, t, place) >= 0 } by { winds_once(spots, t, place) }
}

proof fn one_layer(spots: [Spot], triangles: [Triangle], i: Int, j: Int, place: Place) {
  require place.per > 0 and every t in triangles { is_sound(spots, t) }
  require 0 <= i < triangles.size and 0 <= j < triangles.size
  require layers(spots, triangles, place) <= 1
  claim if is_inside(spots, triangles[i], place) and is_inside(spots, triangles[j], place) {
    i == j
  }

  prove every t in triangles { winding(spots, t, place) >= 0 } by { winds_once(spots, t, place) }

  winds_once(spots, triangles[i], place)
  winds_once(spots, triangles[j], place)
}
