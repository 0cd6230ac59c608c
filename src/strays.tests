import random
import vectors { vec3 }

// A place is a stray if fewer than four other places are within the radius. This plain version
// compares every pair, and uses none of the program's geometry.
fn plain_strays(places: [Place], radius: Int) -> Set<Place> {
  distinct = Set.of(places).keys()
  Set.of(distinct.filter(a => {
    near = distinct.count(b => {
      b != a and (a.0 - b.0).pow(2) + (a.1 - b.1).pow(2) + (a.2 - b.2).pow(2) <= radius * radius
    })

    near < 4
  }))
}

// On so small a lattice, many places are copies, or are exactly the radius apart.
type Small = Int where -3 <= it <= 3

test "the strays on a lattice are those of the plain rule, at any scale" (
  drawn: List<(Small, Small, Small)>,
) {
  (radius, scale) = (each(1..=7), each(1, 30_000_000_000_000))
  places: List<Place> = drawn.map(((x, y, z)) => (x, y, z))
  expected = plain_strays(places, radius).keys()
  expect find(places.map(place => scaled(place, scale)), radius * scale)
    == Set.of(expected.map(place => scaled(place, scale)))
}

fn scaled(place: Place, scale: Int) -> Place { (place.0 * scale, place.1 * scale, place.2 * scale) }

test "the strays in a cloud, where only some are strays, are those of the plain rule" {
  var rng = random.new(each(0..4))
  radius = each(1, 2, 3, 4, 5, 8, 13, 100, 1_001)
  reach = 3 * radius
  places: List<Place> = List.filled_by(300, _ => {
    (rng.between(-reach, reach), rng.between(-reach, reach), rng.between(-reach, reach))
  })

  found = find(places, radius)
  expect found == plain_strays(places, radius)
  expect 0 < found.size < Set.of(places).size
}

// The arms aren't near each other, so they're strays, but they still support the middle.
test "four neighbours at exactly the radius are enough, though they're strays themselves" {
  at = each(-6..6)
  arms: List<Place> = [(at + 3, 4, 0), (at - 3, -4, 0), (at, 0, 5), (at, 0, -5)]
  expect find(arms + [(at, 0, 0)], 5) == Set.of(arms)
  expect find(arms + [(at, 0, 0)], 4).size == 5
}

test "copies are one place, to themselves and to their neighbours" {
  line: List<Place> = List.filled_by(40, i => (i % 4, 0, 0))
  radius = each(4, Int.max_value())
  expect find(line, radius).size == 4
  expect find(line + [(4, 0, 0)], radius).is_empty()
}

test "coordinates are rounded to the micrometre, in any unit" {
  expect place_of(vec3(0.0000004, -0.0000006, 5_100_209.999_999_9), :m)
    == (0, -1, 5_100_210_000_000)
  expect place_of(vec3(1.0, -0.0, 0.00001), :ft) == (304_800, 0, 3)
}
