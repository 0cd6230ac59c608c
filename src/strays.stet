// Finds the places that have too few others near them. Space is cut into cubic cells, which are so
// small that a crowded cell needs no search. That keeps the work in proportion to the number of
// places, whatever the radius.
import ./coordinates { Point, Unit }
import ./grid { Micrometres, nearest }

// East, north and up.
pub type Place = (Micrometres, Micrometres, Micrometres)

pub type Radius = Int where it >= 1

// A place with fewer neighbours than this is a stray.
const least_neighbours = 4

pub fn place_of(point: Point, unit: Unit) -> Place {
  scaled = point * unit.micrometres
  (nearest(scaled.x), nearest(scaled.y), nearest(scaled.z))
}

type Cell = (Int, Int, Int)

data Site { cell: Cell, place: Place }

fn cell_of(place: Place, radius: Radius) -> Cell {
  side = radius / 2 + 1
  (place.0.floor_div(side), place.1.floor_div(side), place.2.floor_div(side))
}

fn is_within(a: Place, b: Place, radius: Radius) -> Bool {
  (east, north, up) = (i128(a.0 - b.0), i128(a.1 - b.1), i128(a.2 - b.2))
  east * east + north * north + up * up <= i128(radius) * radius
}

// The search's two shortcuts are safe. Any two places in one cell are within the radius of each
// other, and any two that are within it are at most two cells apart on each axis.
pub proof fn cells_fit_the_radius(a: Place, b: Place, radius: Radius) {
  spec (from, to) = (cell_of(a, radius), cell_of(b, radius))
  claim if from == to { is_within(a, b, radius) }
  claim if is_within(a, b, radius) {
    -2 <= from.0 - to.0 <= 2 and -2 <= from.1 - to.1 <= 2 and -2 <= from.2 - to.2 <= 2
  }

  along_one_axis(a.0, b.0, radius, radius / 2 + 1)
  along_one_axis(a.1, b.1, radius, radius / 2 + 1)
  along_one_axis(a.2, b.2, radius, radius / 2 + 1)
}

proof fn along_one_axis(a: Int, b: Int, radius: Int, side: Int) {
  require radius >= 1 and side == radius / 2 + 1

  spec apart = a.floor_div(side) - b.floor_div(side)
  spec square = (a - b) * (a - b)
  claim square >= 0
  claim if apart == 0 { 4 * square <= radius * radius }
  claim if square <= radius * radius { -2 <= apart <= 2 }

  prove if apart == 0 { -radius <= 2 * (a - b) <= radius }
  prove if square <= radius * radius { -radius <= a - b <= radius }
}

// The radius is in micrometres. A place that's listed several times counts once.
pub fn find(places: [Place], radius: Radius) -> Set<Place> {
  var sites = places.map(place => Site { cell: cell_of(place, radius), place })
  sites.sort_by(site => (site.cell, site.place))
  sites.dedup()

  var found = Set<Place>(), starts = [0; 25]
  for cellmates in sites.chunks_by(site => site.cell) {
    if cellmates.size > least_neighbours { continue }

    for site in cellmates {
      if is_stray(site, sites, radius, edit starts) { found.add(site.place) }
    }
  }

  found
}

// The nearest columns come first, since they usually settle it.
const steps = [0, -1, 1, -2, 2]

// The cells around a site make 25 upright columns, and each column is one stretch of the sorted
// sites. `starts` has where each began for an earlier site. Sites are judged in order, so a start
// only moves forward.
fn is_stray(site: Site, sites: [Site], radius: Radius, edit starts: [Int; 25]) -> Bool {
  var neighbours = 0
  for column, edit start in starts {
    (east, north) = (site.cell.0 + steps[column / 5], site.cell.1 + steps[column % 5])
    bottom = (east, north, site.cell.2 - 2)
    top = (east, north, site.cell.2 + 2)
    while start < sites.size and sites[start].cell < bottom { start += 1 }

    for other in sites[start..] {
      if other.cell > top { break }
      if other.place != site.place and is_within(site.place, other.place, radius) {
        neighbours += 1
        if neighbours == least_neighbours { return false }
      }
    }
  }

  true
}
