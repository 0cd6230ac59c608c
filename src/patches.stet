// Patches a mesh's holes with the triangles that the gap limit left out. They aren't rock, but a
// tint can run across them, and then it needn't go around each hole.
import ./contours { highest, lowest }
import ./delaunay { Edge, Surface }
import ./grid { Micrometres, Spot }
import ./mesh { Triangle }
import ./outlines { top_of }

// The triangles are within the mesh's extent, and `rim` goes around them and the mesh together.
// The spots are the mesh's, but those that only patches use may have other depths.
pub data Patches { spots: List<Spot>, triangles: List<Triangle>, rim: List<Edge> }

// Returns patches if they'd shorten the outlines. Without them, each outline goes around every hole
// that's above its level, which is still the shorter way for few levels, or a few large holes.
pub fn useful_patches(surface: Surface, levels: [Micrometres]) -> Patches? {
  if surface.left_out.is_empty() { return none }

  // Making patches takes about as long as drawing a segment for each, and one for every eight
  // spots. They may yet prove useless, so there has to be twice that to gain.
  unpatched = segments_along(surface.mesh.spots, surface.rim, levels)
  if unpatched <= 2 * (surface.left_out.size + surface.mesh.spots.size / 8) { return none }

  // Their own rim is drawn once more, under all the tints.
  patches = Patches.over(surface)
  patched = segments_along(patches.spots, patches.rim, levels)
    + segments_across(patches.spots, patches.triangles, levels)
    + patches.rim.size
  if patched < unpatched { patches } else { none }
}

// How many segments all the outlines have along a rim.
fn segments_along(spots: [Spot], rim: [Edge], levels: [Micrometres]) -> Int {
  rim.sum(edge => count_up_to(levels, top_of(spots, edge)))
}

fn segments_across(spots: [Spot], patches: [Triangle], levels: [Micrometres]) -> Int {
  patches.sum(patch => {
    count_up_to(levels, highest(spots, patch)) - count_up_to(levels, lowest(spots, patch))
  })
}

fn count_up_to(levels: [Micrometres], depth: Int) -> Int {
  levels.partition_point(level => level <= depth)
}

pub fn Patches.over(surface: Surface) -> Patches {
  triangles = within_extent(surface)
  var rim = Set.of(surface.rim)
  for triangle in triangles {
    for side in 0..3 {
      Triangle { a, b, .. } = triangle.from_side(side)
      if not rim.swap_remove(Edge { from: b, to: a }) { _ = rim.add(Edge { from: a, to: b }) }
    }
  }

  Patches { spots: with_depths_of_rock(surface, triangles), triangles, rim: rim.keys() }
}

fn within_extent(surface: Surface) -> List<Triangle> {
  spots = surface.mesh.spots
  var low = spots[surface.rim[0].from], high = low
  for edge in surface.rim {
    Spot { x, y, .. } = spots[edge.from]
    low = Spot { x: min(low.x, x), y: min(low.y, y) }
    high = Spot { x: max(high.x, x), y: max(high.y, y) }
  }

  is_within = spots.map(spot => low.x <= spot.x <= high.x and low.y <= spot.y <= high.y)
  surface.left_out.filter(t => is_within[t.a] and is_within[t.b] and is_within[t.c])
}

// A corner that isn't on the rock takes the depth of the one that's the fewest steps away. It may
// be dust, and at its own depth, every level would cross its triangles.
fn with_depths_of_rock(surface: Surface, triangles: [Triangle]) -> List<Spot> {
  var spots = copy surface.mesh.spots, reached = surface.rim.map(edge => edge.from)
  var is_reached = List.filled(spots.size, false), onward = List.filled(spots.size, List<Int>())
  for corner in reached { is_reached[corner] = true }
  for triangle in triangles {
    for side in 0..3 {
      Triangle { a, b, .. } = triangle.from_side(side)
      if not is_reached[b] { onward[a].push(b) }
    }
  }

  var at = 0
  while reached.get(at) is some(corner) {
    for next in onward[corner] {
      if is_reached[next] { continue }

      is_reached[next] = true
      spots[next].depth = spots[corner].depth
      reached.push(next)
    }

    at += 1
  }

  spots
}
