// How the map is painted so that its holes are blank. All the rock gets the deepest tint, and then
// each level tints what's above it. There are two ways to keep those tints off a hole.
//
// - Each tint goes around the hole, so the hole's rim is drawn again for every level below it.
// - The hole is patched with the triangles that the gap limit left out. They aren't rock, but the
//   tints can run across them, and all the patches are painted white at the end.
//
// Contour lines come from the mesh alone, so they never cross a hole in either way.
import markup
import ./contours { Contour, Line, highest, lowest }
import ./delaunay { Edge, Surface }
import ./grid { Micrometres, Spot }
import ./mesh { Triangle }
import ./outlines { Outliner, rim_lines, top_of }
import ./sheet { Sheet }

// `rim_path` is the mesh's own rim on the sheet. `draw_level` gets each level's contour, and the
// outline to fill with its tint.
pub fn paint<E>(
  surface: Surface,
  levels: [Micrometres],
  sheet: Sheet,
  rim_path: Str,
  deepest_tint: Str,
  add: fn(Html) fails E,
  draw_level: fn(Contour, [Line]) -> Html,
) {
  proved require contours.is_increasing(levels)

  match useful_patches(surface, levels) {
    none => {
      add(filled(rim_path, deepest_tint))
      var outliner = Outliner.new(surface.mesh.spots, surface.rim, [], levels)
      contours.trace(
        surface.mesh,
        levels,
        contour => add(draw_level(contour, outliner.outline(contour))),
      )
    }
    some(patches) => {
      add(filled(sheet.path(rim_lines(patches.spots, patches.rim)), deepest_tint))
      var outliner = Outliner.new(patches.spots, patches.rim, patches.triangles, levels)
      contours.trace(
        surface.mesh,
        levels,
        contour => add(draw_level(contour, outliner.outline(contour))),
      )

      // The border and the rim run opposite ways, so this covers all but the rock. It hides the
      // ends of the contours' ink too, but only where the rim's wider line would.
      add(filled("{sheet.border_path()}{rim_path}", "white"))
    }
  }
}

fn filled(path: Str, color: Str) -> Html { "<path d='{path}' fill='{color}'/>" }

// The triangles are within the mesh's extent, and `rim` goes around them and the mesh together.
// The spots are the mesh's, but those that only patches use may have other depths.
pub data Patches { spots: List<Spot>, triangles: List<Triangle>, rim: List<Edge> }

// Returns patches if they'd shorten the outlines. Going around is still the shorter way for few
// levels, or a few large holes.
fn useful_patches(surface: Surface, levels: [Micrometres]) -> Patches? {
  if surface.left_out.is_empty() { return none }

  // Making patches takes about as long as drawing a segment for each, and one for every eight
  // spots. They may yet prove useless, so there has to be twice that to gain.
  unpatched = segments_along(surface.mesh.spots, surface.rim, levels)
  if unpatched <= 2 * (surface.left_out.size + surface.mesh.spots.size / 8) { return none }

  // Their own rim is drawn once more, under all the tints.
  patches = Patches.over(surface)
  patched = segments_along(patches.spots, patches.rim, levels)
    + segments_across(patches.spots, patches.triangles, levels)
    + patches.rim.size
  if patched < unpatched { patches } else { none }
}

// How many segments all the outlines have along a rim.
fn segments_along(spots: [Spot], rim: [Edge], levels: [Micrometres]) -> Int {
  rim.sum(edge => count_up_to(levels, top_of(spots, edge)))
}

fn segments_across(spots: [Spot], patches: [Triangle], levels: [Micrometres]) -> Int {
  patches.sum(patch => {
    count_up_to(levels, highest(spots, patch)) - count_up_to(levels, lowest(spots, patch))
  })
}

fn count_up_to(levels: [Micrometres], depth: Int) -> Int {
  levels.partition_point(level => level <= depth)
}

pub fn Patches.over(surface: Surface) -> Patches {
  triangles = within_extent(surface)
  var rim = Set.of(surface.rim)
  for triangle in triangles {
    for side in 0..3 {
      Triangle { a, b, .. } = triangle.from_side(side)
      if not rim.swap_remove(Edge { from: b, to: a }) { _ = rim.add(Edge { from: a, to: b }) }
    }
  }

  Patches { spots: with_depths_of_rock(surface, triangles), triangles, rim: rim.keys() }
}

fn within_extent(surface: Surface) -> List<Triangle> {
  spots = surface.mesh.spots
  var low = spots[surface.rim[0].from], high = low
  for edge in surface.rim {
    Spot { x, y, .. } = spots[edge.from]
    low = Spot { x: min(low.x, x), y: min(low.y, y) }
    high = Spot { x: max(high.x, x), y: max(high.y, y) }
  }

  is_within = spots.map(spot => low.x <= spot.x <= high.x and low.y <= spot.y <= high.y)
  surface.left_out.filter(t => is_within[t.a] and is_within[t.b] and is_within[t.c])
}

// A corner that isn't on the rock takes the depth of the one that's the fewest steps away. It may
// be dust, and at its own depth, every level would cross its triangles.
fn with_depths_of_rock(surface: Surface, triangles: [Triangle]) -> List<Spot> {
  var spots = copy surface.mesh.spots, reached = surface.rim.map(edge => edge.from)
  var is_reached = List.filled(spots.size, false), onward = List.filled(spots.size, List<Int>())
  for corner in reached { is_reached[corner] = true }
  for triangle in triangles {
    for side in 0..3 {
      Triangle { a, b, .. } = triangle.from_side(side)
      if not is_reached[b] { onward[a].push(b) }
    }
  }

  var at = 0
  while reached.get(at) is some(corner) {
    for next in onward[corner] {
      if is_reached[next] { continue }

      is_reached[next] = true
      spots[next].depth = spots[corner].depth
      reached.push(next)
    }

    at += 1
  }

  spots
}
