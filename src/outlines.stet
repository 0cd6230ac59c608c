// The closed lines that the map fills with its tints. A level's outline goes around everything
// that's above it, so it follows the level's contour, and the rim where the contour ends.
import ./contours { Contour, Line, Link, Segment, Sweep, chains, is_increasing, on_plane }
import ./delaunay { Edge }
import ./grid { Micrometres, Spot }
import ./mesh { Triangle }

// The closed lines that a rim's edges make.
pub fn rim_lines(spots: [Spot], rim: [Edge]) -> List<Line> {
  links = rim.map(edge => Link { from: edge.from, to: edge.to })
  chains(links).map(chain => chain.map(corner => on_plane(spots[corner])))
}

// Outlines a mesh's contours, from the lowest up. `rim` has the edges that still reach the level.
pub type Outliner { spots: [Spot], rim: List<Edge>, patches: Sweep }

// `patches` are further triangles that the outlines cross, and `rim` goes around them and the mesh.
pub fn Outliner.new(
  spots: [Spot],
  rim: [Edge],
  patches: [Triangle],
  levels: [Micrometres],
) -> Outliner {
  proved require is_increasing(levels)

  Outliner { spots, rim, patches: Sweep.new(spots, patches, levels) }
}

pub fn Outliner.outline(edit self, contour: Contour) -> List<Line> {
  (spots, level) = (@spots, contour.level)
  @patches.advance(level)
  @rim.retain(edge => top_of(spots, edge) >= level)
  across_patches = @patches.crossed.map(patch => contours.segment_across(spots, patch, level))
  along_rim = @rim.filter_map(edge => part_above(spots, edge, level))
  contours.to_lines(spots, contour.segments + across_patches + along_rim, level)
}

pub fn top_of(spots: [Spot], edge: Edge) -> Int {
  max(spots[edge.from].depth, spots[edge.to].depth)
}

fn part_above(spots: [Spot], edge: Edge, level: Int) -> Segment? {
  Edge { from, to } = edge
  match (spots[from].depth >= level, spots[to].depth >= level) {
    (true, true) => Segment { from: :corner(from), to: :corner(to) }
    (true, false) => Segment { from: :corner(from), to: :crossing(to, from) }
    (false, true) => Segment { from: :crossing(from, to), to: :corner(to) }
    (false, false) => none
  }
}
