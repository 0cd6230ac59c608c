// Traces where the triangles cross each level. A corner that's exactly at a level counts as above
// it, so a contour never forks, and enters and leaves each triangle just once.
part proofs/contours

import vectors { vec2 }
import ./delaunay { Edge, Surface }
import ./grid { Micrometres, Spot }
import ./mesh { Triangle }

pub type Position = vectors.Vec2<F64>

// The positions along a line. One that's closed ends where it began.
pub type Line = List<Position>

// The rock that stands further out is on each line's left. `outline` is the closed lines around
// all of that rock, which follow the rim where they have to.
pub data Contour { level: Micrometres, lines: List<Line>, outline: List<Line> }

// The levels have to increase. Only one contour is in memory at a time.
pub fn trace<E>(surface: Surface, levels: [Micrometres], handle: fn(Contour) fails E) {
  spots = surface.mesh.spots
  var waiting = surface.mesh.triangles.filter(triangle => spans_a_level(spots, triangle, levels))
  waiting.sort_by_int(triangle => -lowest(spots, triangle))

  var crossed = List<Triangle>()
  for level in levels {
    while waiting.last() is some(triangle) and lowest(spots, triangle) < level {
      crossed.push(triangle)
      _ = waiting.pop()
    }

    crossed.retain(triangle => highest(spots, triangle) >= level)
    segments = crossed.map(triangle => segment_across(spots, triangle, level))
    along_rim = surface.rim.filter_map(edge => part_above(spots, edge, level))
    handle(Contour {
      level,
      lines: to_lines(spots, segments, level),
      outline: to_lines(spots, segments + along_rim, level),
    })
  }
}

// The closed lines around all the triangles, and around any holes among them.
pub fn rim_lines(surface: Surface) -> List<Line> {
  segments = surface.rim.map(edge => Segment { from: :corner(edge.from), to: :corner(edge.to) })
  to_lines(surface.mesh.spots, segments, 0)
}

fn lowest(spots: [Spot], triangle: Triangle) -> Int {
  min(spots[triangle.a].depth, min(spots[triangle.b].depth, spots[triangle.c].depth))
}

fn highest(spots: [Spot], triangle: Triangle) -> Int {
  max(spots[triangle.a].depth, max(spots[triangle.b].depth, spots[triangle.c].depth))
}

fn spans_a_level(spots: [Spot], triangle: Triangle, levels: [Micrometres]) -> Bool {
  (low, high) = (lowest(spots, triangle), highest(spots, triangle))
  levels.get(levels.partition_point(level => level <= low)) is some(next) and next <= high
}

// Segments are joined by the indexes of their ends, and never by comparing floats.
type Node = corner(Int) | crossing(below: Int, above: Int)
data Segment { from: Node, to: Node }

fn segment_across(spots: [Spot], triangle: Triangle, level: Int) -> Segment {
  for side in 0..3 {
    Triangle { a, b, c } = triangle.from_side(side)
    if spots[a].depth >= level and spots[b].depth < level {
      to: Node = if spots[c].depth >= level { :crossing(b, c) } else { :crossing(c, a) }
      return Segment { from: :crossing(b, a), to }
    }
  }

  panic("the triangle has corners on both sides of the level")
}

fn part_above(spots: [Spot], edge: Edge, level: Int) -> Segment? {
  Edge { from, to } = edge
  match (spots[from].depth >= level, spots[to].depth >= level) {
    (true, true) => Segment { from: :corner(from), to: :corner(to) }
    (true, false) => Segment { from: :corner(from), to: :crossing(to, from) }
    (false, true) => Segment { from: :crossing(from, to), to: :corner(to) }
    (false, false) => none
  }
}

// A summit that only touches the level gives a line of no length, which is left out.
fn to_lines(spots: [Spot], segments: [Segment], level: Micrometres) -> List<Line> {
  chains(segments).filter_map(chain => {
    var line = chain.map(node => position_of(spots, node, level))
    line.dedup()
    if line.size > 1 { line } else { none }
  })
}

// Joins segments end to end, using each once. Several may start at one node, where the rim touches
// itself.
fn chains(segments: [Segment]) -> List<List<Node>> {
  claim every s: Segment { is_in_chains(result, s) == segments.has(s) }

  var onward = Map<Node, List<Node>>()
  for at, segment in segments {
    invariant every s: Segment { is_unused(onward, s) == segments[..at].has(s) }

    onward.get_or_insert(segment.from, []).push(segment.to)
  }

  // Open chains go first, so that none is entered in its middle.
  ends = Set.of(segments.map(segment => segment.to))
  starts = segments.map(segment => segment.from)
  in_order = starts.filter(node => not ends.has(node)) + starts
  var found = List<List<Node>>()
  for at, start in in_order {
    invariant every s: Segment {
      segments.has(s) == (is_unused(onward, s) or is_in_chains(found, s))
    }

    invariant every s: Segment {
      if is_unused(onward, s) { not in_order[..at].has(s.from) }
    }

    while onward.get(start) is some(choices) and not choices.is_empty() {
      invariant every s: Segment {
        segments.has(s) == (is_unused(onward, s) or is_in_chains(found, s))
      }

      invariant every s: Segment {
        if is_unused(onward, s) { not in_order[..at].has(s.from) }
      }

      found.push(follow(edit onward, start))
    }
  }

  found
}

// Uses up segments from `start` on, until it comes to a node that has none left.
fn follow(edit onward: Map<Node, List<Node>>, start: Node) -> List<Node> {
  claim every s: Segment {
    is_unused(old onward, s) == (is_unused(onward, s) or is_link(result, s))
  }

  var chain: List<Node> = [start]
  while edit onward.get(chain[chain.size - 1]) is some(choices) and choices.pop() is some(next) {
    invariant chain.size > 0
    invariant every s: Segment {
      is_unused(old onward, s) == (is_unused(onward, s) or is_link(chain, s))
    }

    chain.push(next)
  }

  chain
}

fn position_of(spots: [Spot], node: Node, level: Micrometres) -> Position {
  match node {
    :corner(corner) => on_plane(spots[corner])
    :crossing(below, above) => level_point(spots[below], spots[above], level)
  }
}

// Where the side between two corners is at the level.
fn level_point(below: Spot, above: Spot, level: Micrometres) -> Position {
  claim never panics
  claim if below.depth < level <= above.depth { result.is_finite() }

  // It's as far along the side as the level is along the side's rise, to within a micrometre.
  claim if below.depth < level <= above.depth and is_in_reach(below) and is_in_reach(above) {
    share = F64(level - below.depth) / F64(above.depth - below.depth)
    is_along(result.x, F64(below.x), F64(above.x), share)
      and is_along(result.y, F64(below.y), F64(above.y), share)
  } by {
    rounding_is_small(below.x, above.x, above.depth - level, above.depth - below.depth)
    rounding_is_small(below.y, above.y, above.depth - level, above.depth - below.depth)
  }

  fraction = F64(above.depth - level) / F64(above.depth - below.depth)
  on_plane(above) + (on_plane(below) - on_plane(above)) * fraction
}

spec fn is_along(value: F64, from: F64, to: F64, share: F64) -> Bool {
  (value - (from + (to - from) * share)).abs() <= 1.0
}

// 400,000 km, which is more than any two points of a point file can be apart.
const reach = 400_000_000_000_000

spec fn is_in_reach(spot: Spot) -> Bool {
  spot.x.abs() <= reach and spot.y.abs() <= reach and spot.depth.abs() <= reach
}

fn on_plane(spot: Spot) -> Position { vec2(F64(spot.x), F64(spot.y)) }
