// Traces where the triangles cross each level. A corner that's exactly at a level counts as above
// it, so a contour never forks, and enters and leaves each triangle just once.
part proofs/contours

import vectors { vec2 }
import ./grid { Micrometres, Spot }
import ./mesh { Mesh, Triangle }

pub type Position = vectors.Vec2<F64>

// The positions along a line. One that's closed ends where it began.
pub type Line = List<Position>

// The rock that stands further out is on each line's left. `segments` are what the lines were
// joined from.
pub data Contour { level: Micrometres, lines: List<Line>, segments: List<Segment> }

// The lines' straight pieces are exactly the level's crossings of the mesh's triangles. A triangle
// is flat, so the rock is at the level all along such a piece.
pub spec fn Contour.is_true_to(self, mesh: Mesh) -> Bool {
  every piece: Piece {
    has_piece(@lines, piece)
      == (piece.from != piece.to
        and any t in mesh.triangles { runs_across(mesh.spots, t, @level, piece) })
  }
}

spec data Piece { from: Position, to: Position }

spec fn has_piece(lines: [Line], piece: Piece) -> Bool {
  any line in lines { has_step(line, piece) }
}

spec fn has_step(line: [Position], piece: Piece) -> Bool {
  any i in 1..line.size { line[i - 1] == piece.from and line[i] == piece.to }
}

// Going counterclockwise around the triangle, the rock falls through the level at `from`, and rises
// through it at `to`.
spec fn runs_across(spots: [Spot], t: Triangle, level: Micrometres, piece: Piece) -> Bool {
  (a, b, c) = (spot_at(spots, t.a), spot_at(spots, t.b), spot_at(spots, t.c))
  Piece { from, to } = piece
  (meets(b, a, level, from) or meets(c, b, level, from) or meets(a, c, level, from))
    and (meets(a, b, level, to) or meets(b, c, level, to) or meets(c, a, level, to))
}

spec fn meets(below: Spot, above: Spot, level: Micrometres, at: Position) -> Bool {
  below.depth < level <= above.depth and at == level_point(below, above, level)
}

// A mesh's corners are all in range, so the default is never used.
spec fn spot_at(spots: [Spot], corner: Int) -> Spot { spots.get(corner) else Spot { x: 0, y: 0 } }

// Only one contour is in memory at a time.
pub fn trace<E>(mesh: Mesh, levels: [Micrometres], handle: fn(Contour) fails E) {
  proved require is_increasing(levels)

  spots = mesh.spots
  var sweep = Sweep.new(spots, mesh.triangles, levels)
  for at, level in levels {
    invariant every t in sweep.waiting { mesh.triangles.has(t) }
    invariant every t in sweep.crossed {
      mesh.triangles.has(t) and at > 0 and least(spots, t) < levels[at - 1]
    }

    invariant every t in mesh.triangles {
      every later in at..levels.size {
        if spans(spots, t, levels[later]) { sweep.waiting.has(t) or sweep.crossed.has(t) }
      }
    }

    sweep.advance(level)
    handle(contour_at(mesh, sweep.crossed, level))
  }
}

// Goes up through the levels, and holds the triangles that the latest one crosses.
pub type Sweep { spots: [Spot], waiting: List<Triangle>, pub readonly crossed: List<Triangle> }
  claim is_lowest_last(@spots, @waiting)

// Only the triangles that some level crosses have to wait.
pub fn Sweep.new(spots: [Spot], triangles: [Triangle], levels: [Micrometres]) -> Sweep {
  proved require is_increasing(levels)
  claim result.spots == spots and result.crossed.is_empty()
  claim every t in result.waiting { triangles.has(t) }
  claim every t in triangles {
    every level in levels {
      if spans(spots, t, level) { result.waiting.has(t) }
    }
  }

  var waiting = triangles.filter(triangle => spans_a_level(spots, triangle, levels))
  waiting.sort_by_int(triangle => -lowest(spots, triangle))
  Sweep { spots, waiting, crossed: [] }
}

// Takes up the triangles that begin below the level, and drops those that end below it.
pub fn Sweep.advance(edit self, level: Int) {
  claim every t: Triangle {
    @waiting.has(t) == ((old @waiting).has(t) and least(@spots, t) >= level)
  }

  claim every t: Triangle {
    @crossed.has(t)
      == (((old @crossed).has(t) or ((old @waiting).has(t) and least(@spots, t) < level))
        and greatest(@spots, t) >= level)
  }

  while @waiting.last() is some(triangle) and lowest(@spots, triangle) < level {
    @crossed.push(triangle)
    _ = @waiting.pop()
  }

  @crossed.retain(triangle => highest(@spots, triangle) >= level)
}

fn contour_at(mesh: Mesh, crossed: [Triangle], level: Micrometres) -> Contour {
  proved require every t: Triangle {
    crossed.has(t) == (mesh.triangles.has(t) and spans(mesh.spots, t, level))
  }

  claim result.level == level and result.is_true_to(mesh)

  segments = crossed.map(triangle => segment_across(mesh.spots, triangle, level))
  Contour { level, lines: to_lines(mesh.spots, segments, level), segments }
}

pub fn lowest(spots: [Spot], triangle: Triangle) -> Int {
  claim result == least(spots, triangle)

  min(spots[triangle.a].depth, min(spots[triangle.b].depth, spots[triangle.c].depth))
}

pub fn highest(spots: [Spot], triangle: Triangle) -> Int {
  max(spots[triangle.a].depth, max(spots[triangle.b].depth, spots[triangle.c].depth))
}

fn spans_a_level(spots: [Spot], triangle: Triangle, levels: [Micrometres]) -> Bool {
  claim if is_increasing(levels) and not result {
    every level in levels { not spans(spots, triangle, level) }
  }

  (low, high) = (lowest(spots, triangle), highest(spots, triangle))
  levels.get(levels.partition_point(level => level <= low)) is some(next) and next <= high
}

// Segments are joined by the indexes of their ends, and never by comparing floats.
pub type Node = corner(Int) | crossing(below: Int, above: Int)
pub data Link<N> { from: N, to: N }
pub type Segment = Link<Node>

pub fn segment_across(spots: [Spot], triangle: Triangle, level: Micrometres) -> Segment {
  claim every piece: Piece {
    runs_across(spots, triangle, level, piece) == joins(spots, result, level, piece)
  }

  for side in 0..3 {
    Triangle { a, b, c } = triangle.from_side(side)
    if spots[a].depth >= level and spots[b].depth < level {
      to: Node = if spots[c].depth >= level { :crossing(b, c) } else { :crossing(c, a) }
      return Segment { from: :crossing(b, a), to }
    }
  }

  panic("the triangle has corners on both sides of the level")
}

// A summit that only touches the level gives a line of no length, which is left out.
pub fn to_lines(spots: [Spot], segments: [Segment], level: Micrometres) -> List<Line> {
  claim every piece: Piece {
    has_piece(result, piece)
      == (piece.from != piece.to and any s in segments { joins(spots, s, level, piece) })
  }

  joined = chains(segments)
  var lines = List<Line>()
  for at, chain in joined {
    invariant every piece: Piece {
      has_piece(lines, piece)
        == (piece.from != piece.to
          and any done in joined[..at] { passes(spots, done, level, piece) })
    }

    line = line_along(spots, chain, level)
    if line.size > 1 { lines.push(line) }
  }

  lines
}

// A position that repeats the one before it is left out.
fn line_along(spots: [Spot], chain: [Node], level: Micrometres) -> Line {
  claim every piece: Piece {
    has_step(result, piece) == (piece.from != piece.to and passes(spots, chain, level, piece))
  }

  var line = List<Position>()
  for at, node in chain {
    invariant (at == 0) == line.is_empty()
    invariant if at > 0 {
      every p: Position {
        (line[line.size - 1] == p) == (place_of(spots, chain[at - 1], level) == p)
      }
    }

    invariant every piece: Piece {
      has_step(line, piece) == (piece.from != piece.to and passes(spots, chain[..at], level, piece))
    }

    position = position_of(spots, node, level)
    if line.last() != position { line.push(position) }
  }

  line
}

// Joins links end to end, using each once. Several may start at one node, where the rim touches
// itself.
pub fn chains<N: Key + Plain>(links: [Link<N>]) -> List<List<N>> {
  claim every s: Link<N> { is_in_chains(result, s) == links.has(s) }

  var onward = Map<N, List<N>>()
  for at, link in links {
    invariant every s: Link<N> { is_unused(onward, s) == links[..at].has(s) }

    onward.get_or_insert(link.from, []).push(link.to)
  }

  // Open chains go first, so that none is entered in its middle.
  ends = Set.of(links.map(link => link.to))
  starts = links.map(link => link.from)
  in_order = starts.filter(node => not ends.has(node)) + starts
  var found = List<List<N>>()
  for at, start in in_order {
    invariant every s: Link<N> {
      links.has(s) == (is_unused(onward, s) or is_in_chains(found, s))
    }

    invariant every s: Link<N> {
      if is_unused(onward, s) { not in_order[..at].has(s.from) }
    }

    while onward.get(start) is some(choices) and not choices.is_empty() {
      // Following a chain only moves links from the unused to the found.
      invariant every s: Link<N> {
        links.has(s) == (is_unused(onward, s) or is_in_chains(found, s))
      }

      invariant every s: Link<N> {
        if is_unused(onward, s) { not in_order[..at].has(s.from) }
      }

      found.push(follow(edit onward, start))
    }
  }

  found
}

// Uses up links from `start` on, until it comes to a node that has none left.
fn follow<N: Key + Plain>(edit onward: Map<N, List<N>>, start: N) -> List<N> {
  claim every s: Link<N> {
    is_unused(old onward, s) == (is_unused(onward, s) or is_link(result, s))
  }

  var chain: List<N> = [start]
  while edit onward.get(chain[chain.size - 1]) is some(choices) and choices.pop() is some(next) {
    invariant every s: Link<N> {
      is_unused(old onward, s) == (is_unused(onward, s) or is_link(chain, s))
    }

    chain.push(next)
  }

  chain
}

fn position_of(spots: [Spot], node: Node, level: Micrometres) -> Position {
  claim identical(result, place_of(spots, node, level))

  match node {
    :corner(corner) => on_plane(spots[corner])
    :crossing(below, above) => level_point(spots[below], spots[above], level)
  }
}

// Where the side between two corners is at the level.
fn level_point(below: Spot, above: Spot, level: Micrometres) -> Position {
  claim never panics
  claim if below.depth < level <= above.depth { result.is_finite() }

  // It's as far along the side as the level is along the side's rise, to within a micrometre.
  claim if below.depth < level <= above.depth and is_in_reach(below) and is_in_reach(above) {
    share = F64(level - below.depth) / F64(above.depth - below.depth)
    is_along(result.x, F64(below.x), F64(above.x), share)
      and is_along(result.y, F64(below.y), F64(above.y), share)
  } by {
    rounding_is_small(below.x, above.x, above.depth - level, above.depth - below.depth)
    rounding_is_small(below.y, above.y, above.depth - level, above.depth - below.depth)
  }

  fraction = F64(above.depth - level) / F64(above.depth - below.depth)
  on_plane(above) + (on_plane(below) - on_plane(above)) * fraction
}

spec fn is_along(value: F64, from: F64, to: F64, share: F64) -> Bool {
  (value - (from + (to - from) * share)).abs() <= 1.0
}

// 400,000 km, which is more than any two points of a point file can be apart.
const reach = 400_000_000_000_000

spec fn is_in_reach(spot: Spot) -> Bool {
  spot.x.abs() <= reach and spot.y.abs() <= reach and spot.depth.abs() <= reach
}

pub fn on_plane(spot: Spot) -> Position { vec2(F64(spot.x), F64(spot.y)) }
