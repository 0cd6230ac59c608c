// Why a contour runs where the rock is at its depth.
//
// The sweep holds just the triangles that span the level. Each gives one segment, between the two
// sides that the level meets. Chains keep all the segments and add none, and lines keep all of the
// chains' links that have any length.
part of contours

pub spec fn is_increasing(levels: [Micrometres]) -> Bool {
  every i in 0..levels.size {
    every j in i + 1..levels.size { levels[i] < levels[j] }
  }
}

spec fn least(spots: [Spot], t: Triangle) -> Int {
  min(spot_at(spots, t.a).depth, min(spot_at(spots, t.b).depth, spot_at(spots, t.c).depth))
}

spec fn greatest(spots: [Spot], t: Triangle) -> Int {
  max(spot_at(spots, t.a).depth, max(spot_at(spots, t.b).depth, spot_at(spots, t.c).depth))
}

spec fn spans(spots: [Spot], t: Triangle, level: Int) -> Bool {
  least(spots, t) < level <= greatest(spots, t)
}

spec fn is_lowest_last(spots: [Spot], triangles: [Triangle]) -> Bool {
  every i in 0..triangles.size {
    every j in i + 1..triangles.size { least(spots, triangles[i]) >= least(spots, triangles[j]) }
  }
}

spec fn place_of(spots: [Spot], node: Node, level: Micrometres) -> Position {
  match node {
    :corner(corner) => on_plane(spot_at(spots, corner))
    :crossing(below, above) => level_point(spot_at(spots, below), spot_at(spots, above), level)
  }
}

spec fn joins(spots: [Spot], s: Segment, level: Micrometres, piece: Piece) -> Bool {
  piece.from == place_of(spots, s.from, level) and piece.to == place_of(spots, s.to, level)
}

spec fn passes(spots: [Spot], chain: [Node], level: Micrometres, piece: Piece) -> Bool {
  any i in 1..chain.size {
    joins(spots, Segment { from: chain[i - 1], to: chain[i] }, level, piece)
  }
}

spec fn is_unused<N: Key + Plain>(onward: Map<N, List<N>>, s: Link<N>) -> Bool {
  onward.get(s.from) is some(choices) and choices.has(s.to)
}

spec fn is_link<N: Key + Plain>(chain: [N], s: Link<N>) -> Bool {
  any i in 1..chain.size { chain[i - 1] == s.from and chain[i] == s.to }
}

spec fn is_in_chains<N: Key + Plain>(found: [List<N>], s: Link<N>) -> Bool {
  any chain in found { is_link(chain, s) }
}

// Measuring from one end of a side gives the same position as measuring from the other.
proof fn rounding_is_small(from: Int, to: Int, rest: Int, span: Int) {
  require from.abs() <= reach and to.abs() <= reach and 0 <= rest < span <= 2 * reach
  claim is_along(
    F64(to) + (F64(from) - F64(to)) * (F64(rest) / F64(span)),
    F64(from),
    F64(to),
    F64(span - rest) / F64(span),
  )

  prove F64(span - rest) == F64(span) - F64(rest)

  either_end(F64(from), F64(to), F64(rest) / F64(span), F64(span - rest) / F64(span))
}

proof fn either_end(from: F64, to: F64, back: F64, forth: F64) {
  require from.abs() <= 4e14 and to.abs() <= 4e14
  require 0.0 <= back <= 1.001 and 0.0 <= forth <= 1.001 and (back + forth - 1.0).abs() <= 5e-16
  claim is_along(to + (from - to) * back, from, to, forth)
}
