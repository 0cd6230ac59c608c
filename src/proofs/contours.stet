// Why a contour runs where the rock is at its depth.
part of contours

spec fn is_unused(onward: Map<Node, List<Node>>, s: Segment) -> Bool {
  onward.get(s.from) is some(choices) and choices.has(s.to)
}

spec fn is_link(chain: [Node], s: Segment) -> Bool {
  any i in 1..chain.size { chain[i - 1] == s.from and chain[i] == s.to }
}

spec fn is_in_chains(found: [List<Node>], s: Segment) -> Bool {
  any chain in found { is_link(chain, s) }
}

// Measuring from one end of a side gives the same position as measuring from the other.
proof fn rounding_is_small(from: Int, to: Int, rest: Int, span: Int) {
  require from.abs() <= reach and to.abs() <= reach and 0 <= rest < span <= 2 * reach
  claim is_along(
    F64(to) + (F64(from) - F64(to)) * (F64(rest) / F64(span)),
    F64(from),
    F64(to),
    F64(span - rest) / F64(span),
  )

  prove F64(span - rest) == F64(span) - F64(rest)

  shares_add_up(F64(rest), F64(span))
  either_end(F64(from), F64(to), F64(rest) / F64(span), F64(span - rest) / F64(span))
}

proof fn shares_add_up(rest: F64, span: F64) {
  require 0.0 <= rest <= span and 1.0 <= span <= 1e15
  claim 0.0 <= rest / span <= 1.001 and 0.0 <= (span - rest) / span <= 1.001
  claim (rest / span + (span - rest) / span - 1.0).abs() <= 5e-16
}

proof fn either_end(from: F64, to: F64, back: F64, forth: F64) {
  require from.abs() <= 4e14 and to.abs() <= 4e14
  require 0.0 <= back <= 1.001 and 0.0 <= forth <= 1.001 and (back + forth - 1.0).abs() <= 5e-16
  claim is_along(to + (from - to) * back, from, to, forth)
}
