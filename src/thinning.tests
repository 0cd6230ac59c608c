// A spot is kept if half of its square's spots, rounded down, come before it by depth, or at the
// same depth in the file. This plain version has no sort and no division.
fn is_middle(spots: [Spot], at: Int, side: Int) -> Bool {
  spot = spots[at]
  (left, bottom) = (edge_before(spot.x, side), edge_before(spot.y, side))
  var earlier = 0, later = 0
  for i, other in spots {
    if i != at and left <= other.x < left + side and bottom <= other.y < bottom + side {
      if other.depth < spot.depth or (other.depth == spot.depth and i < at) {
        earlier += 1
      } else {
        later += 1
      }
    }
  }

  earlier == later or earlier == later + 1
}

fn edge_before(position: Int, side: Int) -> Int {
  var edge = -10 * side
  while edge + side <= position { edge += side }
  edge
}

// On so small a lattice, many spots are copies, share a depth or lie on an edge.
type Small = Int where -3 <= it <= 3

test "the spots that are kept are those of the plain rule" (places: List<(Small, Small, Small)>) {
  // A long list is sorted in another way than a short one.
  spots = List.filled(each(1, 4), places).join([]).map(((x, y, depth)) => Spot { x, y, depth })
  side = each(1, 2, 3, 1_000)
  expect middles(spots, side)
    == List.filled_by(spots.size, i => Int(i)).filter(i => is_middle(spots, i, side))
}

fn stacked(depths: [Int]) -> List<Spot> { depths.map(depth => Spot { x: 0, y: 0, depth }) }

expect middles(stacked([9, -5, 2]), 1) == [2]
expect middles(stacked([3, 9, -5, 2]), 1) == [0]
expect middles(stacked([7, 7, 7, 7]), 1) == [2]
expect middles(stacked([1, 1, 1, 8, 9]), 1) == [2]
expect middles(stacked(List.filled(10_000, 0)), 1) == [5_000]

test "the origin is a corner of four squares, however large they are" {
  spots = [(0, 0), (-1, 0), (0, -1), (-1, -1), (1 << 48, 1)].map(((x, y)) => Spot { x, y })
  expect middles(spots, Int.max_value()) == [1, 2, 3, 4]
}
