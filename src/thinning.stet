// Divides the map into squares, and chooses one spot to stand for each.
import ./grid { Spot }

pub type Side = Int where it >= 1

// A square owns its left and bottom edges, and one has its corner at the frame's origin.
fn square_of(spot: Spot, side: Side) -> (Int, Int) {
  (spot.x.floor_div(side), spot.y.floor_div(side))
}

// Returns the index of each square's middle spot by depth, or of the later of its middle two. The
// side is in micrometres.
pub fn middles(spots: [Spot], side: Side) -> List<Int> {
  claim every i in result { 0 <= i < spots.size }
  claim result.size <= spots.size
  claim every i in 0..result.size {
    every j in i + 1..result.size { result[i] < result[j] }
  }

  // The sort is stable, so equal depths stay in the file's order.
  var order = List.filled_by(spots.size, i => Int(i))
  order.sort_by(i => (square_of(spots[i], side), spots[i].depth))

  var is_middle = List.filled(spots.size, false)
  for square in order.chunks_by(i => square_of(spots[i], side)) {
    is_middle[square[square.size / 2]] = true
  }

  List.filled_by(spots.size, i => Int(i)).filter(i => is_middle[i])
}
