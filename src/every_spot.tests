// A helper for tests that leave no spot out.
import ./delaunay { Surface }
import ./grid { Spot }

pub fn triangulate_all(spots: [Spot], max_gap: Int? = none) -> Surface {
  delaunay.triangulate(spots, List.filled_by(spots.size, i => Int(i)), max_gap)
}
