// Keeps track of which of a scan's points are mapped, and counts those that are left out.
import ./frame { Frame }
import ./region { Region }
import ./scan { Point, Unit }
import ./strays { place_of }
import ./thinning

// `kept` has indexes of the scan's points, in the file's order. `is_cleaned` says whether any
// cleaning was asked for, even if it left nothing out.
pub type Selection {
  pub readonly is_cleaned: Bool,
  pub readonly total: Size,
  pub readonly kept: List<Int>,
  pub readonly cropped: Int = 0,
  pub readonly stray: Int = 0,
  pub readonly thinned: Int = 0,
}

pub fn Selection.new(total: Size, is_cleaned: Bool) -> Selection {
  Selection { is_cleaned, total, kept: List.filled_by(total, i => Int(i)) }
}

pub fn Selection.crop(edit self, points: [Point], keep: [Region], cut: [Region]) {
  before = @kept.size
  @kept.retain(i => survives_crop(points[i], keep, cut))
  @cropped += before - @kept.size
}

fn survives_crop(point: Point, keep: [Region], cut: [Region]) -> Bool {
  not cut.any(box => box.holds(point)) and (keep.is_empty() or keep.any(box => box.holds(point)))
}

// The radius is in micrometres.
pub fn Selection.drop_strays(edit self, points: [Point], unit: Unit, radius: strays.Radius) {
  found = strays.find(@kept.map(i => place_of(points[i], unit)), radius)
  before = @kept.size
  @kept.retain(i => not found.has(place_of(points[i], unit)))
  @stray += before - @kept.size
}

// The side is in micrometres.
pub fn Selection.thin(edit self, points: [Point], frame: Frame, side: thinning.Side) {
  middles = thinning.middles(@kept.map(i => frame.flatten(points[i])), side)
  @thinned += @kept.size - middles.size
  @kept = middles.map(at => @kept[at])
}

pub fn Selection.counts(self) -> Text {
  "{@cropped.with_commas()} cropped, {@stray.with_commas()} stray, {@thinned.with_commas()} thinned"
}

expect Selection {
  is_cleaned: true,
  total: 247_500,
  kept: [],
  cropped: 58_198,
  stray: 39,
  thinned: 189_263,
}.counts() == "58,198 cropped, 39 stray, 189,263 thinned"
