// Keeps track of which of a scan's points are mapped, and counts those that are left out.
import ./coordinates { Point, Unit }
import ./frame { Frame }
import ./region { Region }
import ./strays { place_of }
import ./thinning

// `kept` has indexes of the scan's points, in the file's order. `is_cleaned` says whether any
// cleaning was asked for, even if it left nothing out.
pub type Selection {
  pub readonly is_cleaned: Bool,
  pub readonly total: Size,
  pub readonly kept: List<Int>,
  pub readonly cropped: Int = 0,
  pub readonly stray: Int = 0,
  pub readonly thinned: Int = 0,
}
  // Each of the scan's points is kept at most once, and every other one is counted once.
  claim every i in @kept { 0 <= i < @total }
  claim every i in 0..@kept.size {
    every j in i + 1..@kept.size { @kept[i] < @kept[j] }
  }

  claim @kept.size + @cropped + @stray + @thinned == @total
  claim @cropped >= 0 and @stray >= 0 and @thinned >= 0

pub fn Selection.new(total: Size, is_cleaned: Bool) -> Selection {
  claim result.total == total and result.kept.size == total and result.is_cleaned == is_cleaned

  Selection { is_cleaned, total, kept: List.filled_by(total, i => Int(i)) }
}

pub fn Selection.crop(edit self, points: [Point], keep: [Region], cut: [Region]) {
  require points.size == @total
  claim every i in 0..@total {
    @kept.has(i) == ((old @kept).has(i) and is_wanted(points[i], keep, cut))
  }

  claim @stray == old @stray and @thinned == old @thinned

  before = @kept.size
  @kept.retain(i => survives_crop(points[i], keep, cut))
  @cropped += before - @kept.size
}

// Whether the point is in no cut box and, if there are keep boxes, in one of them.
pub spec fn is_wanted(point: Point, keep: [Region], cut: [Region]) -> Bool {
  (every box in cut { not box.includes(point) })
    and (keep.size == 0 or any box in keep { box.includes(point) })
}

fn survives_crop(point: Point, keep: [Region], cut: [Region]) -> Bool {
  not cut.any(box => box.holds(point)) and (keep.is_empty() or keep.any(box => box.holds(point)))
}

// The radius is in micrometres.
pub fn Selection.drop_strays(edit self, points: [Point], unit: Unit, radius: strays.Radius) {
  require points.size == @total
  claim every i in @kept { (old @kept).has(i) }
  claim @cropped == old @cropped and @thinned == old @thinned

  // Copies stay or go together.
  claim every i in @kept {
    every j in old @kept {
      if place_of(points[i], unit) == place_of(points[j], unit) { @kept.has(j) }
    }
  }

  found = strays.find(@kept.map(i => place_of(points[i], unit)), radius)
  before = @kept.size
  @kept.retain(i => not found.has(place_of(points[i], unit)))
  @stray += before - @kept.size
}

// The side is in micrometres.
pub fn Selection.thin(edit self, points: [Point], frame: Frame, side: thinning.Side) {
  require points.size == @total
  claim every i in @kept { (old @kept).has(i) }
  claim @cropped == old @cropped and @stray == old @stray

  middles = thinning.middles(@kept.map(i => frame.flatten(points[i])), side)
  @thinned += @kept.size - middles.size
  @kept = middles.map(at => @kept[at])
}

pub fn Selection.counts(self) -> Text {
  "{@cropped.with_commas()} cropped, {@stray.with_commas()} stray, {@thinned.with_commas()} thinned"
}

expect Selection {
  is_cleaned: true,
  total: 247_500,
  kept: [],
  cropped: 58_198,
  stray: 39,
  thinned: 189_263,
}.counts() == "58,198 cropped, 39 stray, 189,263 thinned"
