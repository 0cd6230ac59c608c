// Colors for depths: blue for hollows, cream at the plane, and rust for bulges.
import vectors { vec3 }

const stops = [
  vec3(62.0, 110.0, 165.0),
  vec3(150.0, 195.0, 220.0),
  vec3(248.0, 245.0, 233.0),
  vec3(240.0, 188.0, 118.0),
  vec3(196.0, 92.0, 50.0),
]

// `share` runs from -1, for the deepest blue, to 1.
pub fn color(share: F64) -> Text {
  along = (share + 1.0) * 2.0
  stop = along.floor().to_int_clamped(0, 3)
  rgb = stops[stop].mix(stops[stop + 1], along - F64(stop))
  "#{channel(rgb.x)}{channel(rgb.y)}{channel(rgb.z)}"
}

fn channel(value: F64) -> Text { value.round().to_int_clamped(0, 255).hex(2) }

expect [-1.0, 0.0, 0.25, 1.0].map(color) == ["#3e6ea5", "#f8f5e9", "#f4d9b0", "#c45c32"]
