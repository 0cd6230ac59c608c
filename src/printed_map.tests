// Reads a map's SVG back as what a reader sees, with none of the program's code. Positions are in
// pixels, and depths and lengths are in millimetres.
import vectors { Vec2, vec2 }

pub type Pixel = Vec2<F64>

pub data PrintedLevel { depth: F64, lines: List<List<Pixel>> }

pub data PrintedLabel { depth: F64, at: Pixel }

// Some ground, and the color that's painted over it.
pub data Paint { outline: List<List<Pixel>>, color: Text }

// `from` and `x` are measured from the key's left end.
pub data Swatch { from: F64, width: F64, color: Text }
pub data KeyText { x: F64, text: Text }

pub data PrintedMap {
  rim: List<Pixel>,
  levels: List<PrintedLevel>,
  labels: List<PrintedLabel>,
  bar_pixels: F64,
  bar_length: F64,
  paints: List<Paint>,
  swatches: List<Swatch>,
  key_texts: List<KeyText>,
}

pub fn read_map(svg: Str) -> PrintedMap {
  text = svg.replace("'", "\"")
  (bar, key) = (group(text, "scale-bar"), group(text, "key"))
  PrintedMap {
    rim: read_path(after(text, `id="rim"`))[0],
    levels: all_after(text, `<g class="level">`).map(read_level),
    labels: all_after(group(text, "labels"), "<text").map(read_label),
    bar_pixels: number(attribute(after(bar, "<rect"), "width")),
    bar_length: read_length(content(all_after(bar, "<text")[2])),
    paints: painted(text, "<path").map(path => {
      Paint { outline: read_path(path), color: attribute(path, "fill") }
    }),
    swatches: painted(key, "<rect").map(rect => {
      Swatch {
        from: x_of(rect),
        width: number(attribute(rect, "width")),
        color: attribute(rect, "fill"),
      }
    }),
    key_texts: all_after(key, "<text").map(item => KeyText { x: x_of(item), text: content(item) }),
  }
}

fn painted(text: Str, tag: Str) -> List<Text> {
  all_after(text, tag).filter(element => {
    [`fill="#`, `fill="white"`].any(fill => before(element, ">").contains(fill))
  })
}

fn x_of(element: Str) -> F64 {
  if before(element, ">").contains(" x=") { number(attribute(element, "x")) } else { 0.0 }
}

fn read_level(text: Str) -> PrintedLevel {
  PrintedLevel {
    depth: read_length(content(text)),
    lines: read_path(after(text, `class="contour"`)),
  }
}

fn read_label(element: Str) -> PrintedLabel {
  place = before(after(element, "translate("), ")")
  PrintedLabel { depth: number(content(element)), at: read_pixel(place, " ") }
}

fn read_length(caption: Str) -> F64 {
  if caption.strip_suffix(" m") is some(metres) { return number(metres) * 1_000.0 }
  number(caption.strip_suffix(" mm") else panic("a length has its unit"))
}

// A closed line is given with its first position again at the end.
fn read_path(element: Str) -> List<List<Pixel>> {
  all_after(attribute(element, "d"), "M").map(steps => {
    var line = steps.trim_suffix("Z").words().map(pair => read_pixel(pair, ","))
    if steps.ends_with("Z") { line.push(line[0]) }
    line
  })
}

fn read_pixel(pair: Str, separator: Str) -> Pixel {
  vec2(number(before(pair, separator)), number(after(pair, separator)))
}

pub fn group(text: Str, id: Str) -> Text { before(after(text, "<g id=\"{id}\""), "</g>") }

pub fn attribute(element: Str, name: Str) -> Text { before(after(element, " {name}=\""), "\"") }

pub fn content(element: Str) -> Text { before(after(element, ">"), "<") }

pub fn before(text: Str, mark: Str) -> Text { copy text.cut_text(mark).0 }

pub fn after(text: Str, mark: Str) -> Text {
  copy (text.cut_text(mark).1 else panic("it's in the map"))
}

pub fn all_after(text: Str, mark: Str) -> List<Text> {
  pieces = text.split_text(mark).map(piece => copy piece)
  copy pieces[1..]
}

pub fn number(word: Str) -> F64 { word.to_float() else panic("it's a number") }

// The top left and the bottom right of the rim.
pub fn PrintedMap.corners(self) -> (Pixel, Pixel) {
  var low = @rim[0], high = @rim[0]
  for pixel in @rim { (low, high) = (low.min(pixel), high.max(pixel)) }
  (low, high)
}

// Later paint covers earlier, on the map and on the key.
pub fn PrintedMap.color_at(self, at: Pixel) -> Text {
  @paints.last_where(paint => winding(at, paint.outline) != 0)?.color else "white"
}

// A swatch includes its right end, which the file gives to a hundredth of a pixel.
pub fn PrintedMap.key_color_at(self, x: F64) -> Text {
  @swatches.last_where(swatch => 0.0 <= x - swatch.from <= swatch.width + 0.01)?.color else "white"
}

// SVG fills the ground that a path winds around.
fn winding(at: Pixel, lines: [List<Pixel>]) -> Int {
  var turns = 0
  for line in lines {
    for i in 1..line.size {
      (from, to) = (line[i - 1] - at, line[i] - at)
      if from.y <= 0.0 < to.y and from.cross(to) > 0.0 { turns += 1 }
      if to.y <= 0.0 < from.y and from.cross(to) < 0.0 { turns -= 1 }
    }
  }

  turns
}

// How much more red than blue a color such as #c45c32 has.
pub fn redness(color: Str) -> Int {
  rgb = color.trim_prefix("#").parse_digits(16) else panic("it's a color")
  Int(rgb >> 16) - Int(rgb & 255)
}

pub fn distance_to_lines(at: Pixel, lines: [List<Pixel>]) -> F64 {
  var least = F64.infinity()
  for line in lines {
    for i in 1..line.size {
      (offset, run) = (at - line[i - 1], line[i] - line[i - 1])
      share = (offset.dot(run) / max(run.length_squared(), 1e-12)).clamp(0.0, 1.0)
      least = min(least, (offset - run * share).length())
    }
  }

  least
}
