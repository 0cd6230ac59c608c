// Reads a map's SVG back as what a reader sees, with none of the program's code. Positions are in
// pixels, and depths and lengths are in millimetres.
import vectors { Vec2, vec2 }

pub type Pixel = Vec2<F64>

pub data PrintedLevel { depth: F64, lines: List<List<Pixel>> }

pub data PrintedMap {
  rim: List<Pixel>,
  levels: List<PrintedLevel>,
  bar_pixels: F64,
  bar_length: F64,
}

pub fn read_map(svg: Str) -> PrintedMap {
  text = svg.replace("'", "\"")
  bar = group(text, "scale-bar")
  PrintedMap {
    rim: read_path(after(text, `id="rim"`))[0],
    levels: all_after(text, `<g class="level">`).map(read_level),
    bar_pixels: number(attribute(after(bar, "<rect"), "width")),
    bar_length: read_length(content(all_after(bar, "<text")[2])),
  }
}

fn read_level(text: Str) -> PrintedLevel {
  PrintedLevel {
    depth: read_length(content(text)),
    lines: read_path(after(text, `class="contour"`)),
  }
}

fn read_length(caption: Str) -> F64 {
  if caption.strip_suffix(" m") is some(metres) { return number(metres) * 1_000.0 }
  number(caption.strip_suffix(" mm") else panic("a length has its unit"))
}

// A closed line is given with its first position again at the end.
fn read_path(element: Str) -> List<List<Pixel>> {
  all_after(attribute(element, "d"), "M").map(steps => {
    var line = steps.trim_suffix("Z").words().map(pair => read_pixel(pair, ","))
    if steps.ends_with("Z") { line.push(line[0]) }
    line
  })
}

fn read_pixel(pair: Str, separator: Str) -> Pixel {
  vec2(number(before(pair, separator)), number(after(pair, separator)))
}

fn group(text: Str, id: Str) -> Text { before(after(text, "<g id=\"{id}\""), "</g>") }

fn attribute(element: Str, name: Str) -> Text { before(after(element, " {name}=\""), "\"") }

fn content(element: Str) -> Text { before(after(element, ">"), "<") }

fn before(text: Str, mark: Str) -> Text { copy text.cut_text(mark).0 }

fn after(text: Str, mark: Str) -> Text {
  copy (text.cut_text(mark).1 else panic("it's in the map"))
}

fn all_after(text: Str, mark: Str) -> List<Text> {
  pieces = text.split_text(mark).map(piece => copy piece)
  copy pieces[1..]
}

pub fn number(word: Str) -> F64 { word.to_float() else panic("it's a number") }

// The top left and the bottom right of the rim.
pub fn PrintedMap.corners(self) -> (Pixel, Pixel) {
  var low = @rim[0], high = @rim[0]
  for pixel in @rim { (low, high) = (low.min(pixel), high.max(pixel)) }
  (low, high)
}

pub fn distance_to_lines(at: Pixel, lines: [List<Pixel>]) -> F64 {
  var least = F64.infinity()
  for line in lines {
    for i in 1..line.size {
      (offset, run) = (at - line[i - 1], line[i] - line[i - 1])
      share = (offset.dot(run) / max(run.length_squared(), 1e-12)).clamp(0.0, 1.0)
      least = min(least, (offset - run * share).length())
    }
  }

  least
}
