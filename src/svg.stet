// Draws the relief map.
import markup
import ./cleaning { Selection }
import ./contours { Contour, Line }
import ./delaunay { Surface }
import ./grid { Micrometres }
import ./holes
import ./labels { Label }
import ./lettering { size_to_fit }
import ./levels { Interval, depth_text, length_text }
import ./orientation { Attitude, Face }
import ./outlines { rim_lines }
import ./sheet { Sheet, margin, pixels, round_number_within }
import ./tint

// `low` and `high` are the depths of the deepest hollow and the furthest bulge.
pub type Relief {
  pub readonly low: Micrometres,
  pub readonly high: Micrometres,
  pub readonly interval: Interval,
  pub readonly levels: List<Micrometres>,
}
  // The levels are the multiples of the interval from low to high, in order and each once.
  claim every level in @levels { level % @interval == 0 and @low <= level <= @high }
  claim every i in 0..@levels.size {
    every j in i + 1..@levels.size { @levels[i] < @levels[j] }
  }

  claim every level in @low..=@high {
    if level % @interval == 0 { @levels.has(level) }
  }

  // No interval, however tiny, makes a map of more levels than this.
  claim @levels.size <= 1_000

pub fn Relief.of(surface: Surface, interval: Interval) -> Relief {
  claim if succeeds {
    surface.mesh.has_depth_range(result.low, result.high) and result.interval == interval
  }

  (low, high) = surface.mesh.depth_range()
  Relief { low, high, interval, levels: levels.between(low, high, interval) }
}

// A band runs from `bottom` up to the next level, or as far as the rock does.
fn Relief.band_top(self, bottom: Micrometres) -> Int {
  bottom + min(@interval - bottom.floor_mod(@interval), @high - bottom)
}

// A bulge and a hollow of the same size are equally strong. Relief of less than one interval
// stays paler, so that a flat wall's noise doesn't look like relief.
fn Relief.band_color(self, bottom: Micrometres) -> Text {
  reach = max(max(@high, -@low), @interval)
  tint.color(F64(bottom + @band_top(bottom)) / 2.0 / F64(reach))
}

// Index contours are heavier, and are labeled. They're at round multiples of the interval, and
// there are about seven at most.
fn Relief.is_index(self, level: Int) -> Bool {
  step = round_number_within(2.5 * F64(@high - @low) / F64(@interval) / 7.0)
  (level / @interval) % step == 0
}

const ink = "#33302b"

// The map goes out a contour at a time, since a fine interval can make it very large.
pub fn write<E>(
  title: Str,
  selection: Selection,
  face: Face,
  surface: Surface,
  relief: Relief,
  add: fn([u8]) fails E,
) {
  proved require surface.mesh.has_depth_range(relief.low, relief.high)

  // Each of the levels is drawn once, in order, and nothing else is drawn as a contour.
  claim before draw_contour(contour, _, _, _) {
    relief.levels.get(draw_contour.calls.size) == contour.level
  }

  claim if succeeds { draw_contour.calls.size == relief.levels.size }

  // Each contour runs where the rock is at its depth, all the way, and nowhere else.
  claim before draw_contour(contour, _, _, _) { contour.is_true_to(surface.mesh) }

  rim = rim_lines(surface.mesh.spots, surface.rim)
  sheet = Sheet.around(rim)
  (width, height) = (pixels(sheet.size.x), pixels(sheet.size.y))
  add("""
    <svg xmlns="http://www.w3.org/2000/svg" width="{width}" height="{height}" viewBox="0 0 {width} {height}"
      font-family="sans-serif" font-size="13" fill="{ink}" stroke-linejoin="round">

    """)
  add(line_of(heading(title, face, relief, sheet)))
  add(line_of(strike_and_dip_symbol(face.attitude(), sheet)))

  rim_path = sheet.path(rim)
  var placed = List<Label>()
  holes.paint(
    surface,
    relief.levels,
    sheet,
    rim_path,
    deepest_tint: relief.band_color(relief.low),
    add: element => add(line_of(element)),
    draw_level: (contour, outline) => {
      if relief.is_index(contour.level) { place_labels(edit placed, contour, sheet) }
      draw_contour(contour, outline, relief, sheet)
    },
  )

  add(line_of("<path id='rim' d='{rim_path}' fill='none' stroke='{ink}' stroke-width='1.2'/>"))
  add(line_of(draw_labels(placed)))
  add(line_of(scale_bar(sheet)))
  add(line_of(key(relief, sheet)))
  if selection.is_cleaned { add(line_of(cleaning_note(selection, sheet))) }
  add("</svg>\n")
}

fn line_of(element: Html) -> Text { element.xml() + "\n" }

const north_mark_radius = 34.0

// A name is shortened if it would need smaller type than this.
const least_name_size = 14.0

fn heading(title: Str, face: Face, relief: Relief, sheet: Sheet) -> Html {
  attitude = face.attitude()
  doubt = face.evidence.doubt().map(it => " ({it.on_map})") else ""
  interval = length_text(relief.interval)

  // The headings stop a little short of the north mark.
  room = sheet.size.x - 2.0 * margin - 2.0 * north_mark_radius - 12.0
  name = lettering.shortened("Relief of {title}", least_name_size, room)
  view =
    "Seen from the open air{doubt}. The rock {attitude.outlook()}. Contours every {interval} mm."
  """
    <title>Relief of {title}</title>
    <rect width="{pixels(sheet.size.x)}" height="{pixels(sheet.size.y)}" fill="white"/>
    <g transform="translate({pixels(margin)} 42)">
    <text font-size="{size_to_fit(name, :bold, 22.0, room)}" font-weight="bold">{name}</text>
    <text y="26" font-size="15">Best plane: {attitude.strike_and_dip()} (right-hand rule)</text>
    <text y="47" font-size="{size_to_fit(view, :normal, 13.0, room)}">{view}</text>
    </g>
    """
}

// The geologist's symbol, seen from above: a line along the strike, and a tick down the dip. An
// upright plane has a tick on both sides, and a level one a cross.
fn strike_and_dip_symbol(attitude: Attitude, sheet: Sheet) -> Html {
  shape = if attitude.bearings is none {
    "M0,-14V14M-14,0H14"
  } else if attitude.dip == 90.0 {
    "M0,-26V26M-9,0H9"
  } else {
    "M0,-26V26M0,0H12"
  }

  """
    <g id="strike-and-dip" transform="translate({pixels(sheet.size.x - margin - north_mark_radius)} 66)">
    <circle r="{north_mark_radius}" fill="none" stroke="#aaa"/>
    <path d="M0,-38v8" stroke="{ink}"/><text y="-42" text-anchor="middle">N</text>
    <path d="{shape}" transform="rotate({attitude.bearings?.strike else 0.0})" stroke="{ink}" stroke-width="2.5"/>
    </g>
    """
}

// Each level tints all the rock above it, and the next one paints over its own part of that.
fn draw_contour(contour: Contour, outline: [Line], relief: Relief, sheet: Sheet) -> Html {
  // Many contours would blacken the map at the usual weight.
  weight = if relief.is_index(contour.level) {
    1.1
  } else if relief.levels.size <= 60 {
    0.45
  } else {
    0.15
  }

  """
    <g class="level"><title>{depth_text(contour.level)} mm</title>
    <path d="{sheet.path(outline)}" fill="{relief.band_color(contour.level)}"/>
    <path class="contour" d="{sheet.path(contour.lines)}" fill="none" stroke="{ink}" stroke-width="{pixels(weight)}"/>
    </g>
    """
}

fn place_labels(edit placed: List<Label>, contour: Contour, sheet: Sheet) {
  for line in contour.lines {
    on_page = line.map(position => sheet.place(position))
    labels.add_along(edit placed, on_page, contour.level, at => sheet.is_well_inside(at))
  }
}

fn draw_labels(placed: [Label]) -> Html {
  var texts = List<Html>()
  for label in placed {
    place = "translate({pixels(label.at.x)} {pixels(label.at.y)}) rotate({label.angle.round()})"
    texts.push("<text transform='{place}' y='4'>{depth_text(label.level)}</text>")
  }

  """
    <g id="labels" font-size="11" font-weight="bold" text-anchor="middle" stroke="white" stroke-width="3" paint-order="stroke">
    {texts}
    </g>
    """
}

const longest_scale_bar = 280.0

fn scale_bar(sheet: Sheet) -> Html {
  length = round_number_within(longest_scale_bar / sheet.scale)
  width = F64(length) * sheet.scale
  caption = if length >= 1_000_000 { "{length / 1_000_000} m" } else { "{length_text(length)} mm" }
  """
    <g id="scale-bar" transform="translate({pixels(margin)} {pixels(sheet.footer_y())})">
    <text y="-10">Along the plane</text>
    <rect width="{pixels(width)}" height="8" fill="white" stroke="{ink}"/>
    <rect width="{pixels(width / 2.0)}" height="8"/>
    <text y="32" text-anchor="middle">0</text>
    <text x="{pixels(width)}" y="32" text-anchor="middle">{caption}</text>
    </g>
    """
}

// This is in the margin under the scale bar, so a cleaned map has the same layout as any other.
fn cleaning_note(selection: Selection, sheet: Sheet) -> Html {
  (kept, total) = (selection.kept.size.with_commas(), selection.total.with_commas())
  """
    <text id="cleaned" x="{pixels(margin)}" y="{pixels(sheet.footer_y() + 55.0)}">Cleaned: {kept} of {total} points kept</text>
    """
}

const key_width = 420.0

fn key(relief: Relief, sheet: Sheet) -> Html {
  span = F64(max(relief.high - relief.low, 1))
  var parts = List<Html>()
  for bottom in [relief.low] + relief.levels {
    x = F64(bottom - relief.low) / span * key_width
    parts.push(
      "<rect x='{pixels(x)}' width='{pixels(key_width - x)}' height='12' fill='{relief.band_color(bottom)}'/>"
    )
  }

  for level in relief.levels.filter(level => relief.is_index(level)) {
    x = pixels(F64(level - relief.low) / span * key_width)
    parts.push(
      "<path d='M{x},0v17' stroke='{ink}'/><text x='{x}' y='32' text-anchor='middle'>{depth_text(level)}</text>"
    )
  }

  """
    <g id="key" transform="translate({pixels(sheet.size.x - margin - key_width)} {pixels(sheet.footer_y())})">
    <text y="-10">Hollow</text>
    <text x="{pixels(key_width / 2.0)}" y="-10" text-anchor="middle">mm out from the plane</text>
    <text x="{pixels(key_width)}" y="-10" text-anchor="end">Bulge</text>
    {parts}
    <rect width="{pixels(key_width)}" height="12" fill="none" stroke="{ink}"/>
    </g>
    """
}

test "bands meet at the levels, and are blue in hollows and rust on bulges" {
  relief = Relief { low: -250, high: 130, interval: 100, levels: [-200, -100, 0, 100] }
  expect ([relief.low] + relief.levels).map(bottom => relief.band_top(bottom))
    == [-200, -100, 0, 100, 130]
  expect relief.band_color(-250) == tint.color(-0.9) and relief.band_color(0) == tint.color(0.2)
}

test "a few index contours stand out among many" {
  (high, interval) = each((400, 20), (999, 20), (9_999, 20), (123_456, 250))
  relief = Relief { low: -high, high, interval, levels: levels.between(-high, high, interval) }
  expect 3 <= relief.levels.count(level => relief.is_index(level)) <= 8 and relief.is_index(0)
}
