// Draws the relief map.
import markup
import ./contours { Contour }
import ./delaunay { Surface }
import ./grid { Micrometres }
import ./levels { Interval, depth_text, length_text }
import ./orientation { Attitude }
import ./sheet { Sheet, margin, pixels, round_number_within }

// `low` and `high` are the depths of the deepest hollow and the furthest bulge.
pub data Relief {
  low: Micrometres,
  high: Micrometres,
  interval: Interval,
  levels: List<Micrometres>,
}

pub fn Relief.of(surface: Surface, interval: Interval) -> Relief {
  (low, high) = surface.mesh.depth_range()
  Relief { low, high, interval, levels: levels.between(low, high, interval) }
}

const ink = "#33302b"

// The map goes out a contour at a time, since a fine interval can make it very large.
pub fn write<E>(
  title: Str,
  attitude: Attitude,
  surface: Surface,
  relief: Relief,
  add: fn([u8]) fails E,
) {
  rim = contours.rim_lines(surface)
  sheet = Sheet.around(rim)
  (width, height) = (pixels(sheet.size.x), pixels(sheet.size.y))
  add("""
    <svg xmlns="http://www.w3.org/2000/svg" width="{width}" height="{height}" viewBox="0 0 {width} {height}"
      font-family="sans-serif" font-size="13" fill="{ink}" stroke-linejoin="round">

    """)
  add(line_of(heading(title, attitude, relief, sheet)))
  contours.trace(surface, relief.levels, contour => add(line_of(draw_contour(contour, sheet))))
  add(
    line_of("<path id='rim' d='{sheet.path(rim)}' fill='none' stroke='{ink}' stroke-width='1.2'/>")
  )
  add(line_of(scale_bar(sheet)))
  add("</svg>\n")
}

fn line_of(element: Html) -> Text { element.xml() + "\n" }

fn heading(title: Str, attitude: Attitude, relief: Relief, sheet: Sheet) -> Html {
  """
    <title>Relief of {title}</title>
    <rect width="{pixels(sheet.size.x)}" height="{pixels(sheet.size.y)}" fill="white"/>
    <g transform="translate({pixels(margin)} 42)">
    <text font-size="22" font-weight="bold">Relief of {title}</text>
    <text y="26" font-size="15">Best plane: {attitude.strike_and_dip()} (right-hand rule)</text>
    <text y="47">Seen from the open air. The rock {attitude.outlook()}. Contours every {length_text(relief.interval)} mm.</text>
    </g>
    """
}

fn draw_contour(contour: Contour, sheet: Sheet) -> Html {
  """
    <g class="level"><title>{depth_text(contour.level)} mm</title>
    <path class="contour" d="{sheet.path(contour.lines)}" fill="none" stroke="{ink}" stroke-width="0.6"/>
    </g>
    """
}

const longest_scale_bar = 280.0

fn scale_bar(sheet: Sheet) -> Html {
  length = round_number_within(longest_scale_bar / sheet.scale)
  width = F64(length) * sheet.scale
  caption = if length >= 1_000_000 { "{length / 1_000_000} m" } else { "{length_text(length)} mm" }
  """
    <g id="scale-bar" transform="translate({pixels(margin)} {pixels(sheet.footer_y())})">
    <text y="-10">Along the plane</text>
    <rect width="{pixels(width)}" height="8" fill="white" stroke="{ink}"/>
    <rect width="{pixels(width / 2.0)}" height="8"/>
    <text y="32" text-anchor="middle">0</text>
    <text x="{pixels(width)}" y="32" text-anchor="middle">{caption}</text>
    </g>
    """
}
