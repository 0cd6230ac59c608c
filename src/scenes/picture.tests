// What the map shows. Many of these tests map a rock of known shape, and read the map back.
import vectors { Vec2, vec2 }
import server/scenarios { read_file, run_command, write_file }
import ../made_up_rock { Facing, Lean, Rock, columns, rows }
import ../main { pyramid, tall_wall, with_scan }
import ../printed_headings { read_headings, read_title }
import ../printed_map { Pixel, PrintedMap, distance_to_lines, number, read_map, redness }

// The map is 900 pixels for 2 m. The pyramid's base is at -50 mm and its tip at +200 mm, so the
// contour at +100 mm is a square of 0.8 m.
test "the map has the contours, a scale bar, and the strike and dip" with scenarios {
  with_scan(pyramid, () => {
    map = run_command("face.xyz 100").stdout
    expect map.lines()
        .filter(line => line.contains("class=\"level\""))
        .map(line => line.trim_prefix(`<g class="level">`))
      == ["<title>0 mm</title>", "<title>+100 mm</title>", "<title>+200 mm</title>"]
    expect ["320,390", "680,390", "680,750", "320,750"].all(corner => map.contains(corner))
    expect map.contains(`<rect width="225" height="8"`) and map.contains(">500 mm<")
    expect map.contains(`id="key"`) and map.contains(">+100</text>")
    expect map.contains("y='4'>+100</text>") and not map.contains("y='4'>+200</text>")
    expect map.contains("strike 090.0°, dip 90.0° S")

    expect run_command("face.xyz 100 -o face.svg").stdout == ""
    expect read_file("face.svg") == map
  })
}

test "the page holds the scale bar and the north mark, with their captions in place"
    with scenarios {
  with_scan(pyramid, () => {
    map = run_command("face.xyz 100").stdout
    expect map.contains(`width="1000" height="1150" viewBox="0 0 1000 1150"`)
    expect map.contains(`<text y="-42" text-anchor="middle">N</text>`)
    expect map.contains("""
      <g id="scale-bar" transform="translate(50 1080)">
      <text y="-10">Along the plane</text>
      <rect width="225" height="8" fill="white" stroke="#33302b"/>
      <rect width="112.5" height="8"/>
      <text y="32" text-anchor="middle">0</text>
      <text x="225" y="32" text-anchor="middle">500 mm</text>
      """)
  })
}

fn draw_tall_wall(name: Str, options: Str) -> Text {
  write_file(name, tall_wall)
  ran = run_command("'./{name}' {options}")
  expect ran.exit_code == 0 and ran.stdout.contains(`width="900"`)
  ran.stdout
}

test "a long name is kept clear of the north mark" with scenarios {
  name = "2026-09-14_north_buttress_station03_registered_cleaned.xyz"
  with_scan("", () => {
    map = draw_tall_wall(name, "100")
    expect read_headings(map)[0].clearance > 0.0
    expect read_headings(map)[0].text == "Relief of {name}"
    expect read_title(map) == "Relief of {name}"
  })
}

type Printable = u8 where '!' <= it <= '~' and it != '/' and it != '\''

test "every heading is legible and clear of the north mark, whatever the name and the side" (
  runs: List<(Printable, u8)>,
) with scenarios {
  letters = runs.map(((letter, times)) => "{Char(letter)}".repeat(times % 64)).join("")
  name = "a{letters.first_bytes(180)}{each("", " Щит 北壁 ".repeat(4))}.xyz"
  options = each("100", "100 --facing 315", "123456789.125")
  with_scan("", () => {
    map = draw_tall_wall(name, options)
    headings = read_headings(map)
    expect headings.size == 3 and headings.all(line => line.clearance > 0.0 and line.size >= 9.0)
    expect read_title(map) == "Relief of {name}"

    // Only the middle of the name may be left out.
    (start, end) = headings[0].text.trim_prefix("Relief of ").cut_text("…")
    if end is some(tail) {
      expect name.starts_with(start) and name.ends_with(tail)
      expect start.size >= 10 and tail.size >= 10 and start.size + tail.size < name.size
    } else {
      expect start == name
    }
  })
}

// From -50 to +200 mm, the index contours are every 50 mm, or at the finer interval every 40 mm.
test "every contour is inked, and the index contours more heavily" with scenarios {
  (interval, index, plain) = each((10, 6, 20), (2, 7, 119))
  with_scan(pyramid, () => {
    map = run_command("face.xyz {interval}").stdout
    inked = `fill="none" stroke="#33302b" stroke-width=`
    expect map.count("{inked}\"1.1\"") == index
    expect map.count("{inked}\"{if plain > 60 { 0.15 } else { 0.45 }}\"") == plain
  })
}

test "the symbol's tick points down the dip" with scenarios {
  (points, symbol) = each(
    ("0 0 0\n0 1 0\n-1 0 5\n", `d="M0,-26V26M0,0H12" transform="rotate(0)"`),
    ("0 0 0\n1 0 0\n0 1 5\n", `d="M0,-26V26M0,0H12" transform="rotate(90)"`),
    ("0 0 0\n1 0 0\n0 0 5\n", `d="M0,-26V26M-9,0H9" transform="rotate(90)"`),
    ("0 0 0\n1 0 0\n0 1 0\n", `d="M0,-14V14M-14,0H14"`),
  )
  with_scan(points, () => { expect run_command("face.xyz 100").stdout.contains(symbol) })
}

// In the rock's steps. Many of its points are exactly at a level.
const interval_steps = 3

// The gap limit leaves out the slivers that rounding makes along the grid's straight edges.
fn draw(rock: Rock, is_on_map_grid: Bool = false) -> Text {
  side = if is_on_map_grid { "--facing {(rock.facing + 60) % 360}" } else { "" }
  lengths = "{F64(interval_steps) * rock.cell_mm / 100.0} --max-gap {1.5 * rock.cell_mm}"
  write_file("face.xyz", rock.scan(is_on_map_grid))
  ran = run_command("face.xyz {lengths} {side}")
  expect ran.exit_code == 0
  ran.stdout
}

fn pixels_per_cell(map: PrintedMap) -> F64 {
  (top_left, bottom_right) = map.corners()
  (bottom_right.x - top_left.x) / F64(columns)
}

fn on_rock(map: PrintedMap, at: Pixel) -> Vec2<F64> {
  (top_left, bottom_right) = map.corners()
  vec2(at.x - top_left.x, bottom_right.y - at.y) / pixels_per_cell(map)
}

fn on_page(map: PrintedMap, at: Vec2<F64>) -> Pixel {
  (top_left, bottom_right) = map.corners()
  vec2(top_left.x, bottom_right.y) + vec2(at.x, -at.y) * pixels_per_cell(map)
}

fn expect_true_contours(rock: Rock, map: PrintedMap) {
  depths = rock.depths()
  multiples = List.filled_by(41, i => (i - 20) * interval_steps)
  expected =
    multiples.filter(level => depths.any(low => low <= level) and depths.any(high => high >= level))
  expect map.levels.size == expected.size

  for i, level in map.levels {
    depth = F64(expected[i])
    expect level.depth.is_near(depth * rock.step_mm(), 1e-9)
    for line in level.lines {
      for j in 1..line.size {
        for at in [line[j - 1], line[j - 1].mix(line[j], 0.5), line[j]] {
          expect rock.depth_at(on_rock(map, at)).is_near(depth, 0.01)
        }
      }
    }

    // No stretch is missing: a walk over any cell meets the contour where it passes this depth.
    for cell in 0..columns * rows {
      from = vec2(F64(cell % columns), F64(cell / columns)) + vec2(0.02, 0.03)
      for to in [from + vec2(0.95, 0.0), from + vec2(0.0, 0.95)] {
        (start, end) = (rock.depth_at(from) - depth, rock.depth_at(to) - depth)
        if start * end < 0.0 {
          met = on_page(map, from.mix(to, start / (start - end)))
          expect distance_to_lines(met, level.lines) < 0.05
        }
      }
    }
  }
}

test "any face is drawn as seen from the open air, with true contours, strike and dip" (
  seed: u32,
  facing: Facing,
  lean: Lean,
  is_on_map_grid: Bool,
) with scenarios {
  rock = Rock.new(seed, facing, lean, 1_000.0)
  with_scan("", () => {
    drawn = draw(rock, is_on_map_grid)
    expect_true_contours(rock, read_map(drawn))

    strike = (facing + if lean < 0 { 90 } else { 270 }) % 360
    expect drawn.contains("strike {strike.zero_pad(3)}.0°, dip {90 - lean.abs()}.0° ")
    expect drawn.contains("transform=\"rotate({strike})\" stroke")
    expect drawn.contains("The rock faces {facing.zero_pad(3)}.0° ")
    expect drawn.contains("overhangs by {-lean}.0°") == (lean < 0)
    expect drawn.contains("Contours every 30 mm.")
  })
}

// The bars run from 20 mm to 2 km, and include 500 mm and 1 m, where the caption's unit changes.
test "the scale bar measures the rock, across and up" with scenarios {
  rock = Rock.new(1, 200, 20, each(20.0, 100.0, 500.0, 600.0, 1_500.0, 40_000.0, 1_200_000.0))
  with_scan("", () => {
    map = read_map(draw(rock, is_on_map_grid: true))
    (top_left, bottom_right) = map.corners()
    measured = (bottom_right - top_left) * (map.bar_length / map.bar_pixels / rock.cell_mm)
    expect measured.x.is_near(F64(columns), 0.001) and measured.y.is_near(F64(rows), 0.001)
    expect 100.0 <= map.bar_pixels <= 280.0
    expect_true_contours(rock, map)
  })
}

// The plane's own cream is a little more red than blue.
const cream = "#f8f5e9"

fn expect_true_tints(rock: Rock, map: PrintedMap) {
  (low, high) = (F64(rock.depths().min() else 0), F64(rock.depths().max() else 0))
  key_scale = map.swatches[0].width / (high - low)

  // The key runs from the deepest hollow to the furthest bulge, and its numbers are in place.
  [hollow, _, bulge, ..] = map.key_texts else panic("the key has a heading")
  expect hollow.text == "Hollow" and hollow.x == 0.0
  expect bulge.text == "Bulge" and bulge.x == map.swatches[0].width
  (left, right) = (map.key_color_at(hollow.x), map.key_color_at(bulge.x - 1.0))
  expect redness(left) < redness(cream) < redness(right)

  // The larger extreme sets the scale, and gets a strong tint.
  expect if high > -low { redness(right) > 120 } else { redness(left) < -70 }
  expect map.key_texts.size >= 5
  for mark in map.key_texts[3..] {
    expect mark.x.is_near((number(mark.text) / rock.step_mm() - low) * key_scale, 0.01)
  }

  for i in 1..map.swatches.size {
    expect redness(map.swatches[i - 1].color) <= redness(map.swatches[i].color)
  }

  for i in 0..9 * columns * rows {
    at = vec2(F64(i % (3 * columns)) + 0.41, F64(i / (3 * columns)) + 0.57) / 3.0
    depth = rock.depth_at(at)
    if map.levels.any(level => depth.is_near(level.depth / rock.step_mm(), 0.01)) { continue }

    color = map.color_at(on_page(map, at))
    expect (redness(color) > redness(cream)) == (depth > 0.0)
    expect color == map.key_color_at((depth - low) * key_scale)
  }
}

test "bulges are rust and hollows are blue, as the key says" (seed: u32) with scenarios {
  rock = Rock.new(seed, 135, 8, 1_000.0)
  with_scan("", () => expect_true_tints(rock, read_map(draw(rock))))
}

test "a bulge with a flat top has the tint at the very end of the key" with scenarios {
  rock = Rock.new(955761152, 135, 8, 1_000.0)
  expect rock.depths().count(depth => depth == rock.depths().max()) >= 4
  with_scan("", () => expect_true_tints(rock, read_map(draw(rock))))
}

test "each label sits on a contour of the depth that it gives" (seed: u32) with scenarios {
  with_scan("", () => {
    map = read_map(draw(Rock.new(seed, 135, 8, 1_000.0)))
    expect map.labels.size >= 3
    for label in map.labels {
      level = map.levels.first_where(level => level.depth == label.depth) else panic("it's a level")
      expect distance_to_lines(label.at, level.lines) < 0.05
    }
  })
}

// The triangle has its right angle at the south-west, which is on the right as seen from below.
test "level ground has north at the top, and so does a level roof seen from below" with scenarios {
  (height, right_angle) = each((-5, vec2(50.0, 1020.0)), (5, vec2(950.0, 1020.0)))
  with_scan("0 0 {height}\n1 0 {height}\n0 1 {height}\n", () => {
    drawn = run_command("face.xyz 100 {each("", "--facing 90")}").stdout
    expect drawn.contains(if height < 0 { "faces up" } else { "faces down" })
    rim = read_map(drawn).rim
    expect rim.has(right_angle) and rim.has(vec2(right_angle.x, 120.0))
  })
}
