// Reads a map's headings back, and measures them as they'd be set in DejaVu Sans. That's the widest
// of the usual sans-serif fonts.
import ./printed_map { after, all_after, attribute, before, content, group, number }

// `clearance` is the space between the heading's end and the north mark, in pixels.
pub data PrintedHeading { text: Text, size: F64, clearance: F64 }

pub fn read_headings(svg: Str) -> List<PrintedHeading> {
  headings = before(after(svg, "<g "), "</g>")
  mark = group(svg, "strike-and-dip")
  room = left_of(mark) - number(attribute(mark, "r")) - left_of(headings)
  all_after(headings, "<text").map(element => {
    tag = before(element, ">")
    size = number(attribute(if tag.contains("font-size") { tag } else { svg }, "font-size"))
    text = unescaped(content(element))
    hundredths = text.char_list().sum(char => width_of(char, tag.contains("bold")))
    PrintedHeading { text, size, clearance: room - size * F64(hundredths) / 100.0 }
  })
}

pub fn read_title(svg: Str) -> Text { unescaped(content(after(svg, "<title"))) }

fn left_of(element: Str) -> F64 { number(before(after(element, "translate("), " ")) }

fn unescaped(text: Str) -> Text {
  text.replace("&lt;", "<").replace("&gt;", ">").replace("&quot;", "\"").replace("&amp;", "&")
}

// In hundredths of the type's size. Other characters are taken to be as wide as a bold "Щ".
fn width_of(char: Char, is_bold: Bool) -> Int {
  match char {
    ' '..='~' if is_bold => bold_widths[Int(char) - 32]
    ' '..='~' => plain_widths[Int(char) - 32]
    '°' => 50
    '…' => 100
    else => 133
  }
}

// These are from the font's files, rounded up, and run from the space to the tilde.
const plain_widths: List<Int> = [
  32, 41, 46, 84, 64, 96, 78, 28, 40, 40, 50, 84, 32, 37, 32, 34, 64, 64, 64, 64, 64, 64, 64, 64,
  64, 64, 34, 34, 84, 84, 84, 54, 100, 69, 69, 70, 78, 64, 58, 78, 76, 30, 30, 66, 56, 87, 75, 79,
  61, 79, 70, 64, 62, 74, 69, 99, 69, 62, 69, 40, 34, 40, 84, 50, 50, 62, 64, 55, 64, 62, 36, 64,
  64, 28, 28, 58, 28, 98, 64, 62, 64, 64, 42, 53, 40, 64, 60, 82, 60, 60, 53, 64, 34, 64, 84,
]

const bold_widths: List<Int> = [
  35, 46, 53, 84, 70, 101, 88, 31, 46, 46, 53, 84, 38, 42, 38, 37, 70, 70, 70, 70, 70, 70, 70, 70,
  70, 70, 40, 40, 84, 84, 84, 59, 100, 78, 77, 74, 84, 69, 69, 83, 84, 38, 38, 78, 64, 100, 84, 86,
  74, 86, 78, 73, 69, 82, 78, 111, 78, 73, 73, 46, 37, 46, 84, 50, 50, 68, 72, 60, 72, 68, 44, 72,
  72, 35, 35, 67, 35, 105, 72, 69, 72, 72, 50, 60, 48, 72, 66, 93, 65, 66, 59, 72, 37, 72, 84,
]
