// Fits a line of text into a width. The viewer chooses the font, so widths are estimates that allow
// for DejaVu Sans, the widest of the usual ones. Sizes and room are in pixels.
import unicode

// `share` is a line's width, compared with the same line in bold.
pub table Weight | share: F64 {
  normal         | 0.9
  bold           | 1.0
}

// Returns the usual size of type, or a smaller one if the text needs it.
pub fn size_to_fit(text: Str, weight: Weight, usual: F64, room: F64) -> F64 {
  min(usual, (room / (bold_width(text) * weight.share) * 10.0).floor() / 10.0)
}

// Leaves out as much of the middle as it must, for the text to fit in bold type of this size.
pub fn shortened(text: Str, size: F64, room: F64) -> Text {
  if bold_width(text) * size <= room { return text }

  letters = unicode.graphemes(text).list()
  half = (room / size - bold_width("…")) / 2.0
  (start, end) = (count_within(letters, half), count_within(letters.reversed(), half))
  "{letters.first_items(start).join("")}…{letters.last_items(end).join("")}"
}

fn count_within(letters: [Str], width: F64) -> Int {
  var used = 0.0
  for i, letter in letters {
    used += bold_width(letter)
    if used > width { return i }
  }

  letters.size
}

// The width at a size of 1.
fn bold_width(text: Str) -> F64 {
  text.char_list().sum(char => match char {
    ' ' | '\'' | ',' | '-' | '.' | ':' | 'I' | 'J' | 'i' | 'j' | 'l' => 0.42
    '(' | ')' | '_' | '°' | 'f' | 'r' | 't' => 0.5
    '%' | '@' | 'M' | 'W' | 'm' | 'w' | '…' => 1.11
    '0'..='9' | 'a'..='z' => 0.72
    '!'..='~' => 0.88
    else => 1.4
  })
}

expect shortened("0123456789", 10.0, 73.0) == "0123456789"
expect shortened("0123456789", 10.0, 70.0) == "0123…6789"
expect shortened("e\u{301}".repeat(9), 10.0, 70.0) == "e\u{301}…e\u{301}"
