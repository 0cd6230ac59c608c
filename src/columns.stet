// Splits a line of a point file into columns. There's one rule for numbers and another for names.
//
// A number is one word, so a point's separator is whatever follows its first word. A name may be
// several, as in "Point ID,X,Y,Z", so a header's separator has to be looked for further on. And a
// comma may be inside a number, so a point has just one kind of separator, while names may be
// separated by both commas and semicolons.

pub type Separator = semicolon | comma | tab | space

// A line that's split by the rule for numbers. `fields` has its first three columns at most, since
// further ones, such as intensity and color, are ignored.
pub data Row { line: [u8], separator: Separator, fields: List<[u8]> }

// Returns none for a blank line or a comment.
pub fn split_row(line: [u8]) -> Row? {
  content = line.trim()
  if content.is_empty() or content.starts_with("#") or content.starts_with("//") { return none }

  separator = separator_of_numbers(content)
  Row { line, separator, fields: first_fields(line, separator) }
}

const separators = ascii_set(" \t,;")

// A comma or a semicolon has to follow the first word, so "1,5 2,5 3,5", with its decimal commas,
// is refused and isn't read as 1, 5 and 2.
fn separator_of_numbers(content: [u8]) -> Separator {
  after_first_word = content[content.find_in(separators) else content.size..].trim_start()
  match after_first_word.first() {
    some(';') => :semicolon
    some(',') => :comma
    else => if content.has('\t') { :tab } else { :space }
  }
}

// It's inline for speed, since it runs for every line.
pub inline fn first_fields(line: [u8], separator: Separator) -> List<[u8]> {
  match separator {
    :semicolon => first_three(line.split(';'))
    :comma => first_three(line.split(','))
    :tab => first_three(line.split('\t'))
    :space => first_three(line.words())
  }
}

fn first_three<I: Iterator>(take parts: I) -> List<I.Item> {
  var found = List<I.Item>()
  while found.size < 3 and parts.next() is some(part) { found.push(part) }
  found
}

pub type NameSeparator = tab | comma_or_semicolon | space

const commas_and_semicolons = ascii_set(",;")

// It's a tab if one comes between two names before any comma or semicolon does, since a later name
// may be "R,G,B".
pub fn separator_of_names(header: Str) -> NameSeparator {
  first_mark = header.find_in(commas_and_semicolons)
  if header[..first_mark else header.size].trim().has('\t') { return :tab }
  if first_mark is none { :space } else { :comma_or_semicolon }
}

// A name may be empty, as that of a row number often is, and it still takes up a column.
pub fn split_names(text: Str, separator: NameSeparator) -> List<Text> {
  names = match separator {
    :tab => text.split('\t').list()
    :comma_or_semicolon => text.split_in(commas_and_semicolons).list()
    :space => text.words().list()
  }

  names.map(name => copy name.trim())
}

test "the rules for numbers and for names differ on spaces, and on mixed separators" {
  (line, for_numbers, for_names) = each(
    ("Point ID,X,Y,Z", Separator.space, NameSeparator.comma_or_semicolon),
    ("Point ID,X\tY", Separator.tab, NameSeparator.comma_or_semicolon),
    ("X,Y;Z", Separator.comma, NameSeparator.comma_or_semicolon),
  )
  expect split_row(line)?.separator == for_numbers and separator_of_names(line) == for_names
}
