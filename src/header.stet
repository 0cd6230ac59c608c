// Judges a point file's header: whether a first line is one, what count it gives, and whether its
// names agree with the order and the unit in which the columns are read.
import ./brackets { Stretch }
import ./columns { NameSeparator, Row, first_fields, separator_of_names, split_names }
import ./coordinates { Unit }

// A damaged point mustn't pass for a header, so this looks at the line as it's split for numbers.
// Between tabs, it goes by the first three words too, so that empty columns don't make a header of
// "\t\t\t255". After those, a name may hold a number, as "Height (NAVD 88)" does.
pub fn is_header(row: Row) -> Bool {
  if row.separator != :tab { return are_names_or_count(row.fields) }

  are_names_or_count(first_fields(row.line, :space))
    and not row.fields.any(field => starts_like_a_number(field.trim()))
}

// A header names the columns, or gives the count of points, as in a .pts file.
fn are_names_or_count(fields: [[u8]]) -> Bool {
  if parse_count(fields) is not none { return true }
  if fields is [east, ..] and east.trim().to_inf_or_nan() is not none { return false }
  not fields.any(field => field.words().any(starts_like_a_number))
}

fn parse_count(fields: [[u8]]) -> u64? {
  [count] = fields else return none
  count.to_u64()
}

fn starts_like_a_number(word: [u8]) -> Bool { word.first() is some('0'..='9' | '+' | '-' | '.') }

pub type Mismatch = wrong_order | wrong_unit(named: Unit, in_use: Unit)

pub fn Mismatch.message(self) -> Text {
  match self {
    :wrong_order => "the header's columns must be east, north and up, in that order"
    :wrong_unit(named, in_use) =>
      "the header names the unit {named}, but the unit in use is {in_use}. "
        + "All three coordinates are read in the unit of --units"
  }
}

// Returns how many points the header promises, which is 0 unless it's a count.
pub fn judge(row: Row, in_use: Unit) -> u64 {
  names = Names.new(row.line)
  if not names.are_in_order() { fail Mismatch.wrong_order }
  if names.other_unit(in_use) is some(named) { fail Mismatch.wrong_unit(named, in_use) }
  parse_count(row.fields) else 0
}

// The header's line, in lower case and without its quotes. `columns` has the name of each column,
// without anything that was in brackets.
type Names { stretches: List<Stretch>, separator: NameSeparator, columns: List<Text> }

fn Names.new(line: [u8]) -> Names {
  stretches = brackets.split(without_quotes(line.utf8_lossy().lower_ascii()))
  bare = stretches.map(stretch => stretch.outside).join("")
  separator = separator_of_names(bare)
  Names { stretches, separator, columns: split_names(bare, separator) }
}

fn without_quotes(text: Str) -> Text {
  var rest = ""
  for char in text.chars {
    if char is not '"' | '\'' | '“' | '”' | '‘' | '’' { rest.push_char(char) }
  }

  rest
}

// The names of east, north and up. Other names say nothing.
const axis_names: List<List<Text>> = [
  ["x", "e", "east", "easting"],
  ["y", "n", "north", "northing"],
  ["z", "up", "elevation", "height"],
]

// Only an axis's first column counts, since a further one may be "Height" above the ground.
fn Names.are_in_order(self) -> Bool {
  for column, spellings in axis_names {
    if @columns.find_where(name => spellings.has(name)) is some(first) and first != column {
      return false
    }
  }

  true
}

// Returns a unit other than the one in use, if one follows the name of east, north or up's column.
fn Names.other_unit(self, in_use: Unit) -> Unit? {
  var so_far = ""
  for stretch in @stretches {
    so_far.add(stretch.outside)
    other = units_in(stretch.bracketed).first_where(unit => unit != in_use) else continue
    names = split_names(so_far, @separator)
    if names.size > 3 { break }
    if names.last() is some(name) and not name.is_empty() { return other }
  }

  none
}

// A unit has to stand alone in its brackets, though those may be inside others.
fn units_in(bracketed: Str) -> List<Unit> {
  brackets.innermost(bracketed).filter_map(text => Unit.from_name(text.trim()))
}
