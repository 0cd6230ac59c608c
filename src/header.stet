// Checks the names in a point file's header against the order and the unit in which its columns are
// read.
import ./columns { separator_of_names, split_names }
import ./coordinates { Unit }

// `bare` is the line in lower case, without its quotes and brackets.
pub type Header { bare: Text, units: List<NamedUnit> }

// A unit that stood alone in brackets, and where in the bare line they were.
data NamedUnit { unit: Unit, at: Int }

// What's between brackets goes with them. A bracket that has no partner hides nothing.
pub fn Header.new(line: [u8]) -> Header {
  var bare = "", units = List<NamedUnit>(), opened_at = List<Int>(), since_opened = ""
  for char in line.utf8_lossy().lower_ascii().chars {
    if char is '"' | '\'' | '“' | '”' | '‘' | '’' { continue }
    if char is '(' | '[' {
      opened_at.push(bare.size)
      since_opened.clear()
    }

    bare.push_char(char)
    since_opened.push_char(char)
    if char is ')' | ']' and opened_at.pop() is some(start) {
      bare.truncate(start)
      for edit inner in units { inner.at = min(inner.at, start) }
      if unit_in_brackets(since_opened) is some(unit) { units.push(NamedUnit { unit, at: start }) }
    }
  }

  Header { bare, units }
}

fn unit_in_brackets(text: Str) -> Unit? {
  round = text.strip_prefix("(")?.strip_suffix(")")
  square = text.strip_prefix("[")?.strip_suffix("]")
  Unit.from_name((try (round else square)).trim())
}

// The names of east, north and up. Other names say nothing.
const axis_names: List<List<Text>> = [
  ["x", "e", "east", "easting"],
  ["y", "n", "north", "northing"],
  ["z", "up", "elevation", "height"],
]

// Only an axis's first column counts, since a further one may be "Height" above the ground.
pub fn Header.is_in_order(self) -> Bool {
  names = @names_before(@bare.size)
  for column, spellings in axis_names {
    if names.find_where(name => spellings.has(name)) is some(first) and first != column {
      return false
    }
  }

  true
}

// Returns a unit other than the one in use, if one follows the name of east, north or up's column.
pub fn Header.other_unit(self, in_use: Unit) -> Unit? {
  for named in @units {
    if named.unit == in_use { continue }

    names = @names_before(named.at)
    if names.size > 3 { break }
    if names.last() is some(name) and not name.is_empty() { return named.unit }
  }

  none
}

fn Header.names_before(self, end: Int) -> List<Text> {
  split_names(@bare[..end], separator_of_names(@bare))
}
