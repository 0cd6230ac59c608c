// Checks the names in a point file's header against the order in which its columns are read.

// The names of east, north and up. Other names say nothing.
const axis_names: List<List<Text>> = [
  ["x", "e", "east", "easting"],
  ["y", "n", "north", "northing"],
  ["z", "up", "elevation", "height"],
]

// Only an axis's first column counts, since a further one may be "Height" above the ground.
pub fn is_in_order(line: [u8]) -> Bool {
  names = column_names(line.utf8_lossy())
  for column, spellings in axis_names {
    if names.find_where(name => spellings.has(name)) is some(first) and first != column {
      return false
    }
  }

  true
}

const commas_and_semicolons = ascii_set(",;")

// Whether a tab comes between two names before any comma or semicolon does.
fn is_tabbed(bare: Str) -> Bool {
  bare[..bare.find_in(commas_and_semicolons) else bare.size].trim().has('\t')
}

// A name may be empty, as that of a row number often is, and it still takes up a column.
fn column_names(line: Str) -> List<Text> {
  bare = without_quotes_and_brackets(line).lower_ascii()
  names = if is_tabbed(bare) {
    bare.split('\t').list()
  } else if bare.find_in(commas_and_semicolons) is not none {
    bare.split_in(commas_and_semicolons).list()
  } else {
    bare.words().list()
  }

  names.map(name => copy name.trim())
}

// What's between brackets goes with them. A bracket that has no partner hides nothing.
fn without_quotes_and_brackets(line: Str) -> Text {
  var kept = "", opened_at = List<Int>()
  for char in line.chars {
    if char is '"' | '\'' | '“' | '”' | '‘' | '’' { continue }
    if char is '(' | '[' { opened_at.push(kept.size) }
    kept.push_char(char)
    if char is ')' | ']' and opened_at.pop() is some(start) { kept.truncate(start) }
  }

  kept
}

expect column_names("Point ID, 'X' ;“Y”,Z [m]") == ["point id", "x", "y", "z"]
expect column_names("Point ID\tX (m, grid)\tY") == ["point id", "x", "y"]
expect column_names("\tX (m)  Y (m)\t") == ["x", "y"]
expect column_names("n (m,e,up") == ["n (m", "e", "up"]
expect column_names("X\tY\tR,G,B") == ["x", "y", "r,g,b"]
expect column_names("\tPoint ID\t,\tX\t,\tY") == ["point id", "x", "y"]
