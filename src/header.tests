import vectors
import ./scan { BadLine, read_text }

fn column_names(line: Str) -> List<Text> { Names.new(line).columns }

expect column_names("Point ID, 'X' ;“Y”,Z [m]") == ["point id", "x", "y", "z"]
expect column_names("Point ID\tX (m, grid)\tY") == ["point id", "x", "y"]
expect column_names("\tX (m)  Y (m)\t") == ["x", "y"]
expect column_names("n (m,e,up") == ["n (m", "e", "up"]
expect column_names("X\tY\tR,G,B") == ["x", "y", "r,g,b"]
expect column_names("\tPoint ID\t,\tX\t,\tY") == ["point id", "x", "y"]

expect Names.new("X (m),Y (m),Z (m) (ft)").other_unit(:m) == :ft
expect Names.new("X (feet),Y (ft],Z (ft (US))").other_unit(:m) is none

test "a tab-separated header may have a number inside a name, after its first three words" {
  expect read_text("Easting (m)\tNorthing (m)\tHeight (NAVD 88)\n1\t2\t3")
    == [vectors.vec3(1.0, 2.0, 3.0)]
}

test "a damaged first point isn't taken for a header" {
  line = each("1 2", "x 2 3", "1,5 2,5 3,5", "1,5;2,5;3,5", "\t\t\t9\t8", "not a number\t2\t3")
  expect read_text(line) fails BadLine { number: 1, problem: :not_a_point }
}

test "a first point that the scanner couldn't measure isn't taken for a header" {
  line = each("nan nan nan", "NaN,NaN,NaN", "inf inf inf", "nan", "\tnan\tnan")
  expect read_text("{line}\n1 2 3") fails BadLine { number: 1, .. }
}

table Meaning | names: Str {
  east        | "x e east easting"
  north       | "y n north northing"
  up          | "z up elevation height"
  nothing     | "id nx intensity upper"
}

// The ways that a header may write a name.
type Dress = bare | capitals | quoted | single_quoted | padded | with_unit | with_remark | tagged

data Column { meaning: Meaning, spelling: u8, dress: Dress }

fn Column.heading(self) -> Text {
  name = @meaning.names.words().list()[@spelling % 4]
  match @dress {
    :bare => "{name}"
    :capitals => name.upper_ascii()
    :quoted => "\"{name}\""
    :single_quoted => "'{name}'"
    :padded => " {name}  "
    :with_unit => "{name} (m)"
    :with_remark => "{name}[grid,local;\t(y) z]"
    :tagged => "(x) {name}"
  }
}

// A further name may hold some other separator.
fn write_header(headings: [Text]) -> Text {
  (separator, further) =
    each((",", "a b\tc"), (";", "a b\tc"), ("\t", "r,g;b"), (" ", "rgb"), (" , ", "a b\tc"))
  headings.join(separator) + if headings.size >= 3 { each("", separator + further) } else { "" }
}

// The first few columns are put right, since few drawn headers would be in order otherwise.
test "a header is refused just when it first names east, north or up in another's column" (
  drawn: List<Column>,
) {
  var columns = copy drawn
  for i in 0..min(each(0..=3), columns.size) { columns[i].meaning = Meaning.all[i] }
  header = write_header(columns.map(column => column.heading()))

  first = [Meaning.east, :north, :up].map(axis => columns.find_where(it => it.meaning == axis))
  if (first[0] else 0, first[1] else 1, first[2] else 2) == (0, 1, 2) {
    expect read_text("{header}\n1 2 3") == [vectors.vec3(1.0, 2.0, 3.0)]
  } else {
    expect read_text("{header}\n1 2 3") fails BadLine { number: 1, .. }
  }
}

// The ways that a header may put a unit in place of "#", and whether that names it.
table Mention       | pattern: Str         | is_named: Bool {
  absent            | ""                   | false
  round             | " (#)"               | true
  square            | "[#]"                | true
  padded            | " ( # )"             | true
  after_remark      | " (grid, local) [#]" | true
  before_remark     | " [#] (grid)"        | true
  inside_remark     | " (grid, [#])"       | true
  not_alone         | " (in #)"            | false
  spelled_otherwise | " (#s)"              | false
  no_brackets       | "_#"                 | false
}

data Measure { unit: Unit, mention: Mention, is_in_capitals: Bool, is_quoted: Bool }

fn Measure.heading(self, name: Str) -> Text {
  heading = name + @mention.pattern.replace("#", @unit.name)
  cased = if @is_in_capitals { heading.upper_ascii() } else { heading }
  if @is_quoted { "\"{cased}\"" } else { cased }
}

test "points are read in a unit just when none of the first three columns names another" (
  measures: List<Measure>,
  in_use: Unit,
) {
  names = each(["x", "y", "z"], ["a", "m", "ft"])
  headings = List.filled_by(measures.size, i => measures[i].heading(names.get(i) else "error"))
  header = write_header(headings)
  other = measures.first_items(3).first_where(it => it.mention.is_named and it.unit != in_use)
  points = read_text("{header}\n1 2 3", in_use) catch BadLine(bad) {
    named = (other else panic("a header that agrees was refused")).unit
    expect bad.message()
      .starts_with("line 1: the header names the unit {named}, but the unit in use is {in_use}.")
    return
  }

  expect other is none and points == [vectors.vec3(1.0, 2.0, 3.0)]
}

test "a unit says nothing in a comment, or before a column's name" {
  start = each("# X (ft),Y (ft),Z (ft)", "//X [ft]", "(ft) X,(ft) Y,(ft) Z", "(ft) X Y Z")
  expect read_text("{start}\n1 2 3") == [vectors.vec3(1.0, 2.0, 3.0)]
}

test "a first column with no name still counts" {
  header = each(",x,y,z", ";x;y;z", "\tx\ty\tz", `"","x","y","z"`)
  expect read_text(header) fails BadLine { number: 1, problem: :wrong_header(:wrong_order) }
}

test "a comma in a further name doesn't hide the order of a tab-separated header" {
  expect read_text("Northing\tEasting\tElevation\tR,G,B\n1\t2\t3\t9,8,7") fails BadLine {
    number: 1,
    problem: :wrong_header(:wrong_order),
  }
}

test "a comment isn't a header, and an unknown name says nothing" {
  start = each("# north,east,up", "//Y,X,Z", "lat,lon,alt", "north wall,east end")
  expect read_text("{start}\n1 2 3") == [vectors.vec3(1.0, 2.0, 3.0)]
}
